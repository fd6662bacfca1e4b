.actions {
  display: flex;
  flex: none;
  gap: 0.1rem;
  margin-inline: auto -0.4rem;
  white-space: nowrap;
}
