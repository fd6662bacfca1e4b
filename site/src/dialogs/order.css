.fields {
  display: flex;
  gap: 0.75rem;
}

.fields > :first-child {
  flex: 1;
  min-width: 0;
}
