.fields {
  display: flex;
  gap: 0.75rem;
}

.fields > :first-child {
  flex: 1;
  min-width: 0;
}

.option {
  padding-block: 0.45rem;
}

.quote {
  min-width: 5.2em;
  color: var(--tint-ink);
  text-align: end;
}
