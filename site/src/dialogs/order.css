.fields {
  display: flex;
  gap: 0.75rem;
}

.fields > :first-child {
  flex: 1;
  min-width: 0;
}

.services {
  display: flex;
  flex-flow: row wrap;
  gap: 0.4rem;
}

.option {
  padding-block: 0.45rem;
}

.quote {
  min-width: 5.2em;
  color: var(--tint-ink);
  text-align: end;
}
