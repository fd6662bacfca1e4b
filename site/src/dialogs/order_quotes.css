.option {
  padding-block: 0.45rem;
}

.quote {
  min-width: 5.2em;
  color: var(--tint-ink);
  text-align: end;
}
