.setup {
  display: grid;
  grid-template-columns: minmax(0, 3fr) minmax(0, 2fr);
  gap: 0.9rem;
  max-width: 72rem;
  margin-inline: auto;
}

section {
  display: grid;
  grid-template-columns: minmax(0, 1fr);
  align-content: start;
  gap: 0.6rem;
  padding: 1rem 1.25rem 1.25rem;
  border: 1px solid var(--border);
  border-radius: 14px;
  background: var(--card);
}

.week-hours,
.paces {
  --background: var(--card);
  grid-column: 1 / -1;
}

section :global(:is(h2, p)) {
  margin: 0;
}

section :global(h2) {
  font-size: 1.35rem;
}

.barber {
  display: grid;
  gap: 0.6rem;
  padding-block: 0.25rem 0.85rem;
  border-bottom: 1px solid var(--border);
}

.line {
  display: flex;
  flex-direction: row;
  align-items: center;
  gap: 0.6rem;
  max-width: none;
  white-space: nowrap;
}

.name {
  flex: 1;
  width: 0;
}

.minutes {
  width: 4rem;
  text-align: end;
}

.choice-chip {
  align-items: center;
  gap: 0.3rem;
  padding-block: 0.25rem;
  font-size: 0.9rem;
}

.choice-chip:has(:checked) {
  border-color: transparent;
  background: var(--tint-soft);
  color: var(--tint-ink);
}

@media (max-width: 52rem) {
  .setup {
    grid-template-columns: minmax(0, 1fr);
  }
}
