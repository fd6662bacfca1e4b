.ticket {
  display: grid;
  flex: 1;
  gap: 0.2rem;
  min-width: 0;
  font-size: 0.9rem;
  line-height: 1.3;
  overflow-wrap: anywhere;
}

/* The stripe runs down the sortable's row, in the color of the barber who's planned. */
.ticket::before {
  content: "";
  position: absolute;
  inset: 0 auto 0 0;
  width: 4px;
  background: var(--tint);
}

header {
  display: flex;
  align-items: baseline;
  justify-content: space-between;
  gap: 0.5rem;
}

h3 {
  margin: 0;
  font-size: 1.1rem;
}

p {
  margin: 0;
}

.figure {
  font-weight: 700;
  color: var(--tint-ink);
  white-space: nowrap;
}

.details {
  display: flex;
  flex-wrap: wrap;
  align-items: center;
  gap: 0.2rem 0.4rem;
}

.order {
  flex: 1 1 6rem;
}

.order,
.verdict {
  color: var(--muted-foreground);
}

.plan {
  display: flex;
  flex-wrap: wrap;
  align-items: baseline;
  gap: 0.2rem 0.5rem;
}

.chair {
  padding: 0.1rem 0.45rem;
  border-radius: 5px;
  background: var(--tint-soft);
  color: var(--tint-ink);
}

.alarm,
.cost {
  color: var(--late-ink);
}

.fair {
  color: var(--go-ink);
}

.offer {
  justify-self: start;
  height: auto;
  margin-top: 0.15rem;
  padding-block: 0.25rem;
  border: 1px dashed var(--go-ink);
  background: var(--go-soft);
  color: var(--go-ink);
  text-align: start;
  white-space: normal;
}

/* Green is for what the board suggests, and it doesn't suggest delaying anyone or keeping a barber. */
.offer.costly {
  border-color: var(--late-ink);
  background: none;
  color: var(--foreground);
}

progress {
  width: 100%;
  margin-block: 0.3rem;
}

progress::-webkit-progress-value {
  background: var(--tint);
}

progress::-moz-progress-bar {
  background: var(--tint);
}
