.board {
  display: grid;
  grid-template:
    "waiting stepped_out in_chair done" auto
    "waiting booked in_chair done" 1fr / minmax(0, 1.45fr) minmax(0, 1.15fr) minmax(0, 1fr) minmax(0, 1fr);
  gap: 0.75rem;
  margin-top: 0.9rem;
}

.waiting { grid-area: waiting }
.stepped_out { grid-area: stepped_out }
.booked { grid-area: booked }
.in_chair { grid-area: in_chair }
.done { grid-area: done }

.column {
  display: flex;
  flex-direction: column;
  gap: 0.5rem;
  padding: 0.6rem;
  border-radius: 14px;
  background: var(--well);
}

h2 {
  margin: 0 0.4rem;
  font-size: 1.2rem;
}

.count {
  margin-inline-start: 0.2rem;
  font-family: var(--font-sans);
  font-size: 0.9rem;
  font-weight: 400;
  color: var(--muted-foreground);
}

.honesty {
  margin: 0 0.4rem;
  font-size: 0.9rem;
}

/* The hint lies under the list, so that the whole column takes a drop. */
.pile {
  display: grid;
  flex: 1;
  grid-template-columns: minmax(0, 1fr);
}

.done .pile {
  flex: 1 0 auto;
  max-height: 36rem;
  overflow-y: auto;
  scrollbar-width: thin;
}

.hint,
.cards {
  grid-area: 1 / 1;
}

.hint {
  align-self: start;
  margin: 0;
  padding: 1.2rem 0.8rem;
  border: 1px dashed var(--input);
  border-radius: 10px;
  color: var(--muted-foreground);
  text-align: center;
}

@media (max-width: 60rem) {
  .board {
    grid-template:
      "waiting in_chair" auto
      "waiting stepped_out" auto
      "waiting booked" 1fr
      "done done" auto / minmax(0, 1fr) minmax(0, 1fr);
  }
}

@media (max-width: 40rem) {
  .board {
    grid-template: "waiting" "stepped_out" "in_chair" "booked" "done" / minmax(0, 1fr);
  }
}
