.outlook {
  --axis-height: 1.6rem;
  --lane-height: 3.25rem;
  overflow: hidden;
  border: 1px solid var(--border);
  border-radius: 14px;
  background: var(--card);
}

header {
  display: flex;
  flex-wrap: wrap;
  align-items: center;
  gap: 0.5rem 1.25rem;
  padding: 0.65rem 1rem;
  border-bottom: 1px solid var(--border);
}

h2 {
  margin: 0;
  font-size: 1.25rem;
}

.quotes {
  display: flex;
  flex-wrap: wrap;
  gap: 0.4rem;
  margin: 0;
  padding: 0;
  list-style: none;
}

.quotes li {
  margin: 0;
}

.quotes button {
  border-radius: 999px;
  background: light-dark(var(--paper), var(--muted));
  font-weight: 400;
}

.quotes button:hover {
  background: var(--well);
}

.lanes {
  display: grid;
  grid-template-columns: 18rem minmax(0, 1fr);
}

@media (max-width: 46rem) {
  .lanes {
    grid-template-columns: minmax(0, 1fr);
  }

  .row {
    flex: 1 0 100%;
  }

  .row > button {
    flex: auto;
  }
}
