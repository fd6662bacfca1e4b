.sample-bar {
  display: flex;
  flex-wrap: wrap;
  align-items: center;
  justify-content: space-between;
  gap: 0.4rem 1rem;
  padding: 0.4rem 1.25rem;
  background: light-dark(#f2dfa8, #3a3018);
  font-size: 0.9rem;
}

p {
  margin: 0;
}

.row {
  --gap: 0.4rem;
}

button {
  background: var(--card);
}

.own {
  background: var(--navy);
  color: var(--cream);
}

@media (max-width: 46rem) {
  .sample-bar {
    padding-inline: 0.75rem;
  }
}
