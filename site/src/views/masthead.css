.masthead {
  display: flex;
  align-items: center;
  gap: 0.5rem 1.25rem;
  padding: 0.55rem 1.25rem;
  background: var(--navy);
  color: var(--cream);
}

h1 {
  display: flex;
  align-items: center;
  gap: 0.7rem;
  margin: 0;
  font-size: 1.5rem;
  white-space: nowrap;
}

.pole {
  width: 0.95rem;
  height: 2.3rem;
  border-block: 4px solid #d8b765;
  border-radius: 6px;
  background: repeating-linear-gradient(-35deg, #d2382e 0 4px, white 4px 8px, #3d72c4 8px 12px, white 12px 16px) padding-box;
}

.clock {
  margin-inline-start: auto;
  font-family: var(--font-heading);
  font-size: 1.5rem;
  font-variant-numeric: tabular-nums;
  white-space: nowrap;
}

.tools {
  display: flex;
}

.tools button {
  color: inherit;
}

.tools button:hover {
  background: #ffffff22;
}

.tabs {
  --foreground: #d8b765;
  margin: 0;
  border: 0;
  box-shadow: none;
}

.tabs :global([role="tab"]) {
  color: #c3cbd9;
  font-size: 1rem;
}

.tabs :global([role="tab"]:is(:hover, [aria-selected="true"])) {
  color: var(--cream);
}

@media (max-width: 46rem) {
  .masthead {
    flex-wrap: wrap;
    gap: 0 0.4rem;
    padding: 0.5rem 0.75rem 0;
  }

  h1,
  .clock {
    font-size: 1.15rem;
  }

  .tabs {
    order: 1;
    width: 100%;
  }
}
