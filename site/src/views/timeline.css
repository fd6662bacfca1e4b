.scroller {
  min-width: 0;
  overflow-x: auto;
  scrollbar-width: thin;
  border-inline-start: 2px solid var(--primary);
}

.sheet {
  position: relative;
}

.axis {
  height: var(--axis-height);
  font-size: 0.75rem;
  line-height: var(--axis-height);
  color: var(--muted-foreground);
  white-space: nowrap;
}

.now {
  padding-inline: 0.4rem;
  font-weight: 700;
  color: var(--primary-text);
}

.mark {
  position: absolute;
  inset-block: 0;
  padding-inline: 0.35rem;
  border-inline-start: 1px solid var(--border);
}

.lane {
  position: relative;
  isolation: isolate;
  height: var(--lane-height);
  margin: 0;
  padding: 0;
  border-top: 1px solid var(--border);
  list-style: none;
}

/* It's behind the blocks, so a cut that runs past the finish is drawn over it. */
.off-hours {
  position: absolute;
  inset-block: 0;
  z-index: -1;
  margin: 0;
  background: color-mix(in srgb, var(--foreground) 14%, transparent);
}

.before {
  left: 0;
}

.after {
  right: 0;
}

/* The clear border keeps neighbors apart without changing where a block starts or ends. */
.block {
  position: absolute;
  inset-block: 5px;
  display: grid;
  align-content: center;
  margin: 0;
  overflow: hidden;
  container-type: inline-size;
  border-inline: 1px solid transparent;
  border-radius: 7px;
  background: var(--tint-soft) padding-box;
  color: var(--tint-ink);
  font-size: 0.85rem;
  line-height: 1.2;
  white-space: nowrap;
  transition: left 0.35s, width 0.35s;
}

.block > * {
  margin-inline: 0.45rem 0.15rem;
  overflow: hidden;
  text-overflow: ellipsis;
  color: inherit;
}

/* A short block only has room for the name. */
@container (max-width: 3.2rem) {
  .block > small {
    display: none;
  }

  .block > b {
    margin-inline: 0.2rem 0;
    font-size: 0.75rem;
  }
}

.block :global(svg) {
  margin-inline-end: 0.25rem;
}

.cutting {
  background-color: var(--tint);
  color: white;
}

.booked,
.away {
  outline: 1.5px solid var(--tint-ink);
  outline-offset: -2px;
}

.away {
  outline-style: dashed;
  background-color: var(--card);
}

.rest {
  background: repeating-linear-gradient(135deg, var(--muted) 0 6px, var(--card) 6px 12px) padding-box;
  color: var(--muted-foreground);
}

@media (prefers-reduced-motion: reduce) {
  .block {
    transition: none;
  }
}

.lane-name {
  display: none;
}

/* On a phone the chairs are above the lanes and not beside them, so each lane needs its name. */
@media (max-width: 46rem) {
  .lane-name {
    position: sticky;
    left: 0;
    display: block;
    width: max-content;
    padding-inline: 0.4rem;
    font-size: 0.8rem;
    font-weight: 700;
  }

  .lane {
    border-top: 0;
  }

  .block {
    top: 0;
  }
}
