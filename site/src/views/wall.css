.wall {
  display: grid;
  grid-template-columns: minmax(0, 2.2fr) minmax(0, 1fr);
  gap: 1.5em 3em;
  min-height: calc(100dvh - 9rem);
  padding: 1.4em 1.8em;
  border-radius: 16px;
  background: var(--navy);
  color: var(--cream);
  font-size: clamp(0.95rem, 1.45vw, 1.9rem);
  overflow-wrap: anywhere;
}

h2 {
  margin: 0 0 0.4em;
  font-size: 1.7em;
  color: #e6c97c;
}

.turns,
.menu {
  margin: 0;
  padding: 0;
  list-style: none;
}

li {
  display: flex;
  align-items: center;
  justify-content: space-between;
  gap: 0.2em 1em;
  min-height: 3.3em;
  margin: 0;
  border-top: 1px solid #ffffff26;
  line-height: 1.25;
}

.when {
  flex: none;
  width: 4.8em;
  font-size: 1.25em;
  font-variant-numeric: tabular-nums;
  white-space: nowrap;
}

.now .when,
.advice small:not(.costly) {
  color: #8fdcb0;
}

.who {
  flex: 1;
}

.who b {
  margin-inline-end: 0.2em;
  font-family: var(--font-heading);
  font-size: 1.6em;
}

.with {
  color: color-mix(in srgb, var(--tint) 40%, white);
}

.advice {
  display: grid;
  text-align: end;
}

.advice small {
  font-size: 0.85em;
}

.menu b {
  font-size: 1.25em;
  white-space: nowrap;
}

.note {
  margin: 1em 0 0;
  color: #c3cbd9;
}

@media (max-width: 52rem) {
  .wall {
    grid-template-columns: minmax(0, 1fr);
    padding: 1.1em;
  }

  .turns li {
    flex-wrap: wrap;
    padding-block: 0.5em;
  }

  .advice {
    width: 100%;
    padding-inline-start: 7em;
    text-align: start;
  }
}
