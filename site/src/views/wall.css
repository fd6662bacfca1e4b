.wall {
  display: grid;
  grid-template-columns: minmax(0, 2.2fr) minmax(0, 1fr);
  gap: 1.5em 3em;
  min-height: calc(100dvh - 9rem);
  padding: 1.4em 1.8em;
  border-radius: 16px;
  background: var(--navy);
  color: var(--cream);
  font-size: clamp(0.95rem, 1.45vw, 1.9rem);
  overflow-wrap: anywhere;
}

h2 {
  margin: 0 0 0.4em;
  font-size: 1.7em;
  color: #e6c97c;
}

.turns,
.menu {
  margin: 0;
  padding: 0;
  list-style: none;
}

li {
  display: flex;
  align-items: center;
  justify-content: space-between;
  gap: 0.2em 1em;
  min-height: 3.3em;
  margin: 0;
  border-top: 1px solid #ffffff26;
  line-height: 1.25;
}

.when {
  flex: none;
  width: 4.8em;
  font-size: 1.25em;
  font-variant-numeric: tabular-nums;
  white-space: nowrap;
}

.now .when,
.advice small:not(.costly) {
  color: #8fdcb0;
}

.who {
  flex: 1;
}

.who b {
  margin-inline-end: 0.2em;
  font-family: var(--font-heading);
  font-size: 1.6em;
}

.with {
  color: color-mix(in srgb, var(--tint) 40%, white);
}

.advice {
  display: grid;
  text-align: end;
}

.advice small {
  font-size: 0.85em;
}

.menu b {
  font-size: 1.25em;
  white-space: nowrap;
}

.note {
  margin: 1em 0 0;
  color: #c3cbd9;
}

.more {
  display: none;
}

/* Nobody can scroll a screen on the wall. So there the rows share the height that there is, and each
   one's words are sized by the height that it gets. app.css has the same query. */
@media (min-width: 1600px) and (min-height: 800px) {
  .wall {
    flex: 1;
    grid-template: minmax(0, 1fr) / minmax(0, 1fr) 15em;
    column-gap: 1.6em;
    min-height: 0;
    padding: 0.6em 1.2em;
  }

  section,
  .turns,
  .menu {
    display: flex;
    flex-direction: column;
    min-height: 0;
  }

  h2 {
    margin-bottom: 0.2em;
    font-size: 1.5em;
    line-height: 1.2;
  }

  li {
    container: row / size;
    gap: 0.6em;
    height: 3.3em;
    min-height: 0;
    line-height: 1.15;
  }

  .extra {
    display: none;
  }

  .when,
  .menu b {
    font-size: min(1.25em, 78cqh);
  }

  .advice {
    font-size: min(1em, 70cqh);
    white-space: nowrap;
  }

  /* `--fit` is the size at which a name fits on one line, or on two if that's larger. */
  .who,
  .service {
    --fit: max(100cqi / var(--ems), min(40cqh, 150cqi / var(--ems)));
    container-type: inline-size;
    flex: 1;
    line-height: 0;
  }

  .who b {
    font-size: min(1.6em, 84cqh, var(--fit));
    line-height: 1.15;
  }

  .with,
  .service span {
    font-size: min(1em, 70cqh, var(--fit));
    line-height: 1.15;
  }

  @container row (max-height: 2.4em) {
    .advice {
      display: flex;
      flex-direction: row-reverse;
      align-items: baseline;
      gap: 0.8em;
    }
  }

  .more,
  .note {
    display: block;
    margin: 0.2em 0 0;
    line-height: 1.25;
  }
}

@media (max-width: 52rem) {
  .wall {
    grid-template-columns: minmax(0, 1fr);
    padding: 1.1em;
  }

  .turns li {
    flex-wrap: wrap;
    padding-block: 0.5em;
  }

  .advice {
    width: 100%;
    padding-inline-start: 7em;
    text-align: start;
  }
}
