main {
  max-width: 110rem;
  margin-inline: auto;
  padding: 0.9rem 1.25rem 2rem;
}

main :global([role="tabpanel"]) {
  padding: 0;
}

@media (max-width: 46rem) {
  main {
    padding-inline: 0.6rem;
  }
}

/* On a screen for the wall, the waiting room gets just what's left of the window. See wall.css. */
@media (min-width: 1600px) and (min-height: 800px) {
  .on-wall {
    display: flex;
    flex-direction: column;
    height: 100dvh;
  }

  .on-wall main,
  .on-wall main :global([role="tabpanel"]) {
    display: flex;
    flex: 1;
    flex-direction: column;
    min-height: 0;
  }

  .on-wall main {
    max-width: none;
    margin-inline: 0;
    padding-bottom: 0.9rem;
  }
}
