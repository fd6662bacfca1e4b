main {
  max-width: 110rem;
  margin-inline: auto;
  padding: 0.9rem 1.25rem 2rem;
}

main :global([role="tabpanel"]) {
  padding: 0;
}

@media (max-width: 46rem) {
  main {
    padding-inline: 0.6rem;
  }
}
