.help {
  width: min(46rem, 100vw - 1.5rem);
  max-width: none;
}

ul {
  display: grid;
  gap: 0.5rem;
  padding-inline-start: 1.1rem;
}
