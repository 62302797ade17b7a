ul {
  display: grid;
  gap: 0.5rem;
  padding-inline-start: 1.1rem;
}
