.legend {
  align-self: center;
}

.quirks {
  --badge: 2rem;
  display: grid;
  margin-inline: -0.5rem;
}

.quirks button {
  display: grid;
  grid-template-columns: auto 1fr;
  align-items: center;
  gap: 0 0.75rem;
  padding: 0.4rem 0.5rem;
  border-radius: var(--radius);
  line-height: 1.3;
  text-align: start;
}

.quirks button:hover:enabled {
  background: var(--secondary);
}

.quirks :global(svg) {
  grid-row: span 2;
}

small {
  color: var(--muted-foreground);
}
