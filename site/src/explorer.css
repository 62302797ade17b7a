.story {
  display: grid;
  gap: 0.5rem;
}

h2 {
  --badge: 1.6rem;
  display: flex;
  align-items: center;
  gap: 0.6rem;
}

.story p {
  min-height: 3lh;
  margin: 0;
  font-size: 0.93rem;
  color: var(--muted-foreground);
}

.story :global(figure) {
  min-height: 9.25rem;
}

.caught {
  --badge: 1.05rem;
  display: flex;
  flex-wrap: wrap;
  gap: 3px;
}

.outline {
  --badge: 1.05rem;
  flex: 1;
  min-height: 10rem;
  padding-top: 0.5rem;
  border-top: 1px solid var(--border);
}

/* A deep tree is indented by less, so that its last names still fit. */
.outline :global(.tree-row) {
  padding-inline-start: calc(var(--depth) * min(0.9rem, 5.5rem / var(--levels)));
}

.outline :global(.tree-row > *),
.outline :global(.tree-row)::before {
  --depth: 0;
}
