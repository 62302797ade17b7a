.quirk {
  flex: none;
  width: var(--badge, 1.25rem);
  height: var(--badge, 1.25rem);
}

.quirk path {
  fill: none;
  stroke: #1a1233;
  stroke-width: 2.1;
  stroke-linecap: round;
  stroke-linejoin: round;
}

.spent rect {
  fill: none;
  stroke: var(--muted-foreground);
  stroke-width: 3;
  stroke-dasharray: 4 3;
}

.spent path {
  stroke: var(--muted-foreground);
}

figure {
  display: grid;
  grid-template-columns: 7.5rem 1fr;
  align-items: center;
  gap: 0.75rem;
  margin: 0;
}

canvas {
  width: 7.5rem;
  height: 7.5rem;
  border-radius: 50%;
  background: var(--background);
}

figcaption {
  display: grid;
  justify-items: start;
  gap: 0.35rem;
  margin: 0;
  font-size: 0.93rem;
  color: var(--foreground);
}

small {
  color: var(--muted-foreground);
}
