.picker {
  width: min(40rem, 100vw - 1.5rem);
  max-width: none;
}

.halls {
  display: grid;
  grid-template-columns: repeat(3, minmax(0, 1fr));
  gap: 0.5rem;
}

.hall {
  display: flex;
  flex-direction: column;
  align-items: center;
  gap: 0.25rem;
}

.hall .plain {
  flex: 1;
  align-self: stretch;
  display: grid;
  align-content: start;
  justify-items: center;
  gap: 0.2rem;
  padding: 0.6rem 0.25rem;
  border-radius: var(--radius);
  line-height: 1.25;
  text-align: center;
}

.hall .plain:hover,
.hall [aria-current="true"] {
  background: var(--secondary);
}

.plan {
  width: min(7.5rem, 100%);
  height: auto;
  margin-bottom: 0.25rem;
}

circle {
  fill: var(--background);
  stroke: #453d68;
  stroke-width: 160;
}

polyline {
  fill: none;
  stroke-width: 70;
  stroke-linecap: round;
  opacity: 0.8;
}

small {
  color: var(--muted-foreground);
}

.stars {
  display: inline-flex;
  gap: 0.15em;
  color: #5d5590;
}

.earned {
  color: #ffc857;
}

.earned :global(svg) {
  fill: currentColor;
}
