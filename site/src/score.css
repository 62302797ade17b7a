/* How the score looks. layout.css places its parts, and resizes some of them. */
.score {
  display: flex;
  flex-direction: column;
  gap: 1rem;
}

.figures {
  display: grid;
  grid-template-columns: 1fr 1fr;
  align-items: end;
  gap: 1rem;
}

h2 {
  font-size: 1.5rem;
  font-weight: 500;
  line-height: 1.1;
}

.cleared {
  color: var(--muted-foreground);
}

.cleared strong {
  font-size: 1.5rem;
  font-weight: 600;
  font-variant-numeric: tabular-nums;
  line-height: 1.2;
  color: var(--foreground);
}

progress {
  display: block;
  width: 100%;
}

.knocks {
  display: grid;
  grid-template-columns: repeat(3, 1fr);
  gap: 0.5rem;
  margin: 0;
  padding: 0;
  list-style: none;
}

.knocks li {
  display: grid;
  place-items: center;
  height: 2.75rem;
  margin: 0;
  border: 1px solid #ffc85766;
  border-radius: var(--radius);
  background: #ffc85714;
  color: #ffd98a;
  font-size: 1.3rem;
  transition: background 0.4s, border-color 0.4s;
}

.knocks .used {
  border-color: var(--border);
  background: none;
  color: var(--foreground);
  font-size: 1.05rem;
  font-variant-numeric: tabular-nums;
}

[role="status"] {
  min-height: 3lh;
  margin: 0;
}

.last-try {
  display: block;
  color: #ffd98a;
}

.blurb {
  margin-top: 0.15rem;
  font-family: var(--font-heading);
  font-size: 1rem;
  font-style: italic;
  line-height: 1.35;
}

/* Once the round is over, its result is the headline. */
.score:has(.verdict) [role="status"] {
  min-height: 0;
  font-family: var(--font-heading);
  font-size: 1.35rem;
  line-height: 1.2;
  color: #ffe2a8;
}

.verdict :global(.stars) {
  font-size: 1.6rem;
  line-height: 1;
}

.retries {
  --gap: 0.375rem;
}

.borrowed {
  margin: 0;
  line-height: 1.25;
}

.verdict p {
  margin: 0;
}

.verdict {
  display: flex;
  flex-direction: column;
  gap: 0.75rem;
}
