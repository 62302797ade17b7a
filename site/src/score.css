.score,
.figures {
  display: grid;
  gap: 1rem;
}

.score {
  grid-area: score;
  align-self: safe center;
}

h2 {
  font-size: 1.9rem;
  font-weight: 500;
  line-height: 1.1;
}

.cleared {
  color: var(--muted-foreground);
}

.cleared strong {
  font-size: 2.2rem;
  font-weight: 600;
  font-variant-numeric: tabular-nums;
  line-height: 1.2;
  color: var(--foreground);
}

progress {
  display: block;
  width: 100%;
}

.knocks {
  display: grid;
  grid-template-columns: repeat(3, 1fr);
  gap: 0.5rem;
  margin: 0;
  padding: 0;
  list-style: none;
}

.knocks li {
  display: grid;
  place-items: center;
  height: 2.75rem;
  margin: 0;
  border: 1px solid #ffc85766;
  border-radius: var(--radius);
  background: #ffc85714;
  color: #ffd98a;
  font-size: 1.3rem;
  transition: background 0.4s, border-color 0.4s;
}

.knocks .used {
  border-color: var(--border);
  background: none;
  color: var(--foreground);
  font-size: 1.05rem;
  font-variant-numeric: tabular-nums;
}

[role="status"] {
  min-height: 4lh;
  margin: 0;
}

.last-try {
  display: block;
  color: #ffd98a;
}

.blurb {
  margin-top: 0.5rem;
  font-family: var(--font-heading);
  font-size: 1.05rem;
  font-style: italic;
  line-height: 1.35;
}

/* Once the round is over, its result is the headline. */
.score:has(.verdict) [role="status"] {
  min-height: 0;
  font-family: var(--font-heading);
  font-size: 1.35rem;
  line-height: 1.2;
  color: #ffe2a8;
}

.verdict :global(.stars) {
  font-size: 1.6rem;
  line-height: 1;
}

.retries {
  --gap: 0.375rem;
}

.borrowed {
  margin: 0;
  line-height: 1.25;
}

.verdict p {
  margin: 0;
}

.verdict {
  display: grid;
  gap: 0.75rem;
}

@media (width < 72rem), (height < 32rem) {
  .figures {
    grid-template-columns: 1fr 1fr;
    align-items: end;
  }

  h2,
  .cleared strong {
    font-size: 1.5rem;
  }

  [role="status"] {
    min-height: 3lh;
  }

  .blurb {
    margin-top: 0.15rem;
    font-size: 1rem;
  }
}

/* On a phone that's held sideways, a review closes up to leave room for the verdict's buttons. */
@media (width >= 40rem) and (height < 32rem) {
  .score:has(.verdict) {
    hgroup {
      display: flex;
      flex-wrap: wrap;
      align-items: baseline;
      justify-content: space-between;
      gap: 0 0.5rem;
    }

    h2 {
      order: -1;
    }

    .blurb {
      display: none;
    }

    .figures {
      margin-block: 0.125rem 0.5rem;
    }
  }

  .verdict {
    display: flex;
    flex-wrap: wrap;
    align-items: center;
    gap: 0.25rem 0.75rem;
  }

  .verdict .row {
    width: 100%;
  }

  /* Three of these then fit in a row. */
  .retries button {
    padding-inline: 0.4rem;
  }
}

/* On a phone that's held upright, a review closes up too. Its stars share the headline's row. */
@media (width < 40rem) and (orientation: portrait) {
  .score:has(.verdict) {
    [role="status"] {
      justify-self: start;
      font-size: 1.2rem;
    }

    .longest,
    .borrowed {
      order: 4;
    }
  }

  .verdict {
    display: contents;
  }

  .verdict :global(.stars) {
    order: 2;
    justify-self: end;
    margin-top: -1.8rem;
    font-size: 1.2rem;
  }

  .verdict .row {
    --gap: 0.375rem;
    order: 2;
  }

  .verdict button {
    padding-inline: 0.6rem;
  }

  /* Three of these fit in a row, on two lines each. */
  .retries {
    flex-wrap: nowrap;
  }

  .retries button {
    flex: 0 1 auto;
    line-height: 1.15;
    white-space: normal;
  }
}

/* On a short one, the title and its eyebrow share a row, and the rest goes under the buttons. */
@media (width < 40rem) and (height < 50rem) and (orientation: portrait) {
  hgroup {
    display: contents;
  }

  h2,
  .eyebrow {
    grid-area: 1 / 1;
    align-self: center;
  }

  h2 {
    justify-self: start;
    font-size: 1.2rem;
    line-height: 1.75rem;
  }

  .eyebrow {
    justify-self: end;
    max-width: calc(100% - 10.5rem);
    margin: 0;
    letter-spacing: 0.05em;
    line-height: 1.1;
    text-align: end;
  }

  .figures {
    order: 2;
  }

  .blurb {
    order: 3;
  }

  .score:has(.verdict) :is(.figures, .blurb) {
    order: 4;
  }
}
