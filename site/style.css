@import "stet/look";

@palette { color: #ffc857 }

/* It's always night in the hall. */
:root.dark {
  --background: #0c0a1c;
  --card: #17142f;
  --popover: #1a1636;
  --muted: #1f1b3d;
  --secondary: #29244c;
  --accent: #322c5a;
  --selected: #372f66;
  --border: #2e2955;
  --foreground: #f1ecff;
  --muted-foreground: #b3abd6;
  --font-heading: "Iowan Old Style", "Palatino Linotype", Palatino, Georgia, serif;
  --font-size: 15px;
  --radius: 10px;
}

.app {
  min-height: 100dvh;
  background: radial-gradient(circle at 50% 50%, #1b1640, var(--background) 70%);
}

.app > header {
  display: flex;
  align-items: center;
  gap: 0.25rem;
  height: 3.5rem;
  padding-inline: 1.5rem;
}

h1,
h2 {
  font-family: var(--font-heading);
  letter-spacing: 0;
}

h1 {
  margin: 0 auto 0 0;
  font-size: 1.5rem;
  font-style: italic;
  font-weight: 500;
  color: #ffe2a8;
}

main {
  --bar: 3.5rem;
  --stage: min(100dvh - 4.5rem - var(--bar), 100vw - 39rem);
  display: grid;
  grid-template: "score middle side" calc(100dvh - 3.5rem) / minmax(16rem, 20rem) var(--stage) minmax(18rem, 22rem);
  justify-content: center;
  column-gap: 1rem;
  padding: 0 1.5rem 0;
}

.middle {
  grid-area: middle;
  align-self: center;
}

.eyebrow {
  font-size: 0.75rem;
  letter-spacing: 0.12em;
  text-transform: uppercase;
  color: var(--muted-foreground);
}

/* The controls under the hall. */
.bar {
  display: flex;
  flex-wrap: wrap;
  align-items: center;
  place-content: safe center;
  gap: 0.5rem;
  min-height: var(--bar);
}

/* Here the hall is too narrow for them to fit in one row. */
@media (width < 78rem), (height < 47rem) {
  main {
    --bar: 5rem;
  }
}

/* Buttons for fingers are larger. */
@media (pointer: coarse) {
  main {
    --bar: 6rem;
  }
}

/* Here the hall is centered in the window, and taller controls would move it. */
@media (width >= 72rem) and (height >= 32rem) {
  .bar {
    height: var(--bar);
  }
}

.panel {
  grid-area: side;
  display: flex;
  flex-direction: column;
  gap: 0.75rem;
  max-height: calc(100% - 1rem);
  padding: 1rem;
  overflow-y: auto;
  border: 1px solid var(--border);
  border-radius: 1rem;
  background: #17142fcc;
}

.panel h2 {
  margin: 0;
  font-size: 1.3rem;
  font-weight: 500;
}

.panel > p {
  margin: 0;
  font-size: 0.93rem;
}

dialog > header {
  display: flex;
  align-items: center;
  justify-content: space-between;
}

dialog h2 {
  margin: 0;
  font-size: 1.5rem;
  font-weight: 500;
}

/* On a smaller screen, the panels share a column beside the hall. */
@media (width < 72rem), (height < 32rem) {
  main {
    --stage: min(100dvh - 4.5rem - var(--bar), 100vw - 22rem);
    grid-template: "middle score" auto "middle side" 1fr / var(--stage) minmax(18rem, 24rem);
    row-gap: 1rem;
    padding-bottom: 1rem;
  }

  .middle {
    position: sticky;
    top: 0.5rem;
    align-self: start;
  }

  .panel {
    max-height: 38rem;
  }
}

/* A phone that's held sideways has no room under the hall, so the controls go beside it. */
@media (width >= 40rem) and (height < 32rem) {
  main {
    --stage: min(max(100dvh - 4rem, 19rem), 100dvh - 1rem, 100vw - 22rem);
    grid-template: repeat(6, auto) 1fr / var(--stage) minmax(18rem, 26rem);
    row-gap: 0;
  }

  main > .score,
  .middle {
    display: contents;
  }

  .stage {
    grid-row: 1 / -1;
    align-self: start;
  }

  .middle > .stage {
    position: sticky;
    top: 0.5rem;
  }

  .bar {
    order: 1;
    margin-block: 0.5rem;
  }

  .score > p,
  .verdict {
    order: 2;
  }

  /* In a review the verdict comes first, so that no way of looking back can push it out of sight. */
  main:has(.verdict) .bar {
    order: 3;
    margin-block: 0;
  }

  main > .panel {
    grid-area: auto;
    order: 3;
    margin-top: 1rem;
  }
}

/* On a phone or an upright tablet, everything is in one column. */
@media (width < 40rem), (width < 72rem) and (orientation: portrait) {
  .app > header {
    height: 3rem;
    padding-inline: 1rem 0.5rem;
  }

  h1 {
    font-size: min(1.5rem, 4.7vw);
  }

  main {
    display: flex;
    flex-direction: column;
    gap: 0.5rem;
    max-width: 46rem;
    margin-inline: auto;
    padding-inline: 1rem;
  }

  /* The status and the verdict change their height, so they go below the hall, and can't move it. */
  main > .score {
    display: contents;
  }

  .middle {
    position: static;
    align-self: stretch;
    order: 1;
  }

  /* The hall is nearly as wide as the window, unless that would make it taller than the window. */
  .stage {
    margin-inline: max(-0.75rem, (100% - (100dvh - 1rem)) / 2);
  }

  .score > p,
  .verdict {
    order: 2;
  }

  main > .panel {
    align-self: stretch;
    order: 3;
    margin-top: 0.5rem;
  }
}

/* On a phone that's held upright, the buttons have first call on the room under the hall. */
@media (width < 40rem) and (orientation: portrait) {
  main {
    --above-hall: 13rem;
    display: grid;
    grid-template: none / minmax(0, 1fr);
  }

  .middle,
  .panel {
    grid-area: auto;
  }

  /* At the bottom, a notice would cover them. */
  .app .toasts {
    --toasts-inset: 2.5rem 1rem auto auto;
  }

  /* The verdict comes before the tabs, so that no way of looking back can push it out of sight. */
  main:has(.verdict) {
    .middle {
      display: contents;
    }

    /* The tree shrinks only if the verdict and the tabs wouldn't fit under it. */
    .stage {
      order: 1;
      justify-self: stretch;
      margin-inline: max(-0.75rem, (100% - max(17.5rem, 100dvh - var(--above-hall) - 12rem)) / 2);
    }

    .bar {
      order: 3;
      align-content: start;
      margin: 0;
    }

    > .panel {
      order: 5;
    }
  }
}

/* On a short one, only the hall's title stays above it. */
@media (width < 40rem) and (height < 50rem) and (orientation: portrait) {
  main {
    --above-hall: 5.25rem;
  }
}
