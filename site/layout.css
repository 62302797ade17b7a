/*
Where the parts of the page go. A window has exactly one of five layouts.

  Layout          Width         Height        What it is
  Three columns   from 72rem    from 32rem    The score, the hall and the panel, with no scrolling
  Two columns     40 to 72rem   from 32rem    In landscape. The hall, and the score over the panel
  Sideways phone  from 40rem    under 32rem   The hall, and everything else beside it
  One column      40 to 72rem   any           In portrait, as on a tablet
                  under 40rem   any           In landscape, as on a very small phone
  Upright phone   under 40rem   any           In portrait. It's short if it's under 50rem tall

In each, <main> is a grid whose template lists the parts in order. A part that holds others is set
to `display: contents` when they have places of their own. A review is `main:has(.verdict)`.
*/

.app > header {
  height: 3.5rem;
  padding-inline: 1.5rem;

  h1 { font-size: 1.5rem }
}

main {
  display: grid;

  .score { grid-area: score }
  .score hgroup { grid-area: heading }
  .blurb { grid-area: blurb }
  .figures { grid-area: figures }
  .borrowed { grid-area: borrowed }
  .score > [role="status"] { grid-area: status }
  .verdict { grid-area: verdict }
  .longest { grid-area: longest }
  .choices { grid-area: choices }
  .retries { grid-area: retries }
  .middle { grid-area: middle }
  .stage { grid-area: hall }
  .bar { grid-area: bar }
  .panel { grid-area: panel }

  /* This row is left out of a template unless it's needed, since an empty one would add a gap. */
  &:has(.borrowed) {
    --if-borrowed: "borrowed";
  }
}

/* Three columns. explorer.stet asks the same question of the window. */
@media (width >= 72rem) and (height >= 32rem) {
  main {
    /* The header and a margin take 4.5rem. The other columns, gaps and padding take 39rem. */
    --hall: min(100dvh - 4.5rem - var(--bar), 100vw - 39rem);
    grid-template-areas: "score middle panel";
    grid-template-columns: minmax(16rem, 20rem) var(--hall) minmax(18rem, 22rem);
    grid-template-rows: calc(100dvh - 3.5rem);
    justify-content: center;
    column-gap: 1rem;
    padding: 0 1.5rem;

    .score { align-self: safe center }
    .middle { align-self: center }
    .panel { max-height: calc(100% - 1rem) }

    /* The hall is centered in the window, so taller controls would move it. */
    .bar { height: var(--bar) }

    /* With a column to itself, the score is larger, and its figures are stacked. */
    .score h2 { font-size: 1.9rem }
    .cleared strong { font-size: 2.2rem }
    .figures { grid-template-columns: none }
    .score > [role="status"] { min-height: 4lh }

    .blurb {
      margin-top: 0.5rem;
      font-size: 1.05rem;
    }
  }
}

/* Two columns. */
@media (40rem <= width < 72rem) and (height >= 32rem) and (orientation: landscape) {
  main {
    /* The header and a margin take 4.5rem. The other column, the gap and padding take 22rem. */
    --hall: min(100dvh - 4.5rem - var(--bar), 100vw - 22rem);
    grid-template:
      "middle score" auto
      "middle panel" 1fr
      / var(--hall) minmax(18rem, 24rem);
    justify-content: center;
    gap: 1rem;
    padding: 0 1.5rem 1rem;

    .middle {
      position: sticky;
      top: 0.5rem;
      align-self: start;
    }
  }
}

/*
Sideways phone. There's no room under the hall, so the controls go beside it. The last row is 1fr,
so that the hall's height doesn't stretch the others.
*/
@media (width >= 40rem) and (height < 32rem) {
  main {
    /* The hall fits under the header, unless that leaves under 19rem. Then it fits the window. */
    --hall: min(max(100dvh - 4rem, 19rem), 100dvh - 1rem, 100vw - 22rem);
    --columns: var(--hall) minmax(18rem, 26rem);
    justify-content: center;
    column-gap: 1rem;
    padding: 0 1.5rem 1rem;

    .score,
    .middle {
      display: contents;
    }

    .stage {
      position: sticky;
      top: 0.5rem;
      align-self: start;
    }

    .panel { margin-top: 1rem }
  }

  main:not(:has(.verdict)) {
    grid-template:
      "hall heading"
      "hall figures"
      "hall bar"
      "hall borrowed"
      "hall status"
      "hall panel" 1fr
      / var(--columns);

    .bar { margin-block: 0.5rem }
  }

  /* The verdict comes before the tabs, so that no way of looking back can push it out of sight. */
  main:has(.verdict) {
    grid-template:
      "hall heading"
      "hall figures"
      "hall borrowed"
      "hall status"
      "hall verdict"
      "hall bar"
      "hall panel" 1fr
      / var(--columns);

    /* The rest closes up, to leave room for the verdict's buttons. */
    .score hgroup {
      display: flex;
      flex-wrap: wrap;
      align-items: baseline;
      justify-content: space-between;
      gap: 0 0.5rem;
    }

    /* The title goes before its eyebrow, in the row that they share. */
    .score h2 { order: -1 }
    .blurb { display: none }
    .figures { margin-block: 0.125rem 0.5rem }

    .verdict {
      flex-flow: row wrap;
      align-items: center;
      gap: 0.25rem 0.75rem;
    }

    .verdict .row { width: 100% }

    /* Three of these then fit in a row. */
    .retries button { padding-inline: 0.4rem }
  }
}

/*
What the last two layouts share, which is their single column. In both, the status and the verdict
come after the hall, since they change their height and would move it.
*/
@media (width < 40rem), (width < 72rem) and (orientation: portrait) {
  .app > header {
    height: 3rem;
    padding-inline: 1rem 0.5rem;

    h1 { font-size: min(1.5rem, 4.7vw) }
  }

  main {
    --largest-hall: calc(100dvh - 1rem);
    grid-template-columns: minmax(0, 1fr);
    gap: 0.5rem;
    max-width: 46rem;
    margin-inline: auto;
    padding: 0 1rem 1rem;

    .score { display: contents }
    .panel { margin-top: 0.5rem }

    /* The hall is nearly as wide as the window, unless that would be more than its largest size. */
    .stage { margin-inline: max(-0.75rem, (100% - var(--largest-hall)) / 2) }
  }
}

/* One column. */
@media (40rem <= width < 72rem) and (orientation: portrait),
  (width < 40rem) and (orientation: landscape) {
  main:not(:has(.verdict)) {
    grid-template-areas: "heading" "figures" "middle" var(--if-borrowed,) "status" "panel";
  }

  main:has(.verdict) {
    grid-template-areas:
      "heading" "figures" "middle" var(--if-borrowed,) "status" "verdict" "panel";
  }
}

/*
Upright phone. The buttons have first call on the room under the hall, and a review's verdict comes
before its tabs, as on a sideways phone. review.stet asks the same question of the window.
*/
@media (width < 40rem) and (orientation: portrait) {
  @media (height >= 50rem) {
    main:not(:has(.verdict)) {
      grid-template-areas: "heading" "figures" "middle" var(--if-borrowed,) "status" "panel";
    }

    main:has(.verdict) {
      /* The header, the heading, the figures and their gaps come to a little under this. */
      --above-hall: 13rem;
      grid-template-areas:
        "heading" "figures" "hall" "status" "choices" "retries" "bar"
        var(--if-borrowed,) "longest" "panel";
    }
  }

  /* On a short one, only the hall's title and its eyebrow stay above it, and they share a row. */
  @media (height < 50rem) {
    main:not(:has(.verdict)) {
      grid-template-areas: "title" "middle" "figures" var(--if-borrowed,) "status" "blurb" "panel";
    }

    main:has(.verdict) {
      /* This is the header's 3rem, the title's 1.75rem and a gap. */
      --above-hall: 5.25rem;
      grid-template-areas:
        "title" "hall" "status" "choices" "retries" "bar"
        "blurb" "figures" var(--if-borrowed,) "longest" "panel";
    }

    main .score {
      hgroup { display: contents }

      h2 {
        grid-area: title;
        place-self: center start;
        font-size: 1.2rem;
        line-height: 1.75rem;
      }

      /* It leaves 10.5rem of the row for the title. */
      .eyebrow {
        grid-area: title;
        place-self: center end;
        max-width: calc(100% - 10.5rem);
        margin: 0;
        letter-spacing: 0.05em;
        line-height: 1.1;
        text-align: end;
      }
    }
  }

  /* At the bottom, a notice would cover the buttons. */
  .app .toasts { --toasts-inset: 2.5rem 1rem auto auto }

  main:has(.verdict) {
    /* This is what a win's status, its two rows of buttons, the tabs and their gaps take. */
    --under-hall: 12rem;

    /* The tree shrinks only if those wouldn't fit under it, and not below 280 pixels. */
    --largest-hall: max(17.5rem, 100dvh - var(--above-hall) - var(--under-hall));

    .middle,
    .verdict {
      display: contents;
    }

    .stage { justify-self: stretch }
    .bar { align-content: start }

    .score > [role="status"] {
      justify-self: start;
      font-size: 1.2rem;
    }

    /* A win's stars share the status's row, level with its last line, and have more room below. */
    .score:has(.stars) > [role="status"] { margin-bottom: 0.5rem }

    .stars {
      grid-area: status;
      place-self: end;
      height: 1.8rem;
      font-size: 1.2rem;
    }

    .choices { --gap: 0.375rem }
    .verdict button:not(.ghost) { padding-inline: 0.6rem }

    /* Three of these fit in a row, on two lines each. */
    .retries { flex-wrap: nowrap }

    .retries button {
      flex: 0 1 auto;
      line-height: 1.15;
      white-space: normal;
    }
  }
}
