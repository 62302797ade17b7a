.bar {
  flex-wrap: wrap;
  column-gap: 1.25rem;
}

.mode {
  flex: 1 1 14rem;
  margin: 0;
  padding: 0;
}

p {
  margin: 0;
  font-size: 0.93rem;
  text-align: center;
}

.player {
  display: flex;
  align-items: center;
  gap: 0.75rem;
}

.player input {
  flex: 1;
  min-width: 0;
}

/* Here the hall is centered in the window, and a second row of controls would move it. */
@media (width >= 72rem) and (height >= 32rem) {
  .bar {
    flex-wrap: nowrap;
  }

  .bar :global([role="tablist"]) {
    flex: none;
  }
}
