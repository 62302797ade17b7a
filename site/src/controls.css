[aria-pressed="true"] {
  background: var(--primary);
  color: var(--primary-foreground);
}

/* Where the six buttons need two rows, they go three and three. */
.group {
  display: flex;
  flex-wrap: wrap;
  justify-content: center;
  gap: 0.5rem;
}

/* A finger that's held here shouldn't select the label, or be lost to a slight scroll. */
.repeater {
  user-select: none;
  touch-action: none;
}

/* Here three buttons only fit in a row without their icons. */
@media (width < 22.5rem), (40rem <= width < 45rem) and (height < 32rem) {
  .group :global(svg) {
    display: none;
  }
}
