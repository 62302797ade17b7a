[aria-pressed="true"] {
  background: var(--primary);
  color: var(--primary-foreground);
}

.bar {
  flex-wrap: wrap;
}

/* A finger that's held here shouldn't select the label, or be lost to a slight scroll. */
.repeater {
  user-select: none;
  touch-action: none;
}
