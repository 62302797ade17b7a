[aria-pressed="true"] {
  background: var(--primary);
  color: var(--primary-foreground);
}

.bar {
  flex-wrap: wrap;
}
