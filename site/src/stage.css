.stage {
  position: relative;
  aspect-ratio: 1;
}

canvas {
  position: absolute;
  inset: 0;
  width: 100%;
  height: 100%;
}

#hall {
  cursor: crosshair;
  touch-action: none;
  outline: none;
}

.reviewing #hall {
  cursor: default;
  touch-action: manipulation;
}

.reviewing #hall.over-node {
  cursor: pointer;
}

.floor {
  transition: opacity 0.9s;
}

.floor.dimmed {
  opacity: 0.22;
}

/* The hall is round, and so is its focus ring. */
.stage:has(:focus-visible)::after {
  content: "";
  position: absolute;
  inset: 1.6%;
  border: 2px solid #ffc85755;
  border-radius: 50%;
  pointer-events: none;
}

@media (pointer: coarse) {
  .stage::after {
    display: none;
  }
}
