.stage {
  position: relative;
  aspect-ratio: 1;
}

canvas {
  position: absolute;
  inset: 0;
  width: 100%;
  height: 100%;
}

#hall {
  cursor: crosshair;
  touch-action: none;
  outline: none;
}
