.paper { position: relative; overflow: hidden; border-radius: 4px; box-shadow: var(--paper-shadow) }

canvas {
  display: block;
  width: 100%;
  aspect-ratio: 1;
  background: #f7efde;
  cursor: crosshair;
  touch-action: none;
  user-select: none;
}

.eraser {
  position: absolute;
  aspect-ratio: 1;
  translate: -50% -50%;
  border: 1px solid #c2564c;
  border-radius: 50%;
  background: #f2aaa466;
  pointer-events: none;
}
