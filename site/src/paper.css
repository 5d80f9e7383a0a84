canvas {
  display: block;
  width: 100%;
  aspect-ratio: 1;
  border-radius: 4px;
  background: #f7efde;
  box-shadow: var(--paper-shadow);
}
