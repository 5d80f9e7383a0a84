.board { position: relative; isolation: isolate }
.paper { position: relative; overflow: clip; border-radius: 4px; box-shadow: var(--paper-shadow) }

canvas {
  display: block;
  width: 100%;
  aspect-ratio: 1;
  background: #f7efde;
  cursor: crosshair;
  touch-action: none;
  user-select: none;
}

.eraser {
  position: absolute;
  z-index: 1;
  aspect-ratio: 1;
  translate: -50% -50%;
  border: 1px solid #c2564c;
  border-radius: 50%;
  background: #f2aaa466;
  pointer-events: none;
}

#advice { position: absolute; z-index: 1; inset: 0.75rem 0.75rem auto; pointer-events: none }
#advice.lowered { top: 25% }

#advice p {
  width: fit-content;
  margin: 0 auto;
  padding: 0.3rem 0.9rem;
  border-radius: 1rem;
  background: #f7efdecc;
  color: #a5321c;
  font: italic clamp(0.85rem, 2.5vw, 1.1rem) var(--font-heading);
  text-align: center;
}

/* A small paper has no room for the advice, so it goes above. Its height is fixed, so that the
   paper never shifts, and a line too many would spill upward. */
@media (width < 68rem) {
  #advice { position: static; display: grid; align-content: end; height: 2.1rem; margin: -0.6rem 0 0.4rem }
  #advice p { padding: 0; background: none; color: #ffb59f; text-wrap: balance }
}
