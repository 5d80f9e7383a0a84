.board { container-type: inline-size; isolation: isolate }
.paper { position: relative; overflow: clip; border-radius: 4px; box-shadow: var(--paper-shadow) }

canvas {
  display: block;
  width: 100%;
  aspect-ratio: 1;
  background: #f7efde;
  cursor: crosshair;
  touch-action: none;
  user-select: none;
}

.eraser {
  position: absolute;
  z-index: 1;
  aspect-ratio: 1;
  translate: -50% -50%;
  border: 1px solid #c2564c;
  border-radius: 50%;
  background: #f2aaa466;
  pointer-events: none;
}

/* The advice goes above the paper. Its height is fixed, so that the paper never shifts, and a line
   too many would spill upward. The type follows the paper's width, so that two lines are small. */
#advice { display: grid; align-content: end; height: 2.1rem; margin: -0.6rem 0 0.4rem }

#advice p {
  margin: 0;
  color: #ffb59f;
  font: italic clamp(0.85rem, 2.65cqi, 1.1rem) var(--font-heading);
  text-align: center;
  text-wrap: balance;
}

/* Here it's at the top of the page, and borrows from the margin to leave the paper more room. */
@media (68rem <= width) {
  #advice { margin-top: -1rem }
}
