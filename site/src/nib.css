button, p { position: absolute; z-index: 1; opacity: 0; pointer-events: none }
button:focus, button:focus + p { opacity: 1 }

button {
  min-width: 0;
  height: auto;
  min-height: 0;
  padding: 0;
  aspect-ratio: 1;
  translate: -50% -50%;
  border: 2px solid #fffbf2;
  border-radius: 50%;
  outline: 2px solid #a5321c;
  outline-offset: 0;
  background: none;
}

button[aria-pressed="true"] { background: #d63a20aa }

p {
  inset: auto 0 0;
  margin: 0;
  padding: 0.2rem;
  background: #f7efde99;
  color: #2a170e;
  font-size: 0.85rem;
  text-align: center;
}
