.saving { width: min(76rem, 100vw - 1.5rem); max-width: none }
form { grid-template-columns: minmax(0, 1fr); max-width: none }

/* A short strip is centered, and a long one scrolls once its captions would be too small to read. */
.preview { overflow-x: auto }
canvas { display: block; width: auto; max-width: none; height: 17rem; margin: auto; border-radius: 4px }
