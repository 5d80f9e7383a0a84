@import "stet/look";

@palette { color: #f0b03c; gray: warm }

:root {
  --font-heading: "Iowan Old Style", "Palatino Linotype", Georgia, "Liberation Serif", serif;
  --paper-shadow: 0 1px 2px #0008, 0 12px 32px #0007;
}

h2 { font: 600 1.2rem var(--font-heading) }

/* At the bottom, a toast would cover the gallery's buttons. */
.toasts { --toasts-inset: 1rem 1rem auto auto }
