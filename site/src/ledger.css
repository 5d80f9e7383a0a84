section { display: grid; gap: 0.6rem }

.ground { --swatch: #f7c65c }
.jaws { --swatch: #ff8f70 }
.nest { --swatch: #9a6c42 }

.bar { display: flex; height: 0.5rem; overflow: hidden; border-radius: 1rem; background: #fff2 }
.bar span { background: var(--swatch) }

dl { display: grid; grid-template-columns: 1fr; gap: 0.2rem; margin: 0 }
dl div { display: flex; align-items: center; gap: 0.5rem }
dl div::before { content: ""; width: 0.55rem; height: 0.55rem; border-radius: 50%; background: var(--swatch) }
dd { margin: 0 0 0 auto; font-variant-numeric: tabular-nums }

.total { padding-top: 0.25rem; border-top: 1px solid #fff3; font-weight: 600 }
