section { display: grid; grid-template-columns: repeat(4, 1fr); gap: 0.5rem 0.35rem }
h2, .blank, .other { grid-column: 1 / -1 }
.small { padding-inline: 0 }
