/* The paper is as large as it can be without pushing its controls off the screen. */
.desk {
  display: grid;
  grid-template:
    "title easel strip" auto
    "tools easel strip" auto
    "starters easel strip" auto
    "ledger easel strip" 1fr
    / 16rem minmax(0, max(28rem, 100dvh - 7.75rem)) 17.5rem;
  justify-content: center;
  gap: 1.1rem 1.5rem;
  min-height: 100dvh;
  padding: 1.25rem;
  background: radial-gradient(circle at 50% 35%, #43322a, #211915 80%);
}

header { grid-area: title }
.toolbox { grid-area: tools }
.starters { grid-area: starters }
.ledger { grid-area: ledger; display: grid; gap: 1rem; align-content: start }
.gallery { grid-area: strip }
.easel { grid-area: easel; display: grid; gap: 0.85rem; align-content: start }

h1 { margin: 0; font-size: 2.2rem; font-weight: 600; line-height: 1.05 }
h1 em { color: #ff8f70 }
h1 em::after { content: ""; display: block }
header p { margin: 0.5rem 0 0; color: var(--muted-foreground) }

@media (width < 68rem) {
  .desk {
    grid-template: "title" "tools" "easel" "starters" "strip" "ledger" / minmax(0, 42rem);
    align-content: start;
    padding: 0.85rem;
  }

  h1 { font-size: 1.7rem }
  h1 em::after { display: none }
}
