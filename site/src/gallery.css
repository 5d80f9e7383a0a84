section { display: grid; gap: 0.6rem }
.row button { flex: 1; padding-inline: 0.5rem }

.mount {
  padding: 0.6rem;
  border-radius: 4px;
  background: #eadfc8;
  color: #2a170e;
  box-shadow: var(--paper-shadow);
}

ol {
  display: grid;
  grid-template-columns: repeat(auto-fill, minmax(7.25rem, 1fr));
  gap: 0.5rem;
  margin: 0;
  padding: 0;
  list-style: none;
}

li { position: relative; margin: 0; padding-bottom: 1rem; background: #fffbf2; font-size: 0.72rem }
li canvas { display: block; width: 100%; aspect-ratio: 1; margin-top: 0.5rem }
li b { position: absolute; top: 0.1rem; left: 0.3rem }
li small { position: absolute; inset: auto 0 0.1rem; font-size: 0.68rem; text-align: center }
li button { position: absolute; top: -0.2rem; right: -0.2rem; color: #7d6850 }

.coming {
  display: grid;
  place-items: center;
  min-height: 8.5rem;
  padding: 0;
  border: 1px dashed #a8926f;
  background: none;
  color: #6b563c;
}

.legend { display: flex; justify-content: center; gap: 0.8rem; margin: 0.5rem 0 0; font-size: 0.75rem }
.legend span { display: flex; align-items: center; gap: 0.3rem }
.legend span::before { content: ""; width: 0.9rem; height: 4px; border-radius: 2px; background: var(--ink) }
.kept { --ink: #2a170e }
.cut { --ink: #9cc0de }
.added { --ink: #d63a20 }

#remark { margin: 0.4rem 0 0; color: #a5321c; font: italic 1rem var(--font-heading); text-align: center }
