.tools { display: grid; grid-template-columns: repeat(6, 1fr); gap: 0.2rem }

.tools button { flex-direction: column; gap: 0.3rem; height: auto; padding: 0.6rem 0; font-size: 0.75rem }
.tools button :global(svg) { width: 1.4rem; height: 1.4rem; color: var(--tool) }
.tools button[aria-pressed="true"] { border-color: var(--tool); background: var(--tool); color: #20150e }
.tools button[aria-pressed="true"] :global(svg) { color: inherit }

.tool-scent { --tool: #a5cbe8 }
.tool-crumbs { --tool: #f7c65c }
.tool-cracker { --tool: #f0b482 }
.tool-fence { --tool: #a3cc9c }
.tool-eraser { --tool: #f2aaa4 }
.tool-nest { --tool: #cdb6ec }

/* Six labels don't fit side by side on a small phone, or in the column beside the paper. */
@media (width < 22rem), (68rem <= width) {
  .tools { grid-template-columns: repeat(3, 1fr) }
  .tools button { flex-direction: row; padding: 0.6rem 0 }
  .tools button :global(svg) { width: 1.15rem; height: 1.15rem }
}

/* The explanations lie on top of each other, so there's always room for the longest, whatever the
   type and the width, and choosing a tool doesn't move the paper. */
.explanations { display: grid; margin: 0.6rem 0 0.5rem }
.explanations p { grid-area: 1 / 1; margin: 0; visibility: hidden }
.explanations p.chosen { visibility: visible }
