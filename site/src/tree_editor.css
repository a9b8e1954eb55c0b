.score { color: var(--muted-foreground) }
.score strong { font: 700 1.6rem var(--font-serif); color: var(--primary-text) }

.canvas { padding: 1rem 0.5rem 0.5rem; border-radius: var(--radius); background: var(--background) }
.canvas :global(.node) { cursor: pointer }
.hint { margin-top: 0.75rem; font-size: 0.85rem; text-align: center }
.hint:not(.danger) { color: var(--muted-foreground) }

.choices { display: grid; gap: 0.6rem; margin: 0; padding: 0; list-style: none }
.choices > li { display: grid; gap: 0.35rem; margin: 0 }
.choices > li + li { padding-top: 0.6rem; border-top: 1px solid var(--border) }
.choices :global(.changes) { margin-inline-start: 2rem; font-size: 0.92rem }
.choice { display: flex; align-items: center; gap: 0.5rem; white-space: nowrap }
.choice select { width: 7.5rem; min-width: 0 }
.cost { margin-inline-start: auto; padding-inline: 0.4rem; text-decoration: underline dotted; text-underline-offset: 3px }
