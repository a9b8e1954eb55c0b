.changes { display: flex; flex-wrap: wrap; gap: 0.25rem; margin: 0; padding: 0; list-style: none }
.changes:empty { display: none }
li { margin: 0; padding: 0 0.4rem; border-radius: 4px; font-family: var(--font-serif); overflow-wrap: anywhere }
.replaced { background: var(--warning-soft); color: var(--warning) }
.inserted { background: var(--success-soft); color: var(--success) }
.deleted { background: var(--destructive-soft); color: var(--destructive) }

/* As a box of its own, a word can't turn the arrow even with hidden marks of direction. */
bdi { display: inline-block }
