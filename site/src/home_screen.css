.way-in { display: grid; gap: 0.75rem; align-content: start }
.way-in > * { margin: 0 }
.way-in h2 { display: flex; align-items: center; gap: 0.5rem }
.way-in h2 :global(svg) { color: var(--primary-text) }

.games { display: grid; grid-template-columns: repeat(auto-fill, minmax(min(19rem, 100%), 1fr)); gap: 1rem; padding: 0; list-style: none }
.games > li { display: grid; margin: 0 }
.game-card { display: grid; gap: 0.4rem; align-content: start; justify-items: start; color: inherit; text-decoration: none }
.game-card > * { margin: 0 }
.game-card:hover { border-color: var(--primary-text) }
