.winners { display: flex; align-items: center; gap: 1rem; border-color: var(--warning-mark); background: var(--warning-soft) }
.winners > * { margin: 0 }
.winners :global(svg) { flex: none; width: 2.5rem; height: 2.5rem; stroke-width: 1.5; color: var(--warning) }

.comparison { display: grid; grid-template-columns: repeat(auto-fit, minmax(min(24rem, 100%), 1fr)); gap: 1.5rem }
.comparison > section { min-width: 0; align-content: start; scroll-margin-top: 4rem }
