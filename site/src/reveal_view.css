.winners { display: flex; align-items: center; gap: 1rem; border-color: var(--warning-mark); background: var(--warning-soft) }
.winners > * { margin: 0 }
.winners :global(svg) { flex: none; width: 2.5rem; height: 2.5rem; stroke-width: 1.5; color: var(--warning) }
