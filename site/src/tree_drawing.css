.tree { display: block; max-width: 100%; margin-inline: auto; user-select: none; -webkit-user-select: none }

/* This leaves room to zoom into, and keeps the zoom buttons off the last row. */
.zoomed { display: grid; align-items: center; width: 100%; min-height: 15rem; padding-bottom: 3rem }

text { text-anchor: middle; dominant-baseline: central }

.branch path { fill: none; stroke: var(--input); stroke-width: 1.5; stroke-linejoin: round }
.branch rect { fill: var(--secondary) }
.branch text { font-size: 11px; font-weight: 600; fill: var(--foreground) }

.node circle { fill: var(--card); stroke: var(--foreground); stroke-width: 1.5 }
.author { font-size: 12px; fill: var(--foreground) }
.letter { font: 700 16px var(--font-serif); fill: var(--foreground) }
.node.original circle { fill: var(--primary); stroke: var(--primary) }
.node.original .letter { fill: var(--primary-foreground) }
.node.unplaced circle { stroke: var(--input); stroke-dasharray: 4 3 }
.node.held circle { fill: var(--selected); stroke: var(--primary-text); stroke-width: 3; stroke-dasharray: none }

.right { --verdict: var(--success); --verdict-soft: var(--success-soft) }
.wrong { --verdict: var(--destructive); --verdict-soft: var(--destructive-soft) }
:is(.right, .wrong) .node circle { fill: var(--verdict-soft); stroke: var(--verdict) }
.verdict { font-size: 14px; font-weight: 700; fill: var(--verdict) }
