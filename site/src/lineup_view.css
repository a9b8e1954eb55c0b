.base { display: flex; align-items: center; gap: 0.5rem; white-space: nowrap; font-weight: normal; color: var(--muted-foreground) }
.base select { width: auto; color: var(--foreground) }

.aligned { display: grid; gap: 1.25rem; grid-template-columns: minmax(0, 1fr); overflow-x: auto }
.aligned table { width: 100%; margin: 0; border: 0; font: 1.08rem var(--font-serif) }
.aligned :is(th, td) { height: 1.85rem; padding: 0 0.25rem; border: 0; white-space: nowrap; vertical-align: middle }
.aligned td { color: var(--muted-foreground) }
.aligned .rest { width: 100%; padding: 0 }
.aligned tr + tr { border-top: 1px solid color-mix(in srgb, var(--border) 55%, transparent) }
.aligned .is-base { background: var(--secondary) }
.aligned .is-base td { color: var(--foreground) }

.list > li { flex-wrap: nowrap; align-items: baseline }
.whole { flex: 1; font: 1.1rem/1.7 var(--font-serif); overflow-wrap: anywhere }
.kin { display: flex; flex: 0 0 35%; flex-wrap: wrap; gap: 0.25rem }
.kin :global(.seal) { border-color: transparent; background: var(--tint); color: var(--ink) }

mark, ins, del { padding: 0.1em 0.2em; border-radius: 4px; background: var(--tint, var(--accent)); color: var(--ink, var(--foreground)) }
td > :is(mark, ins, del) { margin-inline: -0.2em }
ins { text-decoration: underline 2px; text-underline-offset: 3px }
del { text-decoration: line-through 1.5px; font-style: italic }
[data-hue="1"] { --tint: var(--tint-1); --ink: var(--ink-1) }
[data-hue="2"] { --tint: var(--tint-2); --ink: var(--ink-2) }
[data-hue="3"] { --tint: var(--tint-3); --ink: var(--ink-3) }
[data-hue="4"] { --tint: var(--tint-4); --ink: var(--ink-4) }
[data-hue="5"] { --tint: var(--tint-5); --ink: var(--ink-5) }
[data-hue="6"] { --tint: var(--tint-6); --ink: var(--ink-6) }

.legend { display: flex; flex-wrap: wrap; align-items: baseline; gap: 0.5rem 0.75rem; font-size: 0.85rem }
