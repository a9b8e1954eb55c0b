.descent { display: grid; gap: 1rem; margin: 0; padding: 0; list-style: none }
.descent > li { display: flex; gap: 0.75rem; margin: 0 }
.descent > li + li { padding-top: 1rem; border-top: 1px solid var(--border) }
.descent > li > div { display: grid; gap: 0.3rem; min-width: 0 }
p { max-width: none; margin: 0 }
.byline { color: var(--muted-foreground); overflow-wrap: anywhere }
.byline strong { color: var(--foreground) }
.version { font-size: 1.15rem; line-height: 1.45 }
