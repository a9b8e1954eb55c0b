.phases { display: flex; flex-wrap: wrap; gap: 0.25rem 0.6rem; margin: 0.35rem 0 0; padding: 0; list-style: none; color: var(--muted-foreground) }
.phases li { margin: 0 }
.phases li + li::before { content: "›"; margin-inline-end: 0.6rem; font-weight: normal; color: var(--muted-foreground) }
.phases [aria-current] { font-weight: 600; color: var(--primary-text) }
