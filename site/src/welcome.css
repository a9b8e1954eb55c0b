.welcome { display: grid; gap: 3rem; align-items: center; max-width: 68rem; min-height: 100dvh; margin-inline: auto; padding: 2.5rem 1.25rem }
@media (width >= 56rem) {
  .welcome { grid-template-columns: minmax(0, 1fr) 24rem }
}

.pitch { --gap: 1.5rem }
h1 { font-size: clamp(2.2rem, 4.5vw, 3.1rem); line-height: 1.1 }
h1::first-letter { font-size: 1.4em; color: var(--primary-text) }
.lead { max-width: 34rem; font-size: 1.15rem; color: var(--muted-foreground) }

.example { display: grid; gap: 0.6rem; margin: 0; padding: 0; list-style: none }
.example li { position: relative; display: flex; align-items: baseline; gap: 0.6rem; margin: 0 }
.example li:nth-child(2) { margin-inline-start: 1.75rem }
.example li:nth-child(3) { margin-inline-start: 3.5rem }

/* The elbow that joins a copy to its parent. */
.example li + li::before {
  content: ""; position: absolute; inset: -0.85rem auto auto -1rem; width: 1rem; height: 1.95rem;
  border: solid var(--input); border-width: 0 0 1.5px 1.5px; border-radius: 0 0 0 8px;
}

mark { padding: 0 0.2em; border-radius: 4px; background: var(--tint-1); color: var(--ink-1) }
mark.new { background: var(--tint-2); color: var(--ink-2) }
