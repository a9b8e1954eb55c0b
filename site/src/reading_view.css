.desk > button { align-self: center; justify-self: center }
.desk progress { width: 100% }
.clock { font-size: 1.4rem; font-weight: 600; font-variant-numeric: tabular-nums }

.exemplar { margin-block: 1rem; font-size: clamp(1.3rem, 2.5vw, 1.7rem); user-select: none; -webkit-user-select: none }
.exemplar::first-letter { font-size: 1.7em; line-height: 1; color: var(--primary-text) }
