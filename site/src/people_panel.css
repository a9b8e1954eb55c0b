.invite { text-align: center }
.invite > button { align-self: center; justify-self: center }
.code { font: 600 1.9rem var(--font-mono, monospace); letter-spacing: 0.06em; color: var(--primary-text) }

.people { display: grid; grid-template-columns: repeat(auto-fill, minmax(13rem, 1fr)); gap: 0.6rem 2rem; padding: 0; list-style: none }
.people li { display: flex; align-items: center; gap: 0.6rem; margin: 0 }
.name { flex: 1; min-width: 0; overflow-wrap: anywhere }
