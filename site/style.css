@import "stet/look";

/* The colors are a scriptorium's: parchment, ink, and red for the rubrics. */
@palette { color: #9c2f23; gray: warm }

:root {
  --font-serif: "Iowan Old Style", "Palatino Linotype", Palatino, Charter, Georgia, "Liberation Serif", serif;
  --font-heading: var(--font-serif);
  --background: light-dark(#faf6ec, #181513);
  --card: light-dark(#fffefa, #211d1a);
  --font-size: 15px;
}

h1 { font-size: 2.1rem; letter-spacing: 0 }
h2 { font-size: 1.4rem; letter-spacing: 0 }
h3 { font-size: 1.2rem; letter-spacing: 0 }
h1, h2, h3 { font-family: var(--font-serif); overflow-wrap: anywhere }
main.narrow { max-width: 42rem }
form.card { max-width: none }

/* A page that the server hasn't drawn, as when it's busy, is empty until the scripts come. */
body:not(:has(> :not(script)))::before { content: "Loading…"; display: block; padding: 2.5rem; text-align: center; color: var(--muted-foreground) }

.brand { font-family: var(--font-serif); font-size: clamp(0.9rem, 3.8vw, 1.15rem); white-space: nowrap }
.account { display: flex; align-items: center; gap: 0.5rem; color: inherit; text-decoration: none }
.account > .wide-only { max-width: 14rem; overflow: hidden; text-overflow: ellipsis; white-space: nowrap }

.eyebrow { font: 600 0.75rem var(--font-sans); letter-spacing: 0.08em; text-transform: uppercase; color: var(--muted-foreground) }

/* A card that says one thing, in the middle of a screen. */
.notice { align-items: center; justify-items: center; padding: 2.5rem 1.5rem; text-align: center }
.notice .emblem { width: 2.5rem; height: 2.5rem; stroke-width: 1.5; color: var(--primary-text) }
.notice > :is(button, .button) { align-self: center; justify-self: center }
.notice > p { max-width: 34rem }

/* The card on which a player reads or writes. */
.desk { padding: clamp(1rem, 3vw, 2rem) }

/* A game is a column of cards, evenly spaced. */
main.game { display: grid; grid-template-columns: minmax(0, 1fr); gap: 1.5rem; align-content: start }
main.game > * { max-width: none; margin-block: 0 }

/* A version's letter. */
.seal {
  display: inline-grid; place-items: center; flex: none; width: 1.5rem; height: 1.5rem;
  border: 1px solid var(--input); border-radius: 50%; background: var(--card);
  font: 700 0.85rem/1 var(--font-serif); color: var(--foreground);
}
.seal.original { border-color: var(--primary); background: var(--primary); color: var(--primary-foreground) }

.with-sidebar { display: grid; gap: 1.5rem; align-items: start; grid-template-columns: minmax(0, 1fr) }
@media (min-width: 62rem) {
  .with-sidebar { grid-template-columns: minmax(0, 1fr) var(--sidebar-width, 19rem) }
}

.wide-sidebar { --sidebar-width: 25rem }

/* A passage or a copy of it, wherever it's read or written. */
.manuscript { font-family: var(--font-serif); font-size: 1.25rem; line-height: 1.6; overflow-wrap: anywhere }
textarea.manuscript { min-height: 10rem; padding: 0.75rem 1rem }

.standings button[aria-pressed=true] { background: var(--foreground); color: var(--background) }

.sign-in { width: 100%; max-width: 24rem; margin-inline: auto }
.signed-out { visibility: hidden }
.sign-in-again { width: 26rem; border: 0; background: none; box-shadow: none }
.sign-in-again[open] { display: grid; gap: 1rem }
.sign-in-again > .row { order: -1 }
.sign-in-again::backdrop { background: var(--background) }
fieldset[name=code] { display: contents }
