@import "stet/look";

/* Ultraviolet on black. The page is always dark, since it's read in an auditorium or in the wings. */
@palette { color: #7c4dff }

:root {
  --font-heading: "Iowan Old Style", "Palatino Linotype", Palatino, Georgia, "Liberation Serif", serif;
  --radius: 0.625rem;
  --glow: #c8ff4d;
}

h1 { font-size: clamp(1.6rem, 5vw, 2.1rem); overflow-wrap: anywhere }
h2 { font-size: 1.25rem }
.brand svg { color: var(--glow); filter: drop-shadow(0 0 6px var(--glow)) }
.own-name { max-width: 10rem; overflow: hidden; text-overflow: ellipsis }
.columns.top { align-items: start }

/* The frame around the screens that anyone may open. */
.foyer {
  min-height: 100dvh;
  padding: 1.5rem 1rem 3rem;
  background: radial-gradient(60rem 30rem at 50% -6rem, #4a1fc480, transparent 70%), #07050d;
}
.foyer > * { max-width: 30rem; margin-inline: auto }
.foyer > header { margin-bottom: clamp(1.5rem, 7vh, 4rem); text-align: center }
.foyer > main { --gap: 1.25rem }
.foyer .brand { display: inline-flex; align-items: center; gap: 0.5rem; color: inherit; font-weight: 600; text-decoration: none }

/* A grid of cards, each of which is one link. */
.cards { display: grid; grid-template-columns: repeat(auto-fill, minmax(min(100%, 16rem), 1fr)); gap: 1rem; padding: 0; list-style: none }
.cards > li { position: relative; display: flex; flex-direction: column; gap: 0.5rem; margin: 0; overflow-wrap: anywhere }
.cards > li:has(a:hover) { border-color: var(--primary) }
.cards h2 a { color: inherit; text-decoration: none }
.cards h2 a::after { content: ""; position: absolute; inset: 0 }

.sign-in { width: 100%; max-width: 24rem; margin-inline: auto }
.signed-out { visibility: hidden }
.sign-in-again { width: 26rem; border: 0; background: none; box-shadow: none }
.sign-in-again[open] { display: grid; gap: 1rem }
.sign-in-again > .row { order: -1 }
.sign-in-again::backdrop { background: var(--background) }
