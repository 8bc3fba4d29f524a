@import "stet/look";
@import "./styles/audience.css";
@import "./styles/slips.css";
@import "./styles/seats.css";
@import "./styles/scenes.css";
@import "./styles/lighting.css";

/* Ultraviolet on black. The page is always dark, since it's read in an auditorium or in the wings. */
@palette { color: #7c4dff }

:root {
  --font-heading: "Iowan Old Style", "Palatino Linotype", Palatino, Georgia, "Liberation Serif", serif;
  --radius: 0.625rem;
  --glow: #c8ff4d;
}

h1 { font-size: clamp(1.6rem, 5vw, 2.1rem); overflow-wrap: anywhere }
h2 { font-size: 1.25rem }
.brand svg { color: var(--glow); filter: drop-shadow(0 0 6px var(--glow)) }
.own-name { max-width: 10rem; overflow: hidden; text-overflow: ellipsis }
.columns.top { align-items: start }

/* The frame around the screens that anyone may open. */
.foyer {
  min-height: 100dvh;
  padding: 1.5rem 1rem 3rem;
  background: radial-gradient(60rem 30rem at 50% -6rem, #4a1fc480, transparent 70%), #07050d;
}
.foyer > * { max-width: 30rem; margin-inline: auto }
.foyer > header { margin-bottom: clamp(1.5rem, 7vh, 4rem); text-align: center }
.foyer > main { --gap: 1.25rem }
.foyer .brand {
  display: inline-flex;
  align-items: center;
  gap: 0.5rem;
  color: inherit;
  font-weight: 600;
  text-decoration: none;
}

/* A grid of cards, each of which is one link. */
.cards {
  display: grid;
  grid-template-columns: repeat(auto-fill, minmax(min(100%, 16rem), 1fr));
  gap: 1rem;
  padding: 0;
  list-style: none;
}
.cards > li {
  position: relative;
  display: flex;
  flex-direction: column;
  gap: 0.5rem;
  margin: 0;
  overflow-wrap: anywhere;
}
.cards > li:has(a:hover) { border-color: var(--primary) }
.cards h2 a { color: inherit; text-decoration: none }
.cards h2 a::after { content: ""; position: absolute; inset: 0 }

.refusal { max-width: 36rem; margin: 4rem auto; padding-inline: 1rem; text-align: center }
.refusal h1 { font-size: 1.5rem }
.sign-in { width: 100%; max-width: 24rem; margin-inline: auto }
.signed-out { visibility: hidden }
.sign-in-again { width: 26rem; border: 0; background: none; box-shadow: none }
.sign-in-again[open] { display: grid; gap: 1rem }
.sign-in-again > .row { order: -1 }
.sign-in-again::backdrop { background: var(--background) }

/* A production's title, and the links to its screens. */
.production-bar {
  display: flex;
  flex-wrap: wrap;
  align-items: end;
  justify-content: space-between;
  gap: 0.5rem 2rem;
  border-bottom: 1px solid var(--border);
}
.production-bar h1 { padding-bottom: 0.6rem }
.production-bar .badge {
  margin-left: 0.75rem;
  font-family: var(--font-sans);
  vertical-align: middle;
}
.production-bar nav { display: flex; gap: 1.5rem; margin-bottom: -1px }
.production-bar nav a {
  display: flex;
  align-items: center;
  gap: 0.4rem;
  padding-block: 0.7rem;
  border-bottom: 2px solid transparent;
  color: var(--muted-foreground);
  font-weight: 500;
  text-decoration: none;
  white-space: nowrap;
}
.production-bar nav a:is(:hover, [aria-current]) { color: var(--foreground) }
.production-bar nav a[aria-current] { border-color: var(--glow) }
@media (width < 30rem) {
  .production-bar nav svg { display: none }
}

/* Parts of the forms and lists. */
.row-sizes {
  display: grid;
  grid-template-columns: repeat(auto-fill, minmax(4.5rem, 1fr));
  gap: 0.5rem;
}

.wording { display: grid; flex: 1; min-width: 0; overflow-wrap: anywhere }
.wording b { font-weight: 600 }

.field-pair { display: grid; grid-template-columns: 1fr 1fr; gap: 0.75rem }
.forms-back {
  display: inline-grid;
  grid-template-columns: 7rem 5.5rem;
  align-items: center;
  gap: 0.5rem;
}
.show-actions { flex-wrap: nowrap; justify-content: end }

@media print {
  html.dark { color-scheme: light }
}
