@import "stet/look";

/* Ultraviolet on black. The page is always dark, since it's read in an auditorium or in the wings. */
@palette { color: #7c4dff }

:root {
  --font-heading: "Iowan Old Style", "Palatino Linotype", Palatino, Georgia, "Liberation Serif", serif;
  --radius: 0.625rem;
  --glow: #c8ff4d;
}

h1 { font-size: clamp(1.6rem, 5vw, 2.1rem); overflow-wrap: anywhere }
h2 { font-size: 1.25rem }
.brand svg { color: var(--glow); filter: drop-shadow(0 0 6px var(--glow)) }
.own-name { max-width: 10rem; overflow: hidden; text-overflow: ellipsis }
.columns.top { align-items: start }

/* The frame around the screens that anyone may open. */
.foyer {
  min-height: 100dvh;
  padding: 1.5rem 1rem 3rem;
  background: radial-gradient(60rem 30rem at 50% -6rem, #4a1fc480, transparent 70%), #07050d;
}
.foyer > * { max-width: 30rem; margin-inline: auto }
.foyer > header { margin-bottom: clamp(1.5rem, 7vh, 4rem); text-align: center }
.foyer > main { --gap: 1.25rem }
.foyer .brand { display: inline-flex; align-items: center; gap: 0.5rem; color: inherit; font-weight: 600; text-decoration: none }

/* A grid of cards, each of which is one link. */
.cards { display: grid; grid-template-columns: repeat(auto-fill, minmax(min(100%, 16rem), 1fr)); gap: 1rem; padding: 0; list-style: none }
.cards > li { position: relative; display: flex; flex-direction: column; gap: 0.5rem; margin: 0; overflow-wrap: anywhere }
.cards > li:has(a:hover) { border-color: var(--primary) }
.cards h2 a { color: inherit; text-decoration: none }
.cards h2 a::after { content: ""; position: absolute; inset: 0 }

.refusal { max-width: 36rem; margin: 4rem auto; padding-inline: 1rem; text-align: center }
.refusal h1 { font-size: 1.5rem }
.sign-in { width: 100%; max-width: 24rem; margin-inline: auto }
.signed-out { visibility: hidden }
.sign-in-again { width: 26rem; border: 0; background: none; box-shadow: none }
.sign-in-again[open] { display: grid; gap: 1rem }
.sign-in-again > .row { order: -1 }
.sign-in-again::backdrop { background: var(--background) }

/* A production's title, and the links to its screens. */
.production-bar { display: flex; flex-wrap: wrap; align-items: end; justify-content: space-between; gap: 0.5rem 2rem; border-bottom: 1px solid var(--border) }
.production-bar h1 { padding-bottom: 0.6rem }
.production-bar .badge { margin-left: 0.75rem; font-family: var(--font-sans); vertical-align: middle }
.production-bar nav { display: flex; gap: 1.5rem; margin-bottom: -1px }
.production-bar nav a { display: flex; align-items: center; gap: 0.4rem; padding-block: 0.7rem; border-bottom: 2px solid transparent; color: var(--muted-foreground); font-weight: 500; text-decoration: none; white-space: nowrap }
.production-bar nav a:is(:hover, [aria-current]) { color: var(--foreground) }
.production-bar nav a[aria-current] { border-color: var(--glow) }
@media (width < 30rem) {
  .production-bar nav svg { display: none }
}

/* The auditorium from above. */
.seat-map { display: block; width: 100%; height: auto; margin-inline: auto; user-select: none }
.seat-map text { text-anchor: middle; dominant-baseline: central; font-size: 13px; font-weight: 600; fill: var(--muted-foreground) }
.seat-map .stage { fill: #7c4dff30; stroke: #9a78ff }
.seat-map .stage-label { font-size: 11px; letter-spacing: 0.4em; fill: var(--primary-text) }
.seat rect { fill: var(--seat, var(--muted)) }
.seat-map .seat text { fill: var(--seat-ink, var(--foreground)) }
.row-sizes { display: grid; grid-template-columns: repeat(auto-fill, minmax(4.5rem, 1fr)); gap: 0.5rem }

.wording { display: grid; flex: 1; min-width: 0; overflow-wrap: anywhere }
.wording b { font-weight: 600 }

.field-pair { display: grid; grid-template-columns: 1fr 1fr; gap: 0.75rem }
.forms-back { display: inline-grid; grid-template-columns: 7rem 5.5rem; align-items: center; gap: 0.5rem }
.show-actions { flex-wrap: nowrap; justify-content: end }

/* Program slips, which look the same on the screen as on paper. */
.slips { display: grid; grid-template-columns: repeat(auto-fill, minmax(58mm, 1fr)); padding: 0; list-style: none; color: #111 }
.slips li { display: grid; gap: 2mm; margin: 0; padding: 4mm; border: 0.5px dashed #888; background: #fff; font-size: 9pt; line-height: 1.3; break-inside: avoid; overflow-wrap: anywhere }
.slips .used > * { opacity: 0.45 }
.slips .used code { letter-spacing: 0 }
.slips header { display: flex; justify-content: space-between; gap: 2mm }
.slips header b { display: block; font: 600 11pt var(--font-heading) }
.slips header strong { font-size: 18pt; line-height: 1; white-space: nowrap }
.slips p { margin: 0; font-size: 8pt }
.slips address { font-style: normal; font-weight: 700; text-align: center }
.slips small { color: #444; font-size: 8pt }
.slips code { padding: 1.5mm; border: 1px solid #111; background: none; color: inherit; font-size: 14pt; font-weight: 700; letter-spacing: 0.08em; text-align: center }

@media print {
  html.dark { color-scheme: light }
  .screen-only, .shell:has(.slips) :is(.production-bar, .shell > header) { display: none }
}

/* The audience's page, which is read on a phone in a dim foyer. */
.welcome { text-align: center }
.welcome h1 { margin-bottom: 0.75rem; font-size: clamp(2.2rem, 9vw, 3rem); line-height: 1.1 }
.welcome em { color: var(--glow); text-shadow: 0 0 1.2rem #c8ff4d90 }
.welcome p { color: var(--muted-foreground); font-size: 1.05rem }
.welcome > svg { width: 3.5rem; height: 3.5rem; margin-inline: auto; color: var(--glow); filter: drop-shadow(0 0 12px var(--glow)) }
.welcome > button { margin: 1rem auto }
.foyer h1:focus { outline: none }
.footnote { color: var(--muted-foreground); font-size: 0.85rem; text-align: center }
.footnote.links { display: flex; justify-content: center; gap: 1.5rem }
.slip-code { height: 3.5rem; font: 600 1.5rem ui-monospace, monospace; letter-spacing: 0.12em; text-align: center; text-transform: uppercase }
button.glow { width: 100%; min-height: 3rem; border: 0; background: var(--glow); color: #131a00; font-size: 1.05rem; font-weight: 700; box-shadow: 0 0 1.5rem #c8ff4d40 }
.ticket { display: grid; grid-template-columns: 1fr auto; border: 1px solid #9a78ff; border-radius: var(--radius); background: #7c4dff26; overflow-wrap: anywhere }
.ticket > div { display: grid; align-content: center; padding: 0.75rem 1.1rem }
.ticket b { font: 600 1.25rem var(--font-heading) }
.ticket small, .ticks small { color: var(--muted-foreground); font-weight: 400 }
.ticket .stub { border-left: 1px dashed #9a78ff; text-align: center }
.ticket .stub b { color: var(--glow); font: 700 1.6rem/1.1 var(--font-sans) }
.ticks { display: grid; gap: 0.5rem; padding: 0; list-style: none }
.ticks li { display: grid; margin: 0; border: 1px solid var(--border); border-radius: var(--radius); background: var(--card) }
.ticks li:has(:checked) { border-color: var(--glow); box-shadow: 0 0 0.9rem #c8ff4d26 }
.ticks label { display: flex; align-items: center; gap: 0.9rem; padding: 0.8rem 1rem; font-size: 1rem; cursor: pointer }
.ticks [type=checkbox] { width: 1.4rem; height: 1.4rem; margin: 0 }
.ticks li > input { width: auto; margin: 0 1rem 0.9rem }

/* The lighting log, as a line of lamps. */
.log { padding: 0; list-style: none; overflow-wrap: anywhere }
.log li { position: relative; display: grid; gap: 0.35rem; margin: 0 0 0 0.4rem; padding: 0 0 1.75rem 1.5rem; border-left: 1px solid var(--border) }
.log li::before { content: ""; position: absolute; top: 0.5rem; left: -0.4rem; width: 0.75rem; height: 0.75rem; border: 2px solid var(--glow); border-radius: 50%; background: var(--glow); box-shadow: 0 0 0.6rem var(--glow) }
.log li:is(.planned, .withdrawn)::before { border-color: var(--muted-foreground); background: var(--background); box-shadow: none }
.log li > * { margin: 0 }
.log .row { --gap: 0.5rem; min-height: 1.75rem }
.log a { text-decoration: none }
.log h3 { font-size: 1.05rem }
.log p { color: var(--muted-foreground); white-space: pre-line }
.log .withdrawn h3 { color: var(--muted-foreground); text-decoration: line-through }

/* The more often a performer is seen, the brighter a seat glows. One with no reports is hollow. */
.clear { --seat: #2b2550; --seat-ink: #b9b0ea }
.faint { --seat: #8a2f93; --seat-ink: #fff }
.warm { --seat: #f0568c; --seat-ink: #24000c }
.hot { --seat: #ff9a45; --seat-ink: #261000 }
.glaring { --seat: #fff04d; --seat-ink: #232000 }
.unreported { --seat: transparent; --seat-ink: #8d88a3; --seat-edge: #77728c }

/* What a lighting change did to a seat. */
.seen_less { --seat: #3fe0b5; --seat-ink: #00261c }
.seen_more { --seat: #ff6b57; --seat-ink: #2b0500 }
.seen_as_often { --seat: #6e66a3; --seat-ink: #fff }
.never_seen { --seat: #2b2550; --seat-ink: #b9b0ea }
.unreported_since { --seat: transparent; --seat-ink: #ffc857; --seat-edge: #ffc857 }
.unreported_before { --seat: transparent; --seat-ink: #8fb8ff; --seat-edge: #6f94d6 }

.seat rect { stroke: var(--seat-edge, none); stroke-width: 1.5; stroke-dasharray: 3.5 3 }
.seat:is(.hot, .glaring) rect { filter: drop-shadow(0 0 4px var(--seat)) }
.chosen .seat rect { stroke: #fff; stroke-width: 3; stroke-dasharray: none }
.seat-map .rate { font-size: 10.5px; font-weight: 700 }
.seat-map .fraction { font-size: 9px; font-weight: 400 }
.zoomable-frame .seat-map { padding-bottom: 2.25rem }
.seat-map [role=presentation] { cursor: pointer }

.house { display: grid; gap: 0.75rem; margin: 0; padding: 1rem; border: 1px solid var(--border); border-radius: calc(var(--radius) * 1.5); background: radial-gradient(70% 60% at 50% 0, #4a1fc440, transparent), #08060f }
.legend { display: flex; flex-wrap: wrap; justify-content: center; gap: 0.4rem 1.1rem; padding: 0; color: var(--muted-foreground); font-size: 0.8rem; list-style: none }
.legend li { display: flex; align-items: center; gap: 0.4rem; margin: 0 }
.swatch, .rate-chip { border: 1px dashed var(--seat-edge, transparent); background: var(--seat); color: var(--seat-ink) }
.swatch { display: grid; place-content: center; min-width: 1.25rem; height: 1.25rem; padding-inline: 0.15rem; border-radius: 0.3rem; font-size: 0.7rem; font-style: normal }
.rate-chip { min-width: 3rem; padding: 0.2rem 0.4rem; border-radius: 0.5rem; font-weight: 700; text-align: center }

/* A scene's screen has its lightings down the side, or in a row on a phone. */
.scene { display: grid; grid-template-columns: 17rem minmax(0, 1fr); align-items: start; gap: 2rem }
.scene h2 { font: 600 1.6rem/1.2 var(--font-heading); overflow-wrap: anywhere }
.scene select { width: auto }
.lightings { display: grid; gap: 0.5rem; padding: 0; list-style: none }
.lightings li { margin: 0 }
.lightings button { display: flex; align-items: center; gap: 0.75rem; width: 100%; height: 100%; padding: 0.7rem 0.85rem; border: 1px solid var(--border); border-radius: var(--radius); text-align: start }
.lightings [aria-pressed=true] { border-color: #9a78ff; background: #7c4dff26 }
.lightings em { color: var(--glow); font-size: 0.7rem; font-style: normal; font-weight: 700; letter-spacing: 0.06em; text-transform: uppercase }
.notes q { flex: 1; overflow-wrap: anywhere }
@media (width < 56rem) {
  .scene { grid-template-columns: minmax(0, 1fr); gap: 1rem }
  .lightings { grid-auto-flow: column; grid-auto-columns: 16rem; overflow-x: auto }
  .scene .stats { grid-template-columns: repeat(3, 1fr); gap: 0.75rem }
  .house { padding: 0.75rem 0.5rem }
}

/* Before and after. The two small maps are read by color, and the large one has the detail. */
.verdict { display: grid; gap: 0.25rem }
.verdict > * { margin: 0 }
.verdict h3 { font: 600 1.6rem/1.2 var(--font-heading) }
.pair { display: grid; grid-template-columns: repeat(auto-fit, minmax(min(100%, 17rem), 1fr)); gap: 1.5rem; text-align: center }
.pair > * { justify-content: space-between; align-content: space-between }
.pair .seat:not(.unreported) text { display: none }

.scene-cards { grid-template-columns: repeat(auto-fill, minmax(min(100%, 20rem), 1fr)) }
.scene-cards > li { justify-content: space-between; gap: 0.9rem; background: radial-gradient(80% 50% at 50% 35%, #4a1fc426, transparent), #08060f }
.scene-cards .row { flex-wrap: nowrap; align-items: start }
.scene-cards .seat-map text { display: none }
.cards h2 { font-family: var(--font-heading) }
.trend { font-size: 0.85rem }
