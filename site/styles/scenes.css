/* A scene's screen has its lightings down the side, or in a row on a phone. */
.scene { display: grid; grid-template-columns: 17rem minmax(0, 1fr); align-items: start; gap: 2rem }
.scene h2 { font: 600 1.6rem/1.2 var(--font-heading); overflow-wrap: anywhere }
.scene select { width: auto }
.lightings { display: grid; gap: 0.5rem; padding: 0; list-style: none }
.lightings li { margin: 0 }
.lightings small { grid-column: 1 / -1 }
.dates { white-space: nowrap }
.lightings button {
  display: grid;
  grid-template-columns: minmax(0, 1fr) auto;
  align-content: center;
  align-items: center;
  gap: 0.15rem 0.75rem;
  width: 100%;
  height: 100%;
  padding: 0.7rem 0.85rem;
  border: 1px solid var(--border);
  border-radius: var(--radius);
  text-align: start;
}
.lightings [aria-pressed=true] { border-color: #9a78ff; background: #7c4dff26 }
.lightings em {
  color: var(--glow);
  font-size: 0.7rem;
  font-style: normal;
  font-weight: 700;
  letter-spacing: 0.06em;
  text-transform: uppercase;
}
.notes q { flex: 1; overflow-wrap: anywhere }
@media (width < 56rem) {
  .scene { grid-template-columns: minmax(0, 1fr); gap: 1rem }
  .lightings { grid-auto-flow: column; grid-auto-columns: 16rem; overflow-x: auto }
  .scene .stats { grid-template-columns: repeat(3, 1fr); gap: 0.75rem }
  .scene .stats dt { min-height: 2lh }
  .house { padding: 0.75rem 0.5rem }
}

/* Before and after. The two small maps are read by color, and the large one has the detail. */
.verdict { display: grid; gap: 0.25rem }
.verdict > * { margin: 0 }
.verdict h3 { font: 600 1.6rem/1.2 var(--font-heading) }
.compare-with { display: flex; flex-wrap: wrap; align-items: center; gap: 0.25rem 0.75rem }
.compare-with select { min-width: 0; max-width: 100%; text-overflow: ellipsis }
.changes { display: grid; gap: 0.35rem; overflow-wrap: anywhere }
.changes > *, .changes li { margin-block: 0 }
.changes small { margin-inline-start: 0.25rem; white-space: nowrap }
.pair {
  display: grid;
  grid-template-columns: repeat(auto-fit, minmax(min(100%, 17rem), 1fr));
  gap: 1.5rem;
  text-align: center;
}
.pair > * { justify-content: space-between; align-content: space-between }
.pair .wording { align-content: start }
.pair .seat:not(.unreported) text { display: none }
.areas .rate-chip { display: inline-block; margin-inline-end: 0.25rem; padding-block: 0 }
.areas tbody tr:nth-last-child(2) > * { border-top: 2px solid var(--border) }
@media (width < 36rem) {
  .areas .rate-chip + span { display: block }
}

/* The overview has a card for each scene. */
.cards.scene-cards { grid-template-columns: repeat(auto-fill, minmax(min(100%, 20rem), 1fr)) }
.cards.scene-cards > li {
  justify-content: space-between;
  gap: 0.9rem;
  background: radial-gradient(80% 50% at 50% 35%, #4a1fc426, transparent), #08060f;
}
.scene-cards .row { flex-wrap: nowrap; align-items: start }
.scene-cards .seat-map text { display: none }
.cards h2 { font-family: var(--font-heading) }
.trend { min-height: 2lh; font-size: 0.85rem }
.trend p { margin: 0 }
