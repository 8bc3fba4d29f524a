/* The auditorium from above. */
.seat-map { display: block; width: 100%; height: auto; margin-inline: auto; user-select: none }
.seat-map text {
  text-anchor: middle;
  dominant-baseline: central;
  font-size: 13px;
  font-weight: 600;
  fill: var(--muted-foreground);
}
.seat-map .stage { fill: #7c4dff30; stroke: #9a78ff }
.seat-map .stage-label { font-size: 11px; letter-spacing: 0.4em; fill: var(--primary-text) }
.seat rect { fill: var(--seat, var(--muted)) }
.seat-map .seat text { fill: var(--seat-ink, var(--foreground)) }

/* The more often a performer is seen, the brighter a seat glows. One with no reports is hollow. */
.clear { --seat: #2b2550; --seat-ink: #b9b0ea }
.faint { --seat: #8a2f93; --seat-ink: #fff }
.warm { --seat: #f0568c; --seat-ink: #24000c }
.hot { --seat: #ff9a45; --seat-ink: #261000 }
.glaring { --seat: #fff04d; --seat-ink: #232000 }
.unreported { --seat: transparent; --seat-ink: #8d88a3; --seat-edge: #77728c }

/* What a lighting change did to a seat. */
.seen_less { --seat: #3fe0b5; --seat-ink: #00261c }
.seen_more { --seat: #ff6b57; --seat-ink: #2b0500 }
.seen_as_often { --seat: #6e66a3; --seat-ink: #fff }
.never_seen { --seat: #2b2550; --seat-ink: #b9b0ea }
.unreported_since { --seat: transparent; --seat-ink: #ffc857; --seat-edge: #ffc857 }
.unreported_before { --seat: transparent; --seat-ink: #8fb8ff; --seat-edge: #6f94d6 }

.seat rect { stroke: var(--seat-edge, none); stroke-width: 1.5; stroke-dasharray: 3.5 3 }
.seat:is(.hot, .glaring) rect { filter: drop-shadow(0 0 4px var(--seat)) }
.chosen .seat rect { stroke: #fff; stroke-width: 3; stroke-dasharray: none }
.seat-map .rate { font-size: 10.5px; font-weight: 700 }
.seat-map .fraction { font-size: 9px; font-weight: 400 }
.seat-map .seat-name { font-size: 9px; font-weight: 500 }
.zoomable-frame .seat-map { padding-bottom: 2.25rem }
.seat-map [role=presentation] { cursor: pointer }

.house {
  display: grid;
  gap: 0.75rem;
  margin: 0;
  padding: 1rem;
  border: 1px solid var(--border);
  border-radius: calc(var(--radius) * 1.5);
  background: radial-gradient(70% 60% at 50% 0, #4a1fc440, transparent), #08060f;
}
.legend {
  display: flex;
  flex-wrap: wrap;
  justify-content: center;
  gap: 0.4rem 1.1rem;
  padding: 0;
  color: var(--muted-foreground);
  font-size: 0.8rem;
  list-style: none;
}
.legend li { display: flex; align-items: center; gap: 0.4rem; margin: 0 }
.swatch, .rate-chip {
  border: 1px dashed var(--seat-edge, transparent);
  background: var(--seat);
  color: var(--seat-ink);
}
.swatch {
  display: grid;
  place-content: center;
  min-width: 1.25rem;
  height: 1.25rem;
  padding-inline: 0.15rem;
  border-radius: 0.3rem;
  font-size: 0.7rem;
  font-style: normal;
}
.rate-chip {
  min-width: 3rem;
  padding: 0.2rem 0.4rem;
  border-radius: 0.5rem;
  font-weight: 700;
  text-align: center;
}
