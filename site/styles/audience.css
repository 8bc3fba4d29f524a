/* The audience's page, which is read on a phone in a dim foyer. */
.welcome { text-align: center }
.welcome h1 { margin-bottom: 0.75rem; font-size: clamp(2.2rem, 9vw, 3rem); line-height: 1.1 }
.welcome em { color: var(--glow); text-shadow: 0 0 1.2rem #c8ff4d90 }
.welcome p { color: var(--muted-foreground); font-size: 1.05rem }
.welcome > svg {
  width: 3.5rem;
  height: 3.5rem;
  margin-inline: auto;
  color: var(--glow);
  filter: drop-shadow(0 0 12px var(--glow));
}
.welcome > button { margin: 1rem auto }
.foyer h1:focus { outline: none }
.footnote { color: var(--muted-foreground); font-size: 0.85rem; text-align: center }
.footnote.links { display: flex; justify-content: center; gap: 1.5rem }
.slip-code {
  height: 3.5rem;
  font: 600 1.5rem ui-monospace, monospace;
  letter-spacing: 0.12em;
  text-align: center;
  text-transform: uppercase;
}
button.glow {
  width: 100%;
  min-height: 3rem;
  border: 0;
  background: var(--glow);
  color: #131a00;
  font-size: 1.05rem;
  font-weight: 700;
  box-shadow: 0 0 1.5rem #c8ff4d40;
}
.ticket {
  display: grid;
  grid-template-columns: 1fr auto;
  border: 1px solid #9a78ff;
  border-radius: var(--radius);
  background: #7c4dff26;
  overflow-wrap: anywhere;
}
.ticket > div { display: grid; align-content: center; padding: 0.75rem 1.1rem }
.ticket b { font: 600 1.25rem var(--font-heading) }
.ticket small, .ticks small { color: var(--muted-foreground); font-weight: 400 }
.ticket .stub { border-left: 1px dashed #9a78ff; text-align: center }
.ticket .stub b { color: var(--glow); font: 700 1.6rem/1.1 var(--font-sans) }
.ticks { display: grid; gap: 0.5rem; padding: 0; list-style: none }
.ticks li {
  display: grid;
  margin: 0;
  border: 1px solid var(--border);
  border-radius: var(--radius);
  background: var(--card);
}
.ticks li:has(:checked) { border-color: var(--glow); box-shadow: 0 0 0.9rem #c8ff4d26 }
.ticks label {
  display: flex;
  align-items: center;
  gap: 0.9rem;
  padding: 0.8rem 1rem;
  font-size: 1rem;
  cursor: pointer;
}
.ticks [type=checkbox] { width: 1.4rem; height: 1.4rem; margin: 0 }
.ticks li > input { width: auto; margin: 0 1rem 0.9rem }
