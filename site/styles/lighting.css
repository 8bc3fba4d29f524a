/* The lighting log, as a line of lamps. */
.log { padding: 0; list-style: none; overflow-wrap: anywhere }
.log li {
  position: relative;
  display: grid;
  gap: 0.35rem;
  margin: 0 0 0 0.4rem;
  padding: 0 0 1.75rem 1.5rem;
  border-left: 1px solid var(--border);
}
.log li::before {
  content: "";
  position: absolute;
  top: 0.5rem;
  left: -0.4rem;
  width: 0.75rem;
  height: 0.75rem;
  border: 2px solid var(--glow);
  border-radius: 50%;
  background: var(--glow);
  box-shadow: 0 0 0.6rem var(--glow);
}
.log li:is(.planned, .withdrawn)::before {
  border-color: var(--muted-foreground);
  background: var(--background);
  box-shadow: none;
}
.log li > * { margin: 0 }
.log .row { --gap: 0.5rem; min-height: 1.75rem }
.log a { text-decoration: none }
.log h3 { font-size: 1.05rem }
.log p { color: var(--muted-foreground); white-space: pre-line }
.log .withdrawn h3 { color: var(--muted-foreground); text-decoration: line-through }
