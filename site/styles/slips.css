/* Program slips, which look the same on the screen as on paper. */
.slips {
  display: grid;
  grid-template-columns: repeat(auto-fill, minmax(58mm, 1fr));
  padding: 0;
  list-style: none;
  color: #111;
}
.slips li {
  display: grid;
  gap: 2mm;
  margin: 0;
  padding: 4mm;
  border: 0.5px dashed #888;
  background: #fff;
  font-size: 9pt;
  line-height: 1.3;
  break-inside: avoid;
  overflow-wrap: anywhere;
}
.slips header { display: flex; justify-content: space-between; gap: 2mm }
.slips header b { display: block; font: 600 11pt var(--font-heading) }
.slips header strong { font-size: 18pt; line-height: 1; white-space: nowrap }
.slips p { margin: 0; font-size: 8pt }
.slips address { font-style: normal; font-weight: 700; text-align: center }
.slips small { color: #444; font-size: 8pt }
.slips code {
  padding: 1.5mm;
  border: 1px solid #111;
  background: none;
  color: inherit;
  font-size: 14pt;
  font-weight: 700;
  letter-spacing: 0.08em;
  text-align: center;
}

@media print {
  .screen-only, .shell:has(.slips) :is(.production-bar, .shell > header) { display: none }
}
