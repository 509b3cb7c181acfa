.sheet {
  display: grid;
  grid-template-columns: minmax(0, 1fr);
  gap: 1.25rem;
  max-width: 58rem;
  margin: 1.5rem auto;
  padding: 2rem 2.5rem;
  background: white;
  color: var(--ink);
  box-shadow: 0 2px 14px rgb(0 0 0 / 0.14);
  print-color-adjust: exact;
}

.refusal { max-width: 58rem; margin: 1.5rem auto 0; font-size: 1rem }

.sheet > header { display: flex; align-items: center; gap: 1.25rem }
.sheet > header .compass { flex: none; width: 6.5rem }
.sheet hgroup { flex: 1; margin: 0 }
.sheet hgroup h2 { font-size: 1.8rem }
.sheet .summary { color: inherit; font-size: 1.05rem }
.sheet :is(h2, h3, p) { margin: 0; max-width: none }
.sheet h2 { font-size: 1.25rem; break-after: avoid }
.sheet section > * + * { margin-top: 0.6rem }
.sheet section > p, .sheet .basis { color: var(--faint-ink); font-size: 0.87rem; break-after: avoid }
.sheet .beside { display: grid; grid-template-columns: 3fr 2fr; gap: 2rem; break-inside: avoid }

.cuts > div { padding-left: 0.7rem; border-left: 5px solid var(--group) }
.cuts h3 { font-family: var(--font-sans); font-size: 0.95rem }
.cuts ul { display: flex; flex-wrap: wrap; gap: 0 1.1rem; margin: 0; padding: 0; list-style: none; font-size: 0.87rem }
.cuts li { margin: 0 }

/* A measurement that's cut short is no use, so each column is as wide as what's in it. */
.sheet table { table-layout: auto; width: 100%; font-size: 0.87rem; font-variant-numeric: tabular-nums }
.sheet :is(th, td) { height: auto; max-width: none; padding-block: 0.25rem; overflow: visible; white-space: nowrap }
.sheet .rows td:last-child { white-space: normal }
.sheet .data-table { margin-inline: 0 }
.sheet :is(.data-table, thead, tr, th, td) { background: none }
.sheet td:first-child { font-weight: 700 }

/* On paper the carpets are pale, to save ink and so that their names can be read. */
.marked { width: 100%; --table: white; --paving: white; --lane: #ece8df }
.marked .zone { fill: white }
.marked .carpet polygon { fill: color-mix(in srgb, var(--group) 24%, white); stroke: var(--group); stroke-width: 0.8 }
.marked .carpet path { fill: white; fill-opacity: 0.45 }
.marked .wall { stroke-width: 2.5 }
.carpet-name { fill: black; font-size: 11px; font-weight: 700 }
.wall-mark { fill: white; stroke: black; vector-effect: non-scaling-stroke }

@media screen and (max-width: 48rem) {
  .sheet { margin: 0; padding: 1rem }
  .refusal { margin: 0.5rem }
  .sheet > header { flex-wrap: wrap; gap: 0.6rem }
  .sheet > header .compass { display: none }
  .sheet hgroup { flex-basis: 100% }
  .sheet .beside { grid-template-columns: 1fr; gap: 1.25rem }
}

@media print {
  @page { margin: 14mm }

  .app, .app [role="tabpanel"] { display: block; height: auto; overflow: visible; background: none }
  .top, .sheet button, .refusal { display: none }
  .sheet { display: block; max-width: none; margin: 0; padding: 0; box-shadow: none }
  .sheet > * + * { margin-top: 1rem }
  .sheet > .note { margin-top: 0.3rem }
  .sheet tr { break-inside: avoid }
  .sheet :is(th, td) { padding-block: 0.1rem }

  /* Paper can't scroll, so the ends' tapes get all the room there is, and wrap if they need more. */
  .sheet .carpets :is(th, td) { padding-inline: 0.45rem }
  .sheet .carpets td:is(:nth-child(6), :nth-child(7)) { white-space: normal }
}
