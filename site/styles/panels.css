.side > :is(section, details) { display: grid; gap: 0.7rem; padding: 1rem 1.25rem; border-bottom: 1px solid var(--border) }
.side h2 { margin: 0; font-size: 1.1rem }
.side p { margin: 0 }

.total { font-family: var(--font-heading); font-size: 1.25rem; line-height: 1 }
.total strong { font-size: 3rem; font-weight: 600; font-variant-numeric: lining-nums }
.tally dl { display: grid; grid-template-columns: repeat(3, 1fr); gap: 0.5rem; margin: 0 }
.tally dl div { padding-left: 0.6rem; border-left: 5px solid var(--group) }
.tally dt { color: var(--muted-foreground); font-size: 0.85rem; font-weight: 400 }
.tally dd { margin: 0; font-size: 1.2rem; font-weight: 600 }

.side label { font-size: 0.85rem; gap: 0.2rem; align-content: start; min-width: 0 }
.side .input input { min-width: 0; width: 100% }
.side .muted, .side summary { font-size: 0.87rem }
.side details { margin: 0; padding: 0; border: 0 }
.side summary { padding: 0; font-weight: 400; color: var(--primary-text) }
.side details[open] summary { margin-bottom: 0.6rem }
.pairs { display: grid; grid-template-columns: 1fr 1fr; gap: 0.6rem 0.75rem; margin: 0 }
.pairs > :is(small, button, p, .both) { grid-column: 1 / -1 }

.direction { display: grid; grid-template-columns: 8rem 1fr; gap: 0.5rem 1rem; align-items: center }
.direction .compass { grid-row: span 2; width: 100% }
.compass circle { fill: var(--table); stroke: var(--stone) }
.compass .rose path { stroke: var(--stone) }
.compass text { fill: var(--ink); font-weight: 700 }
.compass .needle { fill: #d9a92f }
.compass .kaaba { fill: #15130f; stroke: var(--gold) }

.slide svg { display: block; width: calc(100% - 1rem); height: 3rem; margin: 0 0.5rem; shape-rendering: crispEdges }
.slide rect { fill: light-dark(#cfc6b2, #3b4c59) }
.slide rect.best { fill: light-dark(#58ad99, #2b9c84) }
.slide rect.current { fill: var(--ink) }
.slide input { display: block; width: 100%; margin: 0 }

/* This takes one line or two, and mustn't move the fields below it during a press. */
.slide > p { min-height: 2lh }

.inspector.active { background: color-mix(in srgb, var(--chosen) 7%, var(--background)) }
.inspector > .row { flex-wrap: nowrap }
.inspector > .row select { flex: 1; min-width: 0 }
.side label.tick { align-self: end; align-items: center; gap: 0.5rem; min-height: 2.2rem }
.side .ticks { display: flex; flex-flow: row wrap; gap: 0.25rem 1.25rem; margin: 0; padding: 0; border: 0 }
.side .ticks legend { margin-bottom: 0.3rem; padding: 0; font-size: 0.85rem; font-weight: 500 }
.side .ticks label { align-items: center; gap: 0.5rem; margin: 0 }
.inspector .corner { display: grid; grid-template-columns: 1fr 1fr auto auto; gap: 0.25rem; align-items: end }

.note {
  display: grid;
  justify-items: start;
  gap: 0.4rem;
  padding: 0.55rem 0.75rem;
  border-radius: var(--radius);
  background: color-mix(in srgb, var(--trouble) 11%, var(--background));
  font-size: 0.87rem;
}

.exits ul { display: grid; grid-template-columns: auto minmax(3rem, 1fr) auto; gap: 0.25rem 0.75rem; margin: 0; padding: 0; font-size: 0.87rem }
.exits li { display: grid; grid-column: 1 / -1; grid-template-columns: subgrid; align-items: center; margin: 0 }
.exits .bar { height: 0.55rem; border-radius: 1rem; background: var(--exit); print-color-adjust: exact }
.exits .number { text-align: right; white-space: nowrap }

.tally .name { margin: -0.4rem -0.4rem -0.3rem; padding-inline: 0.4rem; background: none; font-weight: 600; box-shadow: none }
.tally .name:not(:hover, :focus) { border-color: transparent }
.help { width: 36rem }
