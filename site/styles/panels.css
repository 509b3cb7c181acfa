.side > :is(section, details) { display: grid; gap: 0.7rem; padding: 1rem 1.25rem; border-bottom: 1px solid var(--border) }
.side h2 { margin: 0; font-size: 1.1rem }
.side p { margin: 0 }

.total { font-family: var(--font-heading); font-size: 1.25rem; line-height: 1 }
.total strong { font-size: 3rem; font-weight: 600; font-variant-numeric: lining-nums }
.tally dl { display: grid; grid-template-columns: repeat(3, 1fr); gap: 0.5rem; margin: 0 }
.tally dl div { padding-left: 0.6rem; border-left: 5px solid var(--group) }
.tally dt { color: var(--muted-foreground); font-size: 0.85rem; font-weight: 400 }
.tally dd { margin: 0; font-size: 1.2rem; font-weight: 600 }
