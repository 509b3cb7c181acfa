/* A drawing's units are millimetres, so its thin lines are told to keep their width on screen. */
.drawing :is(.zone, .cut-off, .exits-full, .obstacle, .lane-middle, .imam-line, .wall, .doorway, .carpet polygon) {
  vector-effect: non-scaling-stroke;
}

svg text { font-size: 12px; text-anchor: middle; dominant-baseline: central; pointer-events: none }

.paving { fill: var(--paving) }
.zone { fill: color-mix(in srgb, var(--group) 14%, var(--paving)); stroke: var(--group); stroke-opacity: 0.55; stroke-dasharray: 2 4 }
.lane { stroke: var(--lane); stroke-linecap: round }
.lane-middle { stroke: var(--stone); stroke-opacity: 0.55; stroke-dasharray: 1 7; stroke-width: 2; stroke-linecap: round }
.dead-end { stroke: var(--trouble); stroke-opacity: 0.3 }
.dead-tip { fill: var(--trouble); fill-opacity: 0.3 }
.carpet polygon { fill: var(--group); stroke: var(--paving); stroke-width: 1.5 }
.carpet path { fill: #fff3d0; fill-opacity: 0.26 }
.carpet.chairs path { fill-opacity: 0.65 }
.cut-off { fill: color-mix(in srgb, var(--trouble) 16%, var(--background)); stroke: var(--trouble); stroke-dasharray: 4 3 }
.exits-full { fill: light-dark(#d2d2d2, #4b4b4b); stroke: light-dark(#777, #999); stroke-dasharray: 4 3 }
.obstacle { fill: var(--stone); stroke: var(--ink); stroke-width: 1.5; stroke-linejoin: round }
.wall { fill: none; stroke: var(--ink); stroke-width: 4; stroke-linejoin: round }
.doorway { stroke: var(--stone); stroke-width: 7 }
.doorway.exit { stroke: var(--exit) }
.door-name { fill: var(--faint-ink); font-size: 11px; font-weight: 600 }
.door-name.exit { fill: var(--exit) }
.corner-name { fill: var(--ink); font-size: 14px; font-weight: 700 }
.wall-length { fill: var(--faint-ink); font-size: 11px }
.imam-line { stroke: var(--gold); stroke-width: 1.5; stroke-dasharray: 8 5 }
.imam .mat { fill: #d9a92f; stroke: var(--gold); stroke-width: 40 }
.imam .pointer { fill: none; stroke: var(--gold); stroke-width: 2; stroke-linecap: round; stroke-linejoin: round }
.imam-name { fill: var(--gold); font-weight: 700; stroke: var(--table); stroke-width: 4; stroke-linejoin: round; paint-order: stroke }

#grid path { fill: none; stroke: var(--stone); stroke-opacity: 0.13 }
.way-out * { fill: none; stroke: var(--chosen); stroke-width: 3; stroke-linejoin: round; stroke-linecap: round; vector-effect: non-scaling-stroke }
.way-out polyline { stroke-dasharray: 7 7 }

@media (prefers-reduced-motion: no-preference) {
  .way-out polyline { animation: walk 0.7s linear 7 }
}

@keyframes walk { to { stroke-dashoffset: -14 } }

.selection * { fill: var(--chosen); fill-opacity: 0.12; stroke: var(--chosen); stroke-width: 2; vector-effect: non-scaling-stroke }
.selection line { stroke-width: 5 }
.selection .handle { fill: white; fill-opacity: 1; cursor: move }
.selection .handle.new { fill: var(--chosen); stroke: white; stroke-width: 1.5; cursor: copy }
.plan :is(.obstacle, .lane, .doorway, .wall, .imam) { cursor: move }
.origin { fill: var(--chosen) }
.origin path { stroke: var(--chosen); stroke-width: 2 }
.plan.drawing-on, .plan.drawing-on * { cursor: crosshair }
.plan:focus-visible { outline: 1px solid var(--chosen); outline-offset: -1px }

.sketch * { fill: var(--chosen); fill-opacity: 0.25; stroke: var(--chosen); stroke-width: 2; vector-effect: non-scaling-stroke }
.sketch circle { fill: white; fill-opacity: 1 }
.sketch-length { fill: var(--ink); font-weight: 700; stroke: var(--background); stroke-width: 5; stroke-linejoin: round; paint-order: stroke }
