/* Sheet music. Each bar is a picture of its own, which grows in proportion to its --width. */
.staff { position: relative; display: flex; flex-wrap: wrap; --scale: 1px }
.staff .clefs { position: absolute; inset: 0 auto 0 0; height: 100% }
.staff .bar { flex: var(--width) 1 calc(var(--width) * var(--scale)); width: 0; min-width: 0 }
.staff svg svg { overflow: visible }

/* This takes up the rest of the last row, so that its bars aren't stretched. */
.staff::after { content: ""; flex: 100000 1 0 }

.staff svg { fill: currentColor }
.staff line, .staff path { fill: none; stroke: currentColor; stroke-width: 1.1 }
.staff .rule { stroke-width: 1; opacity: .35; shape-rendering: crispEdges }
.staff .clef { stroke-width: 1.8; stroke-linecap: round }
.staff .thick { stroke-width: 2.2 }
.staff .beam { stroke-width: 3.6 }
.staff .flag { fill: currentColor; stroke: none }
.staff .hollow { fill: none; stroke: currentColor; stroke-width: 1.5 }
.staff text { font-size: 11px }
.staff .letter { font-size: 12px; text-anchor: middle; fill: var(--muted-foreground) }
.staff .bar-number { fill: var(--muted-foreground) }
.staff .triplet { text-anchor: middle }
.staff .triplet, .staff .ending { font-style: italic }

@media (max-width: 40rem) {
  .staff { --scale: .66px }
}

/* A match. The odd note also gets a ring, so that color isn't the only sign of it. */
.staff .marked { background: var(--highlight) }
.staff .matched { color: var(--matched) }
.staff .odd { color: var(--odd) }
.staff .matched .letter { fill: currentColor; font-weight: 700 }
.staff .ring { fill: none; stroke: currentColor; stroke-width: 1.4 }

/* Playing */
.playable { display: grid; grid-template-columns: auto minmax(0, 1fr); gap: .75rem; align-items: start }
.playable .play { position: relative; z-index: 2; margin-top: 1.75rem; border-radius: 50%; color: var(--primary-text) }
.playable .play svg { fill: currentColor }
.staff .glow { fill: var(--primary-text); opacity: .3 }

@media (max-width: 40rem) {
  .playable { grid-template-columns: minmax(0, 1fr); gap: 0 }
  .playable .play { margin: 0; justify-self: start }
}

@media print {
  .playable .play { visibility: hidden }
}
