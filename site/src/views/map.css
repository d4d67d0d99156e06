.map { display: block; width: 100%; height: 100%; touch-action: none; user-select: none }

.land { stroke: #1a1412; stroke-width: 1.2; stroke-linejoin: round }

.label, .small-label, .map .key {
  font-family: var(--font-heading);
  font-weight: 600;
  text-anchor: middle;
  dominant-baseline: central;
  fill: #fff8ec;
  stroke: #1a1412;
  stroke-width: 3.2;
  stroke-linejoin: round;
  paint-order: stroke;
}

.small-label { stroke-width: 2.6 }

.map .key { text-anchor: start }

/* It always has room for both notes, so that the slider doesn't move as it's dragged. The first may
   take two lines if anyone is lifted. */
.key-below { min-height: 2lh; padding-inline: 0.5rem; font-size: 0.88rem; text-align: center; overflow-wrap: anywhere }
.key-below.long { min-height: 3lh }
.key-below p { margin: 0 }

.leader { fill: #fff8ec; stroke: #1a1412 }
.leader path { stroke-width: 3 }
.leader line { stroke: #fff8ec; stroke-width: 1.2 }

.graticule { fill: none; stroke: #9fd3e6; stroke-opacity: 0.09; stroke-width: 0.8 }

.halo { fill: none; stroke-linejoin: round }

.top, .wall { stroke-linejoin: round }

.rim { fill: none; stroke-width: 2.4; stroke-linecap: round }

.label.behind { fill-opacity: 0.55; stroke-opacity: 0.5; font-style: italic }

/* A name that reads from right to left would otherwise turn "+1" into "1+". */
.place-name { unicode-bidi: isolate }

.difference { font-family: var(--font-sans); fill: var(--below) }
.difference.above { fill: var(--above) }

.map[data-tool] { cursor: crosshair }
.map[data-tool="look"] { cursor: grab }

.wet { fill: none; stroke-linecap: round; stroke-linejoin: round }

.brush { fill: #fff2; stroke: #fff; stroke-width: 1.2; stroke-dasharray: 4 3 }

.cursor { fill: none; stroke: #fff; stroke-width: 3; stroke-linejoin: round; filter: drop-shadow(0 0 2px #000) }

.map:focus { outline: none }
.map:focus-visible { outline: 2px solid var(--primary); outline-offset: -2px }

.label, .small-label, .map .key, .leader, .wet, .brush, .rim, .cursor { pointer-events: none }

.outline { stroke: #fffdf5 }

.map[data-tool="trade"] .column { cursor: pointer }
.map[data-tool="trade"] .column:hover .top { filter: brightness(1.3) }

.refused .top { animation: refuse 0.3s 2 }
@keyframes refuse { 50% { fill: #2b0505 } }

/* The names are larger on a phone (lettering.stet). */
@media (width < 36rem) {
  .label { stroke-width: 4.5 }
  .small-label { stroke-width: 3.6 }
}
