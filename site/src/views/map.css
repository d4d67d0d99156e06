.map { display: block; width: 100%; height: 100% }

.land { stroke: #1a1412; stroke-width: 1.2; stroke-linejoin: round }

.label {
  font: 600 15px var(--font-heading);
  text-anchor: middle;
  dominant-baseline: central;
  fill: #fff8ec;
  stroke: #1a1412;
  stroke-width: 3.2;
  stroke-linejoin: round;
  paint-order: stroke;
}
