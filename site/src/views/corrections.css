path { fill: none; stroke-linecap: round }
.strike { stroke: var(--fault); stroke-width: 13 }
.dash { stroke: var(--fault); stroke-width: 13; stroke-dasharray: 0 24 }
.halo { stroke: transparent; stroke-width: 70 }
.lit .halo { stroke: var(--highlight) }
.glow { fill: var(--highlight); opacity: 0.7 }

.note {
  fill: var(--fault);
  font: italic 700 58px var(--font-heading);
  text-anchor: middle;
  paint-order: stroke;
  stroke: var(--paper);
  stroke-width: 16;
  stroke-linejoin: round;
}

.unmarked { font-size: 130px }
