.mark text {
  font: 700 180px var(--font-heading);
  text-anchor: middle;
  paint-order: stroke;
  stroke: var(--paper);
  stroke-width: 14;
  stroke-linejoin: round;
}

/* These match the tints of the readings, and so reverse the colors of a television forecast. */
.high { fill: var(--above) }
.low { fill: var(--below) }

.suspect { fill: none; stroke: var(--doubt); stroke-width: 11; stroke-linecap: round; stroke-dasharray: 1 }

@media (prefers-reduced-motion: no-preference) {
  .suspect { animation: circle 0.4s ease-out }
}

@keyframes circle { from { stroke-dashoffset: 1 } }
