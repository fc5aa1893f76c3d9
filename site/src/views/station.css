.wind { fill: none; stroke: #55666e; stroke-width: 4.5; stroke-linecap: round; stroke-linejoin: round }
.site { fill: var(--tint, var(--ink)); stroke: var(--paper); stroke-width: 4; transition: fill 0.2s }

/* The outline keeps the words legible where a line runs under them. */
text { text-anchor: middle; paint-order: stroke; stroke: #f3f1e6e0; stroke-width: 10; stroke-linejoin: round }
.reading { fill: var(--tint, var(--ink)); font-size: 55px; font-weight: 700; transition: fill 0.2s }
.name { fill: #55605f; font: italic 41px var(--font-heading) }
.objection { fill: color-mix(in srgb, var(--fault) 18%, transparent); stroke: var(--fault); stroke-width: 5 }

@media (max-width: 600px) {
  .reading { font-size: 70px }
}
