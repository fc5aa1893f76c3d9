path { fill: none; stroke-linecap: round; stroke-linejoin: round }
.glow { fill: var(--tip-text); mix-blend-mode: multiply }
.crossing { fill: var(--paper); stroke: var(--tip-ink); stroke-width: 10 }
.casing { stroke: var(--paper); stroke-width: 25 }
.arrow { stroke: var(--tip-ink); stroke-width: 13 }
.course { stroke: var(--tip-ink); stroke-width: 11; stroke-dasharray: 0 20 }
