.wind { fill: none; stroke: #55666e; stroke-width: 4.5; stroke-linecap: round; stroke-linejoin: round }
.site { fill: var(--tint, var(--ink)); stroke: var(--paper); stroke-width: 4; transition: fill 0.2s }

text { text-anchor: middle }
.reading { fill: var(--tint, var(--ink)); font-size: 50px; font-weight: 700; transition: fill 0.2s }
.name { fill: #66706f; font: italic 35px var(--font-heading) }
