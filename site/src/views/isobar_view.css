.isobar { --lead: var(--graphite) }
.faulted { --lead: var(--fault) }
.draft { --lead: var(--pencil) }

path { fill: none; stroke-linecap: round; stroke-linejoin: round }
.stroke { stroke: var(--lead); stroke-width: 9 }
.faulted .stroke { stroke-dasharray: 44 20 }

.label rect { fill: var(--lead) }
.label text { fill: var(--paper); font-size: 43px; font-weight: 700; text-anchor: middle }

.loose-end { fill: var(--paper); stroke: var(--lead); stroke-width: 9 }
.blocked { stroke: var(--fault); stroke-width: 6; stroke-dasharray: 2 18 }
.stop { stroke: var(--fault); stroke-width: 14 }
.halo { stroke: var(--highlight); stroke-width: 46 }
