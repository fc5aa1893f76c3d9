.sheet { fill: var(--paper) }
.sea { fill: #dfeae9 }
.shallows { fill: #e8f0ec; fill-rule: evenodd }
.land { fill: #f6efdc; fill-rule: evenodd }
.coast { fill: none; stroke: #4d5c4a60; stroke-width: 3; stroke-linejoin: round }
.hills { fill: #f1e8d0; fill-rule: evenodd }
.grid { stroke: #5f7c8022; stroke-width: 3 }
.neatline { fill: none; stroke: var(--ink); stroke-width: 6 }
.imprint { fill: #6f6a5c; font-size: 36px; letter-spacing: 6px }
