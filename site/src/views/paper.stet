// The printed sheet: its sea, its land, its grid and its margins.
import ../desk/viewport { margin, sheet_height, sheet_width }
import ../rules/geometry { height, width }
import ../weather/code { Code }
import ../weather/land { terrain }
import ./paths { shape }

const grid_step = 400

// Its children are washed over the land and the sea, and under the printed lines.
pub view Paper(code: Code, children: view()) {
  live ground = terrain(code.seed())
  live shallows = shape(@ground.outlines(-0.35))
  live coast = shape(@ground.outlines(0.0))
  live hills = shape(@ground.outlines(1.2))

  <g aria-hidden="true">
    <rect class="sheet" x={-margin} y={-margin} width={sheet_width} height={sheet_height} rx="16"/>
    <rect class="sea" width={width} height={height}/>
    <path class="shallows" d={@shallows}/>
    <path class="land" d={@coast}/>
    <path class="hills" d={@hills}/>
    children()
    <path class="coast" d={@coast}/>
    for x in grid_step..width by grid_step { <path class="grid" d="M{x} 0V{height}"/> }
    for y in grid_step..height by grid_step { <path class="grid" d="M0 {y}H{width}"/> }
    <rect class="neatline" width={width} height={height}/>
    <text class="imprint" y="-28">"SURFACE ANALYSIS · CHART {code.name()}"</text>
    <text class="imprint" x={width} y="-28" text-anchor="end">"NORTHERN HEMISPHERE"</text>
    <text class="imprint" y={height + 56}>"SEA-LEVEL PRESSURE IN hPa"</text>
    <text class="imprint" x={width} y={height + 56} text-anchor="end">
      "GRID SQUARES ARE {grid_step} km"
    </text>
  </g>
}
