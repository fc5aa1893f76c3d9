// The hidden field, as bands of color with the wind streaming over them, and the key to its colors.
import ../desk/debrief
import ../desk/session
import ../rules/geometry { Point, height, width }
import ../rules/isobar { Level, interval }
import ../weather/chart { Chart }
import ../weather/contours { Surface }
import ../weather/flow { streamlines }
import ./paths { move_to, path, shape }

// Bands are blue below this level and orange above it, and get darker with each step away.
const middle_level = 1012

const plus_sign = "M-34 0H34M0 -34V34"

data Shade { hue: Int, lightness: Int }

// The shade of the band from `floor` up to the next level.
fn shade_above(floor: Int) -> Shade {
  steps = (floor - middle_level) / interval
  if steps >= 0 {
    Shade { hue: 42 - 5 * steps, lightness: max(83 - 7 * steps, 54) }
  } else {
    Shade { hue: 196 - 3 * steps, lightness: max(92 + 6 * steps, 54) }
  }
}

fn true_levels(chart: Chart) -> List<Level> {
  Set.of(chart.true_lines.map(line => line.level)).keys()
}

pub view TrueField(chart: Chart, percent: Int) {
  live surface = Surface.sample(point => chart.field.pressure(point))
  live levels = true_levels(chart)
  live lowest = shade_above(@levels[0] - interval)

  <g class="truth" opacity={F64(percent) / 100.0}>
    // Each band is painted over all that's lower than it.
    <g class="bands">
      <rect width={width} height={height} fill="hsl({@lowest.hue} 75% {@lowest.lightness}%)"/>
      for level in @levels {
        shade = shade_above(level)
        <path
          d={shape(@surface.outlines(F64(level)))}
          fill="hsl({shade.hue} 75% {shade.lightness}%)"
        />
      }
    </g>
    for i, line in chart.true_lines key i { <path class="true-line" d={path(line.points)}/> }
    for i, points in streamlines(chart.field) key i {
      <path
        class="gust"
        d={path(points)}
        pathLength="1"
        style.animation-delay="{-(i * 1370 % 3000)}ms"
      />
    }
  </g>
}

// These fade in with the field, but are a layer of their own so that they can go on top.
pub view TrueCenters(places: [Point], percent: Int) {
  <g class="true-centers" opacity={F64(percent) / 100.0}>
    for i, place in places key i {
      <g class="true-center" transform={move_to(place)}>
        <path class="outline" d={plus_sign}/>
        <path d={plus_sign}/>
      </g>
    }
  </g>
}

pub view Fader() {
  <label class="fader">
    <span aria-hidden="true">"Your analysis"</span>
    <input
      type="range"
      aria-label="Show the true field"
      min="0"
      max="100"
      value={debrief.truth_percent}
      on.input={debrief.show_truth(value)}
    />
    <span aria-hidden="true">"True field"</span>
  </label>
}

pub view Legend() {
  live levels = true_levels(session.chart)

  <div class="legend">
    <ol aria-label="The true field's colors, in hPa">
      <Swatch floor={@levels[0] - interval}/>
      for level in @levels { <Swatch floor={level}><span>"{level}"</span></Swatch> }
    </ol>
    <p>"The true isobars are white, and a + is a true center."</p>
  </div>
}

view Swatch(floor: Int, children: view()) {
  live shade = shade_above(floor)

  <li style.border-top-color="hsl({@shade.hue} 75% {@shade.lightness}%)">children()</li>
}

expect shade_above(1012) == Shade { hue: 42, lightness: 83 }
expect shade_above(1004) == Shade { hue: 202, lightness: 80 }
