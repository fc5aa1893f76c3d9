// A station as it's plotted: a circle, its reading, and an arrow that flies with the wind.
import ../rules/report { Report, Wind }
import ./lettering { Offset }
import ./paths { move_to }

const compass = [
  "north", "northeast", "east", "southeast", "south", "southwest", "west", "northwest",
]

fn describe(wind: Wind) -> Text {
  if wind.is_calm() { return "calm" }
  "wind from the {compass[(wind.toward + 180 + 22) / 45 % 8]} at {wind.knots} knots"
}

// The arrow points up. Its tail has a pennant for 50 knots, a feather for 10 and half of one for 5.
fn arrow(knots: Int) -> Text {
  var drawing = "M0 -15V-62M-12 -42L0 -64L12 -42M0 15V104", y = 104, fives = (knots + 2) / 5
  while fives > 0 {
    (mark, worth, room) = match fives {
      1 => ("M0 {min(y, 88)}l-20 9", 1, 0)
      2..=9 => ("M0 {y}l-40 18", 2, 16)
      else => ("M0 {y}h-40l40 -20z", 10, 32)
    }

    drawing.add(mark)
    fives -= worth
    y -= room
  }

  drawing
}

pub view Station(report: Report, offset: Offset, is_objecting: Bool, ...g) {
  <g
    class="station"
    transform={move_to(report.at)}
    role="img"
    aria-label="{report.name}, {report.reading()} hPa, {describe(report.wind)}"
    ...
  >
    if is_objecting { <circle class="objection" r="46"/> }
    if report.wind.is_calm() {
      <circle class="wind" r="26"/>
    } else {
      <path class="wind" d={arrow(report.wind.knots)} transform="rotate({report.wind.toward})"/>
    }
    <circle class="site" r="15"/>
    <text class="reading" x={offset.x} y={offset.y}>{report.reading()}</text>
    <text class="name" x={offset.x} y={offset.y + 42}>{report.name}</text>
  </g>
}

expect describe(Wind { toward: 90, knots: 20 }) == "wind from the west at 20 knots"
expect describe(Wind { toward: 170, knots: 3 }) == "wind from the north at 3 knots"
expect describe(Wind { toward: 170, knots: 2 }) == "calm"
expect arrow(24).ends_with("V104M0 104l-40 18M0 88l-40 18M0 72l-20 9")
expect arrow(60).ends_with("V104M0 104h-40l40 -20zM0 72l-40 18")
