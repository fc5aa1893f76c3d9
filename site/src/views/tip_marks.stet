// Marks a tip's place on the chart, and shows which way the line should move or turn there.
import ../rules/tips { Place }
import ./paths { move_to }

// These point up, which is along the way to move, or along the course that the line should take.
const arrow = "M0 0V-140M-30 -104L0 -144L30 -104"
const wanted_course = "M0 -160V160"

const turning_radius = 120

// An arrow that curves through this many degrees clockwise, and ends just short of straight up.
fn curved_arrow(degrees: Int) -> Text {
  side = if degrees > 0 { 1 } else { -1 }
  (radius, start) = (turning_radius, F64(-degrees).to_radians())
  (x, y) = ((F64(radius) * start.sin()).round(), (-F64(radius) * start.cos()).round())
  "M{x} {y}A{radius} {radius} 0 0 {max(side, 0)} {-12 * side} {-radius}"
    + "m{-34 * side} -19l{34 * side} 19l{-26 * side} 29"
}

// The bearing that's drawn as up.
fn bearing_of(place: Place) -> F64 {
  (from, to) = (place.first().at, place.second().at)
  match place.remedy {
    :move(_) => F64(to.x - from.x).atan2(F64(from.y - to.y)).to_degrees()
    :turn(course, degrees) => F64(course + degrees)
  }
}

pub view TipMark(place: Place) {
  <g class="tip-mark" transform="{move_to(place.at)} rotate({bearing_of(place).round()})">
    <circle class="glow" r="85"/>
    match place.remedy {
      :move(_) => <Arrow drawing={arrow}/>
      :turn(_, degrees) => {
        <path class="course" d={wanted_course}/>
        <Arrow drawing={curved_arrow(degrees)}/>
        <g transform="rotate(180)"><Arrow drawing={curved_arrow(degrees)}/></g>
      }
    }
    <circle class="crossing" r="17"/>
  </g>
}

view Arrow(drawing: Str) {
  <path class="casing" d={drawing}/>
  <path class="arrow" d={drawing}/>
}

expect curved_arrow(90).starts_with("M-120 ") and curved_arrow(90).contains(" 0 0 1 -12 -120m")
expect curved_arrow(-60).starts_with("M104 -60A120 120 0 0 0 12 -120m")
