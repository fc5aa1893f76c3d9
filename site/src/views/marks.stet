// The letters for highs and lows, and the circle round a suspect station.
import ../rules/centers { Mark }
import ../rules/report { Report }
import ./paths { move_to }

// A loop that overshoots its beginning, as one that's drawn by hand does. desk/eraser.stet has its
// size too.
const pencil_loop =
  "M40 -150C-110 -175 -215 -80 -205 15S-90 165 25 158S215 90 208 -15S90 -170 -50 -128"

pub view MarkView(mark: Mark, ...g) {
  <g class="mark {mark.kind.name}" transform={move_to(mark.at)} ...>
    <text y="62">{mark.kind.letter}</text>
  </g>
}

pub view SuspectCircle(report: Report) {
  <path class="suspect" d={pencil_loop} pathLength="1" transform={move_to(report.at)}/>
}
