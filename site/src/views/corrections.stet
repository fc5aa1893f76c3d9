// What the debrief writes on the chart, in red.
import ../desk/debrief
import ../desk/session
import ../desk/spotlight
import ../rules/isobar { Level }
import ../rules/missing { Missing }
import ../rules/pair { Pair }
import ../rules/report { Report, hectopascals }
import ../rules/survey { Review }
import ./notes { place_notes }
import ./paths { move_to }
import ./room { Ink, Rect }

// `inks` is what's on the chart already.
pub view Corrections(review: Review, inks: [Ink]) {
  live faulty = session.chart.survey.faulty
  live notes = place_notes(review, @faulty, inks)

  if spotlight.subject is :place(point) {
    <circle class="glow" r="190" transform={move_to(point)}/>
  }
  for i, missing in review.missing key i {
    <MissingLine missing={missing} note={@notes.missing[i]}/>
  }
  for i, center in review.unmarked key i {
    <text class="note unmarked" x={@notes.unmarked[i].x} y={@notes.unmarked[i].y + 44}>
      "{center.kind.letter}?"
    </text>
  }
  for i, mark in review.wrong_marks key i {
    <path class="strike" d="M-85 70L85 -70" transform={move_to(mark.at)}/>
  }
  <FaultyNote faulty={@faulty} note={@notes.faulty}/>
}

// The note names its station, since another may be just as near.
view FaultyNote(faulty: Report, note: Rect) {
  live east = note.x - faulty.at.x

  <g class="faulty" transform={move_to(faulty.at)}>
    <path class="strike" d="M-30 -30L30 30M30 -30L-30 30"/>
    <text class="note" y={note.y - faulty.at.y - 10}>
      <tspan x={@east}>"Faulty: {faulty.name} "</tspan>
      <tspan x={@east} dy="58">
        "is really {hectopascals(session.chart.field.reading(faulty.at))}"
      </tspan>
    </text>
  </g>
}

// A dash lies across each gap, in the direction that the line would take through it.
fn dash_place(gap: Pair, level: Level) -> Text {
  (from, to) = (gap.lower.at, gap.higher.at)
  bearing = F64(to.y - from.y).atan2(F64(to.x - from.x)).to_degrees()
  "{move_to(gap.place_of(level))} rotate({bearing.round()})"
}

view MissingLine(missing: Missing, note: Rect) {
  live is_lit = spotlight.subject == :missing(missing)

  // The dots give way to the true lines, unless they're being pointed out.
  live opacity = if @is_lit { 1.0 } else { 1.0 - 0.008 * F64(debrief.truth_percent) }

  <g class="missing" class.lit={@is_lit} data-level={missing.level}>
    for i, gap in missing.gaps key i {
      <g transform={dash_place(gap, missing.level)} opacity={@opacity}>
        <path class="halo" d="M0 -60V60"/>
        <path class="dash" d="M0 -60V60"/>
      </g>
    }
    <text class="note" x={note.x} y={note.y + 19}>"{missing.level}?"</text>
  </g>
}
