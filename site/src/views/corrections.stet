// What the debrief writes on the chart, in red.
import ../desk/debrief
import ../desk/session
import ../desk/spotlight
import ../rules/isobar { Level }
import ../rules/missing { Gap, Missing }
import ../rules/report { Report, hectopascals }
import ../rules/survey { Review }
import ./lettering { usual_offset }
import ./paths { move_to }

pub view Corrections(review: Review) {
  live faulty = session.chart.survey.faulty

  if spotlight.subject is :place(point) {
    <circle class="glow" r="190" transform={move_to(point)}/>
  }
  for i, missing in review.missing key i { <MissingLine missing={missing}/> }
  for i, center in review.unmarked key i {
    <text class="note unmarked" transform={opposite_words(center.report)} y="46">
      "{center.kind.letter}?"
    </text>
  }
  for i, mark in review.stray_marks key i {
    <path class="strike" d="M-85 70L85 -70" transform={move_to(mark.at)}/>
  }
  <g class="faulty" transform={move_to(@faulty.at)}>
    <path class="strike" d="M-26 -26L26 26M26 -26L-26 26"/>
    <text class="note" y="226">
      "Faulty: really {hectopascals(session.chart.field.reading(@faulty.at))}"
    </text>
  </g>
}

// The place across a station from where its reading usually is, so that a letter won't hide it.
fn opposite_words(report: Report) -> Text {
  offset = usual_offset(report.wind)
  "{move_to(report.at)} translate({-offset.x} {-offset.y * 4 / 3})"
}

// A dash lies across each gap, in the direction that the line would take through it.
fn dash_place(gap: Gap, level: Level) -> Text {
  (from, to) = (gap.lower.at, gap.higher.at)
  bearing = F64(to.y - from.y).atan2(F64(to.x - from.x)).to_degrees()
  "{move_to(gap.place_of(level))} rotate({bearing.round()})"
}

view MissingLine(missing: Missing) {
  live is_lit = spotlight.subject == :missing(missing)

  // The dots give way to the true lines, unless they're being pointed out.
  live opacity = if @is_lit { 1.0 } else { 1.0 - 0.008 * F64(debrief.truth_percent) }

  <g class="missing" class.lit={@is_lit} data-level={missing.level}>
    for i, gap in missing.gaps key i {
      <g transform={dash_place(gap, missing.level)} opacity={@opacity}>
        <path class="halo" d="M0 -60V60"/>
        <path class="dash" d="M0 -60V60"/>
      </g>
    }
    <text class="note" transform={move_to(missing.clearest_gap().place_of(missing.level))} y="16">
      "{missing.level}?"
    </text>
  </g>
}
