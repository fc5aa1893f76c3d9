// The chart, in its layers from the paper up.
import extra/zoomable/buttons { Buttons }
import ../desk/debrief
import ../desk/double_click
import ../desk/hand
import ../desk/keys
import ../desk/marking
import ../desk/pencil
import ../desk/session
import ../desk/spotlight
import ../desk/viewport
import ../desk/wording { cited_in }
import ../rules/geometry { Point }
import ./corrections { Corrections }
import ./isobar_view { DraftView, IsobarView }
import ./lettering { inks_of, letter, offset_of, room_for_mark, room_for_plus }
import ./marks { MarkView, SuspectCircle }
import ./paper { Paper }
import ./paths { move_to }
import ./station { Station }
import ./tip_marks { TipMark }
import ./true_field { TrueCenters, TrueField }

pub view ChartView() {
  live places = session.reports.map(report => report.at)
  live marks = session.work.marks

  // Words only make way for the true centers in the debrief, or they'd give those away.
  live pluses: List<Point> = if debrief.is_open {
    session.chart.true_centers.map(center => center.at)
  } else {
    []
  }

  live signs = @marks.map(room_for_mark) + @pluses.map(room_for_plus)
  live offsets = letter(session.reports, @signs)
  live objectors = session.verdicts.flat_map(verdict => cited_in(verdict))

  <div class="frame">
    <svg
      id="chart"
      viewBox={viewport.view_box}
      data-tool={if debrief.is_open { "none" } else { hand.tool.name }}
      role="application"
      aria-label="Weather chart"
      tabindex="0"
      on.keydown={keys.press_on_chart(event)}
      on.blur={
        keys.hide_cursor()
        double_click.forget()
      }
      on.pointerdown={
        keys.hide_cursor()
        hand.press(event)
      }
      on.pointermove={hand.move(event)}
      on.pointerup={hand.lift(event)}
      on.pointercancel={hand.cancel(event)}
      on.wheel={viewport.turn_wheel(event)}
    >
      <Paper code={session.chart.code}>
        if debrief.is_open {
          <TrueField chart={session.chart} percent={debrief.truth_percent}/>
        }
      </Paper>
      for i, line in session.lines key i {
        <IsobarView
          line={line}
          stations={@places}
          is_faulted={session.verdicts[i].is_fault()}
          is_lit={spotlight.subject == :line(line)}
        />
      }
      for i, mark in @marks key i { <MarkView mark={mark}/> }
      if marking.suspect is some(report) { <SuspectCircle key={report.name} report={report}/> }
      if debrief.review is some(review) {
        <Corrections review={review} inks={inks_of(session.reports, @offsets, @signs)}/>
      }
      if spotlight.tip is some(tip) {
        for i, place in tip.places key i { <TipMark place={place}/> }
      }
      // The stations go over all of that, so a reading stays legible where there's no clear place.
      for report in session.reports key report.name {
        <Station
          report={report}
          offset={offset_of(report, @offsets)}
          is_objecting={@objectors.has(report)}
          class.below={not debrief.is_open and report.tenths < pencil.level * 10}
          class.above={not debrief.is_open and report.tenths >= pencil.level * 10}
        />
      }
      if debrief.is_open {
        <TrueCenters places={@pluses} percent={debrief.truth_percent}/>
      }
      if not debrief.is_open and session.work.draft is some(draft) {
        <DraftView draft={draft} blocked_at={pencil.blocked_at}/>
      }
      if keys.cursor is some(at) {
        <path class="cursor" d="M-70 0H-16M16 0H70M0 -70V-16M0 16V70" transform={move_to(at)}/>
      }
    </svg>
  </div>
}

pub view ZoomButtons() {
  <div class="zoom">
    <Buttons
      can_zoom_in={viewport.can_zoom_in}
      can_zoom_out={viewport.is_zoomed}
      on.zoom={viewport.zoom_by(value)}
    />
  </div>
}
