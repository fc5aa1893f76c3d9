// Handing the chart in, and what's found when it is.
import widgets/dialog
import ../rules/survey { Review }
import ./hand
import ./session
import ./spotlight

pub var is_open = false

pub live review: Review? = if @is_open {
  session.chart.survey.review(session.lines, session.work.marks)
} else {
  none
}

// The debrief gives the answers away, so it asks first if a job plainly hasn't been done.
pub action hand_in() {
  skip if running

  hand.put_down()
  undone = jobs_undone()
  if not undone.is_empty() {
    detail = "{undone.join(" ")} The debrief shows the answers."
    if not await dialog.confirm(
      "Hand it in unfinished?",
      detail: detail,
      accept: "Hand it in",
      decline: "Keep working",
    ) {
      return
    }
  }

  @is_open = true
}

pub fn close() {
  @is_open = false
  spotlight.turn_off()
}

fn jobs_undone() -> List<Text> {
  var undone = List<Text>()
  if session.work.draft is not none { undone.push("One line has a loose end, and won't count.") }
  if session.lines.is_empty() { undone.push("There are no isobars.") }
  if session.work.marks.is_empty() { undone.push("No high or low is marked.") }
  if session.work.suspect is none { undone.push("No station is circled.") }
  undone
}
