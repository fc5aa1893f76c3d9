// Handing the chart in, and what's found when it is.
import widgets/dialog
import ../rules/survey { Review }
import ./hand
import ./session
import ./spotlight
import ./viewport

// The findings have the chart to themselves for a moment, and then the true field fades in.
const pause = 2s
const fade_ms = 2500.0

pub var is_open = false
pub var truth_percent = 0

pub live review: Review? = if @is_open {
  session.chart.survey.review(session.lines, session.work.marks)
} else {
  none
}

// The debrief gives the answers away, so it asks first if a job plainly hasn't been done.
pub action hand_in() {
  skip if running

  hand.prepare_for_command()
  undone = jobs_undone()
  if not undone.is_empty() {
    detail = "{undone.join(" ")} The debrief shows the answers."
    if not await dialog.confirm(
      "Hand it in unfinished?",
      detail: detail,
      accept: "Hand it in",
      decline: "Keep working",
    ) {
      return
    }
  }

  @is_open = true
  spotlight.forget_tips()
  viewport.show_all()
  Window.scroll_into_view("chart")
  fade_in()
}

action fade_in() {
  restart if running

  @truth_percent = 0
  await sleep(pause)
  start = await Window.next_frame()
  while @truth_percent < 100 {
    now = await Window.next_frame()
    @truth_percent = ((now - start) / fade_ms * 100.0).to_int_clamped(0, 100)
  }
}

pub fn show_truth(percent: Int) {
  fade_in.stop()
  @truth_percent = percent
}

pub fn close() {
  @is_open = false
  show_truth(0)
  spotlight.turn_off()
  spotlight.forget_tips()
}

fn jobs_undone() -> List<Text> {
  var undone = List<Text>()
  if session.work.draft is not none { undone.push("One line has a loose end, and won't count.") }
  if session.lines.is_empty() { undone.push("There are no isobars.") }
  if session.work.marks.is_empty() { undone.push("No high or low is marked.") }
  if session.work.suspect is none { undone.push("No station is circled.") }
  undone
}
