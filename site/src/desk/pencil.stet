// The pencil. A line is drawn by dragging, by clicking from point to point, or by some of each.
import ../rules/draft { Draft, Progress }
import ../rules/geometry { Point }
import ../rules/isobar { Isobar, Level }
import ../rules/shaping { tidy }
import ./session

// These are in kilometers. A pencil that's moving has to come closer than one that has stopped.
const shortest_move = 24
pub const longest_slip = 60
const edge_reach = 60
const passing_reach = 45
const closing_reach = 110
const resuming_reach = 160

var chosen_level: Level = 1008

// Where the pencil would be, if a line of another pressure weren't in its way.
pub var blocked_at: Point? = none

pub live levels = session.chart.levels()
pub live level: Level = session.work.draft?.level else @chosen_level

// An unfinished line takes the new level too, unless it would then cross one of another pressure.
pub fn choose_level(next: Level) {
  session.step(work => {
    if work.draft is some(draft) { work.sketch(Draft { ..draft, level: next }) }
  }) catch crossing {
    session.tell(
      "The unfinished line crosses a {crossing.level} line, so it can't become {next}.",
      :bad,
    )
    return
  }

  @chosen_level = next
}

// Whether a short drag is only the next click of an unfinished line, made by an unsteady hand.
pub fn is_slip(from: Point, to: Point) -> Bool {
  draft = session.work.draft else return false
  resumed = draft.taken_up_at(from, resuming_reach)
  is_carrying_on = resumed == draft or (resumed is not none and to.is_on_edge())
  not is_carrying_on and to.is_within(longest_slip, from)
}

// A stroke carries on from a loose end if it begins near one, and otherwise starts a new line.
pub fn begin_stroke(at: Point) {
  if session.work.draft?.taken_up_at(at, resuming_reach) is some(resumed) { return sketch(resumed) }
  session.tell_dropped(session.work.draft)
  sketch(Draft(@level, at, edge_reach))
}

// These three return what the line has become, or none if nothing was drawn.
pub fn continue_stroke(to: Point) -> Progress? {
  draft = try session.work.draft
  if to.is_within(shortest_move, draft.tip()) and not to.is_on_edge() { return none }
  advance(draft, to, passing_reach, 0)
}

pub fn end_stroke(at: Point) -> Progress? {
  advance(try session.work.draft, at, closing_reach, edge_reach)
}

pub fn click(at: Point) -> Progress? {
  if session.work.draft is none { sketch(Draft(@level, at, edge_reach)) }
  end_stroke(at)
}

pub fn clear_block() { @blocked_at = none }

// A new chart may not have the level that was last in use.
pub fn choose_middle_level() { @chosen_level = @levels[@levels.size / 2] }

// Draws the longest true isobar that the reports call for, to show how it's done.
pub fn show_example() {
  fitting = session.chart.true_lines.filter(line => session.chart.survey.check([line]) == [:fits])
  line = fitting.max_by(candidate => candidate.points.size) else return
  unfinished = session.work.draft
  session.step(work => work.finish(line)) catch _ {
    panic("the example is only for a chart with no lines")
  }

  @chosen_level = line.level
  session.tell_dropped(unfinished)
  session.tell(
    "All along this {line.level} line, the readings are lower on one side and higher on the other. Now try another."
  )
}

pub fn drop_draft() { session.step(work => work.drop_draft()) }

fn advance(draft: Draft, to: Point, ring_reach: Int, reach: Int) -> Progress? {
  progress = draft.drawn_to(to, ring_reach, reach)
  apply(progress) catch crossing {
    @blocked_at = to
    session.tell(
      "A {draft.level} line can't cross the {crossing.level} line. One place can't have two pressures.",
      :bad,
    )
    return none
  }

  if @blocked_at.take() is not none and progress is not :whole(_) { session.clear_notice() }
  progress
}

fn apply(progress: Progress) {
  match progress {
    :growing(next) | :anchored(next) => session.revise(work => work.sketch(next))
    :whole(line) => finish(line)
  }
}

// This is for a draft that hasn't grown, and so can't have come to cross anything.
fn sketch(draft: Draft) {
  session.revise(work => work.sketch(draft)) catch _ {
    panic("a draft crossed a line without moving")
  }
}

fn finish(rough: Isobar) {
  line = tidy(rough, session.reports.map(report => report.at), session.work.lines)
  session.revise(work => work.finish(line))
  @chosen_level = line.level
  session.tell_verdict(session.lines.size - 1)
}
