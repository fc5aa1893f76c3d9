// The chart that's on the desk, and the student's work on it, with its undo history.
import storage
import extra/undo { History }
import ../rules/analysis { Analysis }
import ../rules/draft { Draft }
import ../rules/isobar { Level }
import ../weather/chart { Chart }
import ../weather/code { Code }
import ./address
import ./wording { explain }

pub type Tone = plain | good | bad
pub data Notice { text: Text, tone: Tone }

pub var chart = Chart(address.code)
pub var work = Analysis()

// What came of the latest thing that was done.
pub var notice: Notice? = none

// The level of an unfinished line that the latest step dropped, while one Undo brings it back. It's
// kept apart from the notice, so that nothing else that the step says can take its place.
pub var dropped: Level? = none

// It goes up with each step that's begun or abandoned, each Undo or Redo, and work that's loaded.
pub var change_count = 0

var history = History<Analysis>.new(200)

// The work as it was when the step in progress began. A whole stroke is one step.
var before: Analysis? = none

// The work on each chart is kept under the chart's code.
live folder = storage.records<Analysis>("work", on.outside_change: load())

pub live started = @folder.all.keys().sorted().filter_map(name => Code.parse(name))
pub live reports = @chart.survey.plotted()
pub live lines = @work.lines.all
pub live verdicts = @chart.survey.check(@lines)
pub live tips = @chart.survey.tips(@lines, @verdicts)
pub live is_in_step = @before is not none
pub live can_undo = @history.can_undo()
pub live can_redo = @history.can_redo()

task load_at_first {
  run while not @folder.is_loading

  load()
}

pub fn open(code: Code) {
  end_step()
  @chart = Chart(code)
  @work = Analysis()
  @history.clear()
  note_change()
  load()
}

// If another tab has changed the work, the history is dropped, so that Undo can't erase that.
fn load() {
  saved = @folder.all.get(@chart.code.name()) else Analysis()
  if saved == (@before else @work) { return }
  @work = saved
  @before = none
  @dropped = none
  @change_count += 1
  @history.clear()
}

fn save() {
  name = @chart.code.name()
  if @work == Analysis() { @folder.remove(name) } else { @folder.set(name, @work) }
}

pub fn tell(text: Str, tone: Tone = :plain) { @notice = Notice { text, tone } }

pub fn tell_verdict(index: Size) {
  (level, verdict) = (@lines[index].level, @verdicts[index])
  tell("{level} hPa. {explain(verdict, level)}", if verdict.is_fault() { :bad } else { :good })
}

// This is for a step that puts something else in an unfinished line's place.
pub fn tell_dropped(draft: Draft?) {
  if draft is some(line) and line.points.size > 1 { @dropped = line.level }
}

pub fn clear_notice() { @notice = none }

// What was said of the last change doesn't apply to this one.
fn note_change() {
  @change_count += 1
  clear_notice()
  @dropped = none
}

pub fn begin_step() {
  end_step()
  note_change()
  @before = @work
}

pub fn revise<E>(change: fn(edit Analysis) fails E) fails E { change(edit @work) }

pub fn end_step() {
  earlier = @before.take() else return
  if earlier == @work {
    @dropped = none
    return
  }

  @history.record(earlier)
  save()
}

pub fn abandon_step() {
  @work = @before.take() else return
  note_change()
}

// Makes a change as a step of its own.
pub fn step<E>(change: fn(edit Analysis) fails E) fails E {
  begin_step()
  revise(change) catch problem {
    abandon_step()
    fail problem
  }

  end_step()
}

pub fn start_over() {
  step(work => work = Analysis())
  tell("The chart is clean again. Undo brings your work back.")
}

pub fn take_back() {
  end_step()
  if @history.undo(edit @work) { save() }
  note_change()
}

pub fn put_back() {
  end_step()
  if @history.redo(edit @work) { save() }
  note_change()
}
