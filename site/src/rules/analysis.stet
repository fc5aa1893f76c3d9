// All that the student has put on a chart.
import json { Json }
import ./centers { Mark }
import ./draft { Draft }
import ./geometry { paths_meet }
import ./isobar { Isobar }
import ./lines { Crossing, Lines }

// `suspect` is the name of the station that's circled.
pub type Analysis {
  pub readonly lines: Lines = Lines(),
  pub readonly draft: Draft? = none,
  pub marks: List<Mark> = [],
  pub suspect: Text? = none,
}
  // Not even an unfinished line crosses one of another pressure.
  claim if @draft is some(draft) {
    every line in @lines.all {
      line.level == draft.level or not paths_meet(draft.points, line.points)
    }
  }

pub fn Analysis.new() -> Analysis { Analysis {} }

pub fn Analysis.sketch(edit self, draft: Draft) {
  claim fails == any line in @lines.all {
    line.level != draft.level and paths_meet(draft.points, line.points)
  }

  claim if fails { identical(self, old self) } else { @draft == draft }

  for line in @lines.all {
    if line.level != draft.level and paths_meet(draft.points, line.points) {
      fail Crossing { level: line.level }
    }
  }

  @draft = draft
}

pub fn Analysis.drop_draft(edit self) { @draft = none }

// Adds a line, in the place of the draft that it grew from.
pub fn Analysis.finish(edit self, line: Isobar) {
  claim fails == (old @lines.all).any(other => line.clashes_with(other))
  claim if succeeds { @lines.all == old @lines.all + [line] and @draft is none }
  claim if fails { @lines.all == old @lines.all and @draft == old @draft }

  @lines.add(line)
  @draft = none
}

pub fn Analysis.replace_line(edit self, index: Size, line: Isobar) {
  require index < @lines.all.size
  claim fails
    == ((old @draft) is some(draft)
        and draft.level != line.level
        and paths_meet(draft.points, line.points)
      or any i, other in old @lines.all { i != index and line.clashes_with(other) })
  claim @lines.all
    == if succeeds { (old @lines.all).with_item_at(index, line) } else { old @lines.all }
  claim @draft == old @draft and @marks == old @marks and @suspect == old @suspect

  if @draft is some(draft) and draft.level != line.level and paths_meet(draft.points, line.points) {
    fail Crossing { level: draft.level }
  }

  @lines.replace(index, line)
}

pub fn Analysis.erase_line(edit self, index: Size) {
  require index < @lines.all.size
  claim @lines.all == (old @lines.all)[..index] + (old @lines.all)[index + 1..]

  @lines.remove(index)
}

// What's saved. Loading it draws each line again, so saved work that breaks a rule isn't loaded.
pub data Saved { lines: List<Isobar>, draft: Draft?, marks: List<Mark>, suspect: Text? }

pub Analysis is Json

pub Analysis is StandIn {
  fn stand_in(self) -> Saved {
    Saved { lines: @lines.all, draft: @draft, marks: @marks, suspect: @suspect }
  }

  fn from_stand_in(take saved: Saved) -> Analysis? {
    claim if result is some(analysis) { analysis.stand_in() == saved }

    lines = Lines.of(saved.lines) catch _ { return none }
    var analysis = Analysis { lines, marks: saved.marks, suspect: saved.suspect }
    if saved.draft is some(draft) {
      analysis.sketch(draft) catch _ { return none }
    }

    analysis
  }
}

// Work that was saved is never refused when it's loaded.
pub proof fn saved_work_comes_back(analysis: Analysis) {
  claim Analysis.from_stand_in(analysis.stand_in()) == analysis
}
