// Changes to lines that are already drawn.
import ../rules/geometry { Point }
import ../rules/isobar { Isobar, Level }
import ../rules/shaping { pull, subdivided }
import ../rules/tips { Tip }
import ./aim { nearest_ink }
import ./session
import ./wording { explain_obstacle }

// A line that's being pulled, as it was when it was taken hold of.
pub data Grip { index: Size, line: Isobar, at: Point }

pub fn take_hold(at: Point) -> Grip? {
  index = nearest_ink(session.lines.map(line => subdivided(line.points)), at) else {
    session.tell("There's no line here. Press on one, and drag it.")
    return none
  }

  Grip { index, line: session.lines[index], at }
}

// If the line would cross another, it stays where it last was.
pub fn pull_to(grip: Grip, to: Point) {
  pulled = pull(grip.line, grip.at, to)
  session.revise(work => work.replace_line(grip.index, pulled)) catch crossing {
    return session.tell(explain_obstacle(:meets_line(crossing.level), pulled.level), :bad)
  }

  session.tell_verdict(grip.index)
}

pub fn spacing_tip(index: Size) -> Tip? {
  session.tips[index].first_where(tip => tip.topic == :spacing)
}

// Moves a line at the place that its spacing tip names, as a step of its own.
pub fn respace(index: Size) {
  tip = spacing_tip(index) else return
  session.step(
    work => work = session.chart.survey.respace(work, index, tip.worst())
  ) catch obstacle {
    return session.tell(explain_obstacle(obstacle, session.lines[index].level), :bad)
  }

  session.tell_verdict(index)
}

pub fn relabel(index: Size, level: Level) {
  line = Isobar { ..session.lines[index], level }
  session.step(work => work.replace_line(index, line)) catch crossing {
    session.tell("That line crosses a {crossing.level} line, so it can't become {level}.", :bad)
    return
  }

  session.tell_verdict(index)
}

pub fn erase(index: Size) {
  level = session.lines[index].level
  session.step(work => work.erase_line(index))
  session.tell("Erased a {level} line.")
}
