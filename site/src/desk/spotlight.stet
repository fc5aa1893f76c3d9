// What's picked out on the chart while someone points at its row in a list.
import ../rules/geometry { Point }
import ../rules/isobar { Isobar }
import ../rules/missing { Missing }
import ../rules/tips { Tip, Topic }
import ./session

pub type Subject = line(Isobar) | missing(Missing) | place(Point)

// This holds the thing itself and not its place in a list, so it can't come to mean another.
pub var subject: Subject? = none

pub fn shine_on(next: Subject) { @subject = next }

pub fn turn_off() { @subject = none }

// A tip changes along with its line, even while it has the focus. So it's known by where it's
// listed, and its marks are always those of the words that are there now.
pub data Slot { line: Size, topic: Topic }

var pointed: Slot? = none
var focused: Slot? = none

pub live tip = tip_in(@pointed, session.tips) else tip_in(@focused, session.tips)

fn tip_in(slot: Slot?, tips: [List<Tip>]) -> Tip? {
  wanted = try slot
  (try tips.get(wanted.line)).first_where(listed => listed.topic == wanted.topic)
}

pub fn point_at(slot: Slot?) { @pointed = slot }

// A tip that gets the focus takes over from one that the pointer is resting on.
pub fn focus_on(slot: Slot) {
  if @pointed != slot { @pointed = none }
  @focused = slot
}

pub fn lose_focus() { @focused = none }

// A tip that's removed isn't told that it has lost the pointer or the focus.
pub fn forget_tips() {
  @pointed = none
  @focused = none
}

task forget_removed_tip {
  restart on session.tips

  if tip_in(@pointed, session.tips) is none { @pointed = none }
  if tip_in(@focused, session.tips) is none { @focused = none }
}
