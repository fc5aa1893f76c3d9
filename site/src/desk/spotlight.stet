// What's picked out on the chart while someone points at its row in a list.
import ../rules/geometry { Point }
import ../rules/isobar { Isobar }
import ../rules/missing { Missing }

pub type Subject = line(Isobar) | missing(Missing) | place(Point)

// This holds the thing itself and not its place in a list, so it can't come to mean another.
pub var subject: Subject? = none

pub fn shine_on(next: Subject) { @subject = next }

pub fn turn_off() { @subject = none }
