// Two stations, with the lower reading first.
import ./geometry { Point }
import ./isobar { Level }
import ./report { Report }

pub data Pair { lower: Report, higher: Report } where lower.tenths <= higher.tenths

// Two that read the same stay in the order that they're given, and a verdict names them so.
pub fn Pair.of(a: Report, b: Report) -> Pair {
  if a.tenths <= b.tenths { Pair { lower: a, higher: b } } else { Pair { lower: b, higher: a } }
}

// Where the level falls, if the pressure changes steadily from one station to the other.
pub fn Pair.place_of(self, level: Level) -> Point {
  @lower.at.toward(
    @higher.at,
    F64(level * 10 - @lower.tenths) / F64(@higher.tenths - @lower.tenths),
  )
}
