// Finds what a press is aimed at, for Nudge and for the eraser.
import ../rules/geometry { Point }

// How near to something's ink a press has to be, in kilometers.
const reach = 110

// Each ink is the dots that one thing is drawn through. This is the index of the nearest that's
// within reach, and of the first if they tie.
pub fn nearest_ink(inks: [List<Point>], press: Point) -> Size? {
  squared_distances = inks.map(ink => {
    ink.map(dot => dot.squared_distance(press)).min() else panic("something has no ink")
  })

  least = try squared_distances.min()
  if least <= reach * reach { squared_distances.find(least) } else { none }
}
