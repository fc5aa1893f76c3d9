// Finds room on the chart for something that's to be written there.
import ../rules/geometry { Point, height, width }

// An upright rectangle, by its middle. It may be partly off the chart.
pub data Rect { x: Int, y: Int, half_width: Int, half_height: Int }

pub fn Rect.round(middle: Point, half_width: Int, half_height: Int) -> Rect {
  Rect { x: middle.x, y: middle.y, half_width, half_height }
}

pub fn Rect.moved(self, east: Int, south: Int) -> Rect {
  Rect { ..self, x: @x + east, y: @y + south }
}

pub fn Rect.overlaps(self, other: Rect) -> Bool {
  (@x - other.x).abs() < @half_width + other.half_width
    and (@y - other.y).abs() < @half_height + other.half_height
}

pub fn Rect.is_on_chart(self) -> Bool {
  @half_width <= @x <= width - @half_width and @half_height <= @y <= height - @half_height
}

// What's on the chart, and how bad it is to write over it. A letter is a mark, a + or a red note.
pub table Inked | harm: Int {
  arrow         | 1
  site          | 2
  letter        | 3
  name          | 4
  reading       | 5
}

pub data Ink { kind: Inked, rect: Rect }

// The harm of the worst thing that it overlaps, or 0 if it's clear.
pub fn Rect.harm(self, inks: [Ink]) -> Int {
  claim every ink in inks {
    if @overlaps(ink.rect) { ink.kind.harm <= result }
  }

  claim result == 0 or any ink in inks { @overlaps(ink.rect) and ink.kind.harm == result }

  var worst = 0
  for ink in inks {
    if @overlaps(ink.rect) { worst = max(worst, ink.kind.harm) }
  }

  worst
}

spec fn Rect.covers(self, inks: [Ink], kinds: [Inked]) -> Bool {
  any ink in inks { kinds.has(ink.kind) and @overlaps(ink.rect) }
}

// The first near place that's clear, or else the first of all that does least harm. It isn't worth
// going far just to miss an arrow.
pub fn find_room(near: [Rect], far: [Rect], inks: [Ink]) -> Rect {
  claim (near + far).has(result)

  // It covers a station's words only if every place would, and a reading only if every place would.
  claim if result.covers(inks, [:reading, :name]) {
    every rect in near + far { rect.covers(inks, [:reading, :name]) }
  }

  claim if result.covers(inks, [:reading]) {
    every rect in near + far { rect.covers(inks, [:reading]) }
  }

  near.first_where(rect => rect.harm(inks) == 0)
    else (near + far).min_by(rect => max(rect.harm(inks), Inked.arrow.harm))
    else panic("there's no place to choose from")
}
