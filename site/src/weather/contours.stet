// Traces the contours of any surface over the chart, by marching squares.
import ../rules/geometry { Point, height, width }

const cell_size = 40

// The grid has an extra row or column on each side, which lies on the chart's edge and is lower
// than any contour. That makes every contour close, by running along the edge where it has to.
const columns = width / cell_size + 3
const rows = height / cell_size + 3
const abyss = -1.0e9

pub type Surface { heights: List<F64>, pub readonly lowest: F64, pub readonly highest: F64 }

pub fn Surface.sample(height_at: fn(Point) -> F64) -> Surface {
  var heights = List.filled(columns * rows, abyss), lowest = F64.infinity(), highest = abyss
  for row in 1..rows - 1 {
    for node in row * columns + 1..(row + 1) * columns - 1 {
      heights[node] = height_at(place_of(node))
      lowest = min(lowest, heights[node])
      highest = max(highest, heights[node])
    }
  }

  Surface { heights, lowest, highest }
}

fn place_of(node: Int) -> Point {
  Point {
    x: ((node % columns - 1) * cell_size).clamp(0, width),
    y: ((node / columns - 1) * cell_size).clamp(0, height),
  }
}

// A side of a cell that the contour passes through, from the node below it to the one above.
data Gate { low: Int, high: Int }

// The closed outlines of all the ground that's above `level`. Each ends at its first point.
pub fn Surface.outlines(self, level: F64) -> List<List<Point>> {
  var next = @gates(level), outlines = List<List<Point>>()
  for start in next.keys() {
    var outline = List<Point>(), gate = start
    while next.swap_remove(gate) is some(following) {
      point = @crossing(gate, level)
      if outline.last() != point { outline.push(point) }
      gate = following
    }

    if outline.size >= 3 {
      if outline.last() != outline[0] { outline.push(outline[0]) }
      outlines.push(outline)
    }
  }

  outlines
}

// For each gate, the one by which the contour leaves the same cell.
fn Surface.gates(self, level: F64) -> Map<Gate, Gate> {
  var next = Map<Gate, Gate>()
  for row in 0..rows - 1 {
    for node in row * columns..(row + 1) * columns - 1 {
      corners = [node, node + 1, node + 1 + columns, node + columns]
      for i in 0..4 {
        (low, high) = (corners[i], corners[(i + 1) % 4])
        if @heights[low] > level or @heights[high] <= level { continue }

        // It leaves where the run of high corners ends, going clockwise.
        var last = (i + 1) % 4
        while @heights[corners[(last + 1) % 4]] > level { last = (last + 1) % 4 }
        next[Gate { low, high }] = Gate { low: corners[(last + 1) % 4], high: corners[last] }
      }
    }
  }

  next
}

fn Surface.crossing(self, gate: Gate, level: F64) -> Point {
  share = (level - @heights[gate.low]) / (@heights[gate.high] - @heights[gate.low])
  place_of(gate.low).toward(place_of(gate.high), share)
}

// The contours themselves, which are the outlines without the parts that run along the edge.
pub fn Surface.contours(self, level: F64) -> List<List<Point>> {
  @outlines(level).flat_map(outline => cut_at_edge(outline))
}

fn cut_at_edge(outline: [Point]) -> List<List<Point>> {
  start = outline.find_where(point => point.is_on_edge()) else return [outline]
  var pieces = List<List<Point>>(), piece = List<Point>()
  for point in outline[start..] + outline[1..start + 1] {
    piece.push(point)
    if point.is_on_edge() {
      if piece.size >= 3 { pieces.push(piece) }
      piece = [point]
    }
  }

  pieces
}
