import ../rules/geometry { X }
import ../rules/samples { at }

fn blowing(name: Str, x: X, toward: Int) -> Report {
  Report { name, at: at(x, 1000), tenths: 10100, wind: Wind { toward, knots: 10 } }
}

expect usual_offset(Wind { toward: 0 }) == Offset { x: 120, y: 0 }
expect usual_offset(Wind { toward: 90 }) == Offset { x: 0, y: 78 }

test "words keep off each other, and off the edge" {
  reports = [
    blowing("A", 1000, 0), blowing("B", 1400, 180), blowing("C", 2500, 0), blowing("D", 3850, 0),
  ]
  expect letter(reports).values().map(offset => offset.x) == [-120, -120, 120, -120]
}
