// The isobars on a chart. Only the functions here can change them, and each has to keep the claim.
import ./geometry { paths_meet }
import ./isobar { Isobar, Level }

pub type Lines { pub readonly all: List<Isobar> }
  // Lines of different pressure never cross, or even touch.
  claim every a in @all {
    every b in @all { a.level == b.level or not paths_meet(a.points, b.points) }
  }
  // Each line closes or reaches the chart's edge.
  claim every line in @all {
    (first, last) = (line.points[0], line.points[line.points.size - 1])
    first == last or (first.distance_to_edge() == 0 and last.distance_to_edge() == 0)
  }

// A change was refused, because it would have met a line of this level.
pub data Crossing { level: Level }

pub fn Lines.new() -> Lines { Lines { all: [] } }

pub fn Lines.add(edit self, line: Isobar) {
  claim fails == (old @all).any(other => line.clashes_with(other))
  claim @all == if succeeds { old @all + [line] } else { old @all }

  for other in @all {
    if line.clashes_with(other) { fail Crossing { level: other.level } }
  }

  @all.push(line)
}

// Puts `line` in the place of another, as when that's relabeled or reshaped.
pub fn Lines.replace(edit self, index: Size, line: Isobar) {
  require index < @all.size
  claim fails == any i, other in old @all { i != index and line.clashes_with(other) }
  claim @all == if succeeds { (old @all).with_item_at(index, line) } else { old @all }

  for i, other in @all {
    if i != index and line.clashes_with(other) { fail Crossing { level: other.level } }
  }

  @all[index] = line
}

pub fn Lines.remove(edit self, index: Size) {
  require index < @all.size
  claim @all == (old @all)[..index] + (old @all)[index + 1..]

  _ = @all.remove(index)
}

pub fn Lines.of(lines: [Isobar]) -> Lines {
  claim if succeeds {
    result.all == lines
  } else {
    any a in lines { lines.any(b => a.clashes_with(b)) }
  }

  var kept = Lines()
  for line in lines { kept.add(line) }

  kept
}
