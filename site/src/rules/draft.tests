import ../testing/samples { at }
import ./geometry { turn }

fn draw(points: [Point]) -> Progress {
  var progress = Progress.growing(Draft(1000, points[0], 50))
  for point in points[1..] {
    progress = match progress {
      :growing(draft) | :anchored(draft) => draft.drawn_to(point, 50, 50)
      :whole(_) => panic("the line ended early")
    }
  }

  progress
}

fn whole(points: [Point]) -> Progress { :whole(Isobar { level: 1000, points }) }

test "a line that begins and ends near the edge is taken to it" {
  expect draw([at(40, 500), at(900, 600), at(1000, 2760)])
    == whole([at(0, 500), at(900, 600), at(1000, 2800)])
  expect draw([at(0, 500), at(4000, 700)]) == whole([at(0, 500), at(2000, 600), at(4000, 700)])
}

test "a line that stops short is still a draft" {
  expect draw([at(0, 500), at(900, 600), at(1000, 2749)]) is :growing(_)
}

test "a line that begins inside goes on from its beginning, once it has reached the edge" {
  expect draw([at(900, 600), at(0, 500)]) is :anchored(_)
  expect draw([at(900, 600), at(0, 500), at(1000, 0)])
    == whole([at(0, 500), at(900, 600), at(1000, 0)])
}

test "a pencil that runs along the edge hasn't begun" {
  expect draw([at(0, 500), at(0, 1500), at(10, 30), at(40, 0)])
    == :growing(Draft { level: 1000, points: [at(40, 0)] })
}

test "a ring closes near its beginning, and loses its lead-in" {
  square = [at(500, 500), at(900, 500), at(900, 900), at(500, 900)]
  expect draw(square + [at(520, 530)]) == whole(square + [at(500, 500)])
  longer = [at(500, 500), at(700, 500), at(900, 500), at(900, 900), at(500, 900)]
  expect draw([at(400, 400)] + longer + [at(500, 520)]) == whole(longer + [at(500, 500)])
}

test "a figure of eight closes, though its loops are the same size" {
  eight = [at(1000, 1000), at(2000, 1600), at(2000, 1000), at(1000, 1600), at(1000, 1000)]
  expect draw(eight) == whole(eight)
}

fn on_grid(index: Int) -> Point { at(500 + 500 * (index % 3), 500 + 500 * (index / 3)) }

test "any four corners make a ring, in any order, unless they enclose nothing" {
  corners = [on_grid(each(0..9)), on_grid(each(0..9)), on_grid(each(0..9)), on_grid(each(0..9))]
  if corners[1..].has(corners[0]) or corners[1] == corners[2] or corners[2] == corners[3] { return }

  // A path that comes back through its second corner has only gone out and back.
  is_flat =
    corners[1] == corners[3] or corners.all(corner => turn(corners[0], corners[1], corner) == 0)
  expect (draw(corners + [corners[0]]) is :whole(_)) == not is_flat
}

test "going out and straight back isn't a ring" {
  expect draw([at(500, 500), at(900, 500), at(700, 505), at(505, 505)]) is :growing(_)
}

test "a ring has to be about 95 km across" {
  side = each(94, 95)
  square = [at(500, 500), at(500 + side, 500), at(500 + side, 500 + side), at(500, 500 + side)]
  expect (draw(square + [at(500, 500)]) is :whole(_)) == (side == 95)
}

test "a draft is taken up at a loose end, and nowhere else" {
  loose = Draft { level: 1000, points: [at(500, 500), at(900, 500)] }
  expect loose.taken_up_at(at(880, 500), 50) == loose
  expect loose.taken_up_at(at(520, 500), 50)?.tip() == at(500, 500)
  expect loose.taken_up_at(at(700, 500), 50) is none
  expect Draft { level: 1000, points: [at(0, 500), at(900, 500)] }.taken_up_at(at(0, 500), 50)
    is none
}

test "however the pencil wanders, only a draft's first point is ever on the edge" (
  points: List<Point>,
) {
  var draft = Draft(1000, at(700, 700), 50)
  for point in points {
    draft = match draft.drawn_to(point, 50, 50) {
      :growing(next) | :anchored(next) => next
      :whole(_) => Draft(1000, point, 50)
    }

    expect draft.points[1..].all(later => not later.is_on_edge())
  }
}
