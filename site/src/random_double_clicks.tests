// Random double clicks all over the chart, against a student who never makes one.
import random
import test_tabs { BrowserTab, css, open_tab }
import ./rules/geometry { Point }
import ./testing/samples { at }
import ./testing/screen { Sight, advice, carry_on, seen, unfinished }
import ./testing/student { choose_level, circle, draw_ring, stroke }

with test_tabs

// Where the pointer goes between being pressed and let go.
type Press = List<Point>

fn near(point: Point, distance: Int, edit rng: random.Rng) -> Point {
  angle = F64(rng.below(360)).to_radians()
  Point.nearest(
    F64(point.x) + F64(distance) * angle.cos(),
    F64(point.y) + F64(distance) * angle.sin(),
  )
}

// It may stay still, slip, or go on to be a drag.
fn press_at(point: Point, edit rng: random.Rng) -> Press {
  slips = [near(point, 30, edit rng), near(point, 55, edit rng)].list()
  match rng.below(6) {
    0 | 1 => [point] + slips
    2 => [point] + slips + [near(point, 300, edit rng)]
    else => [point]
  }
}

// Each round comes to the edge, from far off or from close by, and presses there two or three
// times.
fn wander(seed: Int) -> List<Press> {
  var rng = random.new(seed), presses = List<Press>()
  for _ in 0..10 {
    inside = at(rng.between(200, 3800), rng.between(200, 2600))
    edge = inside.snapped_to_edge(1400)
    if rng.chance(0.7) { presses.push([inside]) }
    if rng.chance(0.5) {
      presses.push([edge.toward(inside, 110.0 / edge.distance(inside))])
    }

    aim = near(edge, rng.below(80), edit rng)
    presses.push(press_at(aim, edit rng))
    for _ in 0..rng.between(1, 2) {
      presses.push(press_at(near(aim, rng.below(28), edit rng), edit rng))
    }
  }

  presses
}

// The ring is there to get in the way.
fn fresh_chart(browser: Str) -> BrowserTab {
  tab = open_tab("/", browser: browser)
  draw_ring(tab, 1000, circle(at(2600, 1400), 400.0))
  choose_level(tab, 1008)
  tab
}

// Makes a press that the page can't take for a second click. Returns whether that finished a line,
// took a loose one to the edge, or left one just begun there.
fn press_afresh(tab: BrowserTab, press: Press) -> Bool {
  tab.click("Pencil")
  was_loose = tab.count(css(".loose-end")) == 2
  stroke(tab, press)
  path = unfinished(tab) else return true
  advice(tab) == carry_on and (was_loose or not path.has('L'))
}

fn undo_all(tab: BrowserTab) -> List<Sight> {
  var sights = List<Sight>()
  while not tab.is_disabled("Undo") {
    tab.click("Undo")
    sights.push(seen(tab))
  }

  sights
}

test "a double click at an end of a line is as one click, and every other press counts in full" {
  set_time_limit(4m)
  (hasty, steady) = (fresh_chart("hasty"), fresh_chart("steady"))
  var end: Point? = none, left_out = 0
  for press in wander(each(0..4)) {
    stroke(hasty, press)
    is_click = press.all(point => point.is_within(60, press[0]))
    is_again = end is some(first) and press[0].is_within(25, first)
    if is_click and is_again {
      left_out += 1
    } else {
      // A drag from where a line has just been finished sets off straight.
      is_straight = is_again and unfinished(steady) is none
      is_at_an_end = press_afresh(steady, if is_straight { [press[0], press[3]] } else { press })
      end = if is_click and is_at_an_end { press[0] } else { none }
    }

    expect seen(hasty) == seen(steady)
  }

  expect left_out > 0 and undo_all(hasty) == undo_all(steady)
}
