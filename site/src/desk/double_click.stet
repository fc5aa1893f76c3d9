// A double click at an end of a line does just what one click does.
//
// A click that closes a line, or puts an end of it on the edge, is remembered until anything else
// is done. Meanwhile a press close to it is held back, and comes to nothing unless it's dragged.
// Time plays no part.
import ../rules/draft { Progress }
import ../rules/geometry { Point }
import ./pencil { longest_slip }
import ./session
import ./viewport

// How near to the first click the second has to be, in kilometers.
const reach = 25

// It only stands while the session's count of changes is still this one.
data FirstClick { at: Point, change_count: Int }

// A press that's held back, and the points that it has slipped through since.
pub type SecondClick { pub readonly at: Point, slips: List<Point> }

// Where the latest press began, unless it has gone further than a click may slip.
var pressed_at: Point? = none
var first: FirstClick? = none

// The session counts the changes to the work, and the task below sees a zoom or a pan. This is for
// anything else: a key, a change of tool, or the focus leaving the chart.
pub fn forget() { @first = none }

task forget_when_view_moves {
  restart on viewport.view_box

  forget()
}

// Any press may turn out to be a first click. These three follow it to find out.
pub fn note_press(at: Point) { @pressed_at = at }

pub fn note_move(to: Point) {
  if @pressed_at is some(from) and not to.is_within(longest_slip, from) {
    @pressed_at = none
    forget()
  }
}

// A click that slips may be drawn as a short stroke, and it still counts.
pub fn note_drawn(progress: Progress) {
  forget()
  if progress.is_at_an_end() and @pressed_at is some(at) {
    @first = FirstClick { at, change_count: session.change_count }
  }
}

pub fn is_second_click(at: Point) -> Bool {
  first_click = @first else return false
  first_click.change_count == session.change_count and at.is_within(reach, first_click.at)
}

pub fn SecondClick.new(at: Point) -> SecondClick { SecondClick { at, slips: [] } }

// Like any click, it may slip a little. This is none once it has become a drag.
pub fn SecondClick.slipped_to(self, to: Point) -> SecondClick? {
  if not is_second_click(@at) or not to.is_within(longest_slip, @at) { return none }
  SecondClick { at: @at, slips: @slips + [to] }
}

// The points that such a drag has to catch up with. An unfinished line follows the pointer all the
// way, and a new one sets off straight.
pub fn SecondClick.points_to_catch_up(self) -> List<Point> {
  if session.work.draft is none { [] } else { @slips }
}
