// Turns presses and drags on the chart into uses of the pencil.
import extra/gestures { Pointers }
import ../rules/geometry { Point }
import ./pencil
import ./session
import ./viewport

type Gesture =
  | idle
  // The pointer is down, and this may yet be a click or a drag.
  | pressed(Point)
  | drawing

var pointers = Pointers()
var gesture = Gesture.idle

pub fn press(event: PointerEvent) {
  if event.button != 0 { return }
  @pointers.press(event)
  if @pointers.count() > 1 { return interrupt() }
  session.begin_step()
  @gesture = :pressed(viewport.point_under(event))
}

pub fn move(event: PointerEvent) {
  if @pointers.move(event) is none { return }

  // Something else, such as Undo, may have ended the step while the pointer was down.
  if not session.is_in_step { return let_go() }
  if @gesture is :pressed(start) {
    pencil.begin_stroke(start)
    @gesture = :drawing
  }

  if not pencil.continue_stroke(viewport.point_under(event)) { let_go() }
}

pub fn lift(event: PointerEvent) {
  @pointers.lift(event)
  if session.is_in_step {
    match @gesture {
      :pressed(at) => pencil.click(at)
      :drawing => pencil.end_stroke(viewport.point_under(event))
      :idle => {}
    }
  }

  let_go()
}

pub fn cancel(event: PointerEvent) {
  @pointers.cancel(event)
  interrupt()
}

// A gesture that's interrupted leaves no trace.
fn interrupt() {
  session.abandon_step()
  let_go()
}

fn let_go() {
  session.end_step()
  pencil.lift_off()
  @gesture = :idle
}
