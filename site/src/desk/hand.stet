// Turns presses and drags on the chart into uses of the tool that's in hand.
import extra/gestures { Pointers }
import ../rules/draft { Progress }
import ../rules/geometry { Point }
import ../rules/isobar { Level }
import ./debrief
import ./double_click { SecondClick }
import ./eraser
import ./marking
import ./mending { Grip }
import ./pencil
import ./session
import ./viewport

pub table Tool | label: Str {
  pencil       | "Pencil"
  nudge        | "Nudge"
  high         | "High"
  low          | "Low"
  suspect      | "Suspect"
  eraser       | "Eraser"
}

type Gesture =
  | idle
  // The pointer is down, and this may yet be a click or a drag.
  | pressed(Point)
  // No step begins unless it's dragged.
  | held_back(SecondClick)
  | drawing
  | pulling(Grip)
  | panning

pub var tool = Tool.pencil

var pointers = Pointers()
var gesture = Gesture.idle

// A command is a shortcut, a change of tool, or handing in. It ends whatever was going on.
pub fn prepare_for_command() {
  end_gesture()
  session.clear_notice()
  double_click.forget()
}

pub fn pick_up(next: Tool) {
  prepare_for_command()
  @tool = next
}

// Choosing a pressure means that one is about to draw.
pub fn choose_level(level: Level) {
  pick_up(:pencil)
  pencil.choose_level(level)
}

pub fn press(event: PointerEvent) {
  if event.button != 0 { return }
  @pointers.press(event)
  if @pointers.count() > 1 or debrief.is_open {
    abandon_gesture()
    @gesture = :panning
    return
  }

  at = viewport.point_under(event)
  if double_click.is_second_click(at) {
    @gesture = :held_back(SecondClick(at))
  } else {
    begin_press(at)
  }
}

fn begin_press(at: Point) {
  session.begin_step()
  double_click.note_press(at)
  @gesture = :pressed(at)
}

pub fn move(event: PointerEvent) {
  motion = @pointers.move(event) else return
  if @gesture is :panning { return viewport.follow(motion, event) }
  at = viewport.point_under(event)
  if @gesture is :held_back(second) {
    if second.slipped_to(at) is some(slipped) {
      @gesture = :held_back(slipped)
      return
    }

    // It's a drag after all.
    begin_press(second.at)
    for point in second.points_to_catch_up() { drag_to(point) }
  }

  drag_to(at)
}

fn drag_to(at: Point) {
  double_click.note_move(at)

  // Something else, such as Undo, may have ended the step while the pointer was down.
  if not session.is_in_step { return end_gesture() }
  if @gesture is :pressed(start) { @gesture = begin_drag(start, at) }
  match @gesture {
    :drawing => follow_pencil(pencil.continue_stroke(at))
    :pulling(grip) => mending.pull_to(grip, at)
    :idle | :pressed(_) | :held_back(_) | :panning => {}
  }
}

// A stroke is over once it has come to the edge or closed its ring, even with the pointer down.
fn follow_pencil(drawn: Progress?) {
  progress = drawn else return
  double_click.note_drawn(progress)
  if progress is not :growing(_) { end_gesture() }
}

// With a tool that only clicks, a press that slips is still a click.
fn begin_drag(start: Point, at: Point) -> Gesture {
  match @tool {
    :pencil if pencil.is_slip(start, at) => :pressed(start)
    :pencil => {
      pencil.begin_stroke(start)
      :drawing
    }
    :nudge => if mending.take_hold(start) is some(grip) { :pulling(grip) } else { :idle }
    else => :pressed(start)
  }
}

pub fn lift(event: PointerEvent) {
  held = @pointers.count()
  @pointers.lift(event)
  if @pointers.count() == held or @pointers.count() > 0 { return }
  if session.is_in_step {
    match @gesture {
      :pressed(at) => click(at)
      :drawing => follow_pencil(pencil.end_stroke(viewport.point_under(event)))
      :idle | :held_back(_) | :pulling(_) | :panning => {}
    }
  }

  end_gesture()
}

// A click that's made with the keyboard.
pub fn tap(at: Point) {
  end_gesture()
  if double_click.is_second_click(at) { return }
  begin_press(at)
  click(at)
  end_gesture()
}

fn click(at: Point) {
  match @tool {
    :pencil => follow_pencil(pencil.click(at))
    :nudge => if mending.take_hold(at) is some(grip) { session.tell_verdict(grip.index) }
    :high => marking.toggle_mark(:high, at)
    :low => marking.toggle_mark(:low, at)
    :suspect => marking.toggle_suspect(at)
    :eraser => eraser.erase_at(at)
  }
}

pub fn cancel(event: PointerEvent) {
  @pointers.cancel(event)
  abandon_gesture()
}

// Ends the gesture, and takes back what it did.
fn abandon_gesture() {
  session.abandon_step()
  end_gesture()
}

// Ends the gesture, and keeps what it did as one step.
fn end_gesture() {
  session.end_step()
  pencil.clear_block()
  @gesture = :idle
}
