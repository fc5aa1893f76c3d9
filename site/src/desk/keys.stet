// The keyboard's shortcuts, and a cursor that lets it do whatever a click does.
import widgets/shortcuts { Command, Listener }
import ../rules/geometry { Point, height, width }
import ./debrief
import ./hand { Tool }
import ./pencil
import ./session
import ./viewport

pub type Order = pick_up(Tool) | lower | higher | drop_draft | take_back | put_back

// How far an arrow key moves the cursor, in kilometers, without Shift and with it.
const stride = 100.0
const short_stride = 20.0

pub const commands: List<Command<Order>> = [
  Command { id: :pick_up(:pencil), label: "Pencil", keys: "p" },
  Command { id: :pick_up(:nudge), label: "Nudge", keys: "n" },
  Command { id: :pick_up(:high), label: "Mark a high", keys: "h" },
  Command { id: :pick_up(:low), label: "Mark a low", keys: "l" },
  Command { id: :pick_up(:suspect), label: "Circle the suspect", keys: "s" },
  Command { id: :pick_up(:eraser), label: "Eraser", keys: "e" },
  Command { id: :lower, label: "Lower pressure", keys: "[" },
  Command { id: :higher, label: "Higher pressure", keys: "]" },
  Command { id: :take_back, label: "Undo", keys: "mod+z" },
  Command { id: :put_back, label: "Redo", keys: "mod+shift+z" },
  Command { id: :drop_draft, label: "Drop an unfinished line", keys: "escape" },
]

// It appears at the first arrow key, and goes when the pointer is used.
pub var cursor: Point? = none

var listener = Listener()

pub fn press(event: KeyEvent) {
  if debrief.is_open { return }
  order = @listener.press(event, commands) else return
  hand.prepare_for_command()
  match order {
    :pick_up(tool) => hand.pick_up(tool)
    :lower => step_level(-1)
    :higher => step_level(1)
    :drop_draft => pencil.drop_draft()
    :take_back => session.take_back()
    :put_back => session.put_back()
  }
}

fn step_level(steps: Int) {
  index = pencil.levels.find(pencil.level) else 0
  hand.choose_level(pencil.levels.get(index + steps) else return)
}

pub fn press_on_chart(event: KeyEvent) {
  if event.ctrl or event.alt or event.meta { return }
  distance = if event.shift { short_stride } else { stride }
  match event.key {
    "ArrowLeft" => move_cursor(-distance, 0.0)
    "ArrowRight" => move_cursor(distance, 0.0)
    "ArrowUp" => move_cursor(0.0, -distance)
    "ArrowDown" => move_cursor(0.0, distance)
    "Enter" | " " => if @cursor is some(at) and not event.repeat and not debrief.is_open {
      hand.tap(at)
    }
    else => return
  }

  event.prevent_default()
}

fn move_cursor(dx: F64, dy: F64) {
  from = @cursor else Point { x: width / 2, y: height / 2 }
  to = Point.nearest(F64(from.x) + dx, F64(from.y) + dy)
  @cursor = to
  viewport.bring_into_view(to)
}

pub fn hide_cursor() { @cursor = none }
