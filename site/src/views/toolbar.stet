// The controls above the chart, and the line of advice below it.
import icons { Icon }
import widgets/dialog
import ../desk/hand { Tool }
import ../desk/pencil
import ../desk/session
import ../rules/analysis { Analysis }

view ToolIcon(tool: Tool) {
  match tool {
    :pencil => <Icon name={icons.pencil}/>
    :nudge => <Icon name={icons.spline_pointer}/>
    :high => <span class="letter" aria-hidden="true">"H"</span>
    :low => <span class="letter" aria-hidden="true">"L"</span>
    :suspect => <Icon name={icons.lasso}/>
    :eraser => <Icon name={icons.eraser}/>
  }
}

pub view Tools() {
  <div class="tools" role="group" aria-label="Tools">
    for tool in Tool.all {
      <button class="plain" aria-pressed={tool == hand.tool} on.click={hand.pick_up(tool)}>
        <ToolIcon tool={tool}/>
        {tool.label}
      </button>
    }
  </div>
}

action ask_to_start_over() {
  skip if running

  if await dialog.confirm(
    "Start this chart over?",
    detail: "This clears all your work on it. Undo brings that back, but not after a reload or a change of chart.",
    accept: "Clear the chart",
    decline: "Keep my work",
    is_destructive: true,
  ) {
    session.start_over()
  }
}

pub view Toolbar() {
  <div class="toolbar">
    <div class="levels" role="group" aria-label="Pressure of the pencil, in hPa">
      for level in pencil.levels {
        <button
          class="plain"
          class.drawn={session.lines.any(line => line.level == level)}
          aria-pressed={level == pencil.level}
          on.click={hand.choose_level(level)}
        >
          "{level}"
        </button>
      }
    </div>
    <div class="history">
      <button
        class="ghost icon"
        aria-label="Undo"
        data-tip="Undo"
        disabled={not session.can_undo}
        on.click={session.take_back()}
      >
        <Icon name={icons.undo_2}/>
      </button>
      <button
        class="ghost icon"
        aria-label="Redo"
        data-tip="Redo"
        disabled={not session.can_redo}
        on.click={session.put_back()}
      >
        <Icon name={icons.redo_2}/>
      </button>
      <button
        class="ghost icon"
        aria-label="Start over"
        data-tip="Start over"
        disabled={session.work == Analysis()}
        on.click={ask_to_start_over()}
      >
        <Icon name={icons.trash_2}/>
      </button>
    </div>
  </div>
}

pub view Advice() {
  <div class="advice">
    <p role="status" data-tone={session.notice?.tone.name}>
      if session.dropped is some(level) {
        <span class="dropped">"The unfinished {level} line was dropped. Undo brings it back."</span>
        " "
      }
      if session.notice is some(notice) { {notice.text} } else { <Hint/> }
    </p>
    if session.work.draft is not none {
      <button class="small" on.click={pencil.drop_draft()}>"Drop this line"</button>
    }
  </div>
}

view Hint() {
  match hand.tool {
    :pencil => <PencilHint/>
    :nudge => "Drag any part of a line to bend it into place."
    :high => "Click where the pressure peaks. Click an H again to take it away."
    :low => "Click where the pressure is lowest. Click an L again to take it away."
    :suspect => "Click the station whose reading doesn't belong with its neighbors'."
    :eraser => "Click something that you've drawn to erase it."
  }
}

view PencilHint() {
  match session.work.draft {
    some(draft)
      if draft.is_anchored() => "Carry on from the loose end until you reach the edge again."
    some(_) => "Carry on from a loose end. The line has to close, or reach the edge at both ends."
    none => {
      "Drag or click a {pencil.level} line, with the "
      <b class="below">"lower"</b>
      " readings on one side and the "
      <b class="above">"higher"</b>
      " on the other."
      <span class="pinch">" Two fingers zoom and pan."</span>
    }
  }
}
