// A tip in words, for the list of lines and for the debrief.
import icons { Icon }
import ../desk/spotlight { Slot }
import ../desk/wording { explain_tip }
import ../rules/isobar { Level }
import ../rules/tips { Tip }

// `line` is the index of the tip's line. Its level is shown where nothing else names the line.
pub view TipView(line: Size, tip: Tip, level: Level? = none, children: view()) {
  live slot = Slot { line, topic: tip.topic }

  <div
    class="tip"
    role="note"
    tabindex="0"
    on.pointerenter={spotlight.point_at(@slot)}
    on.pointerleave={spotlight.point_at(none)}
    on.focusin={spotlight.focus_on(@slot)}
    on.focusout={spotlight.lose_focus()}
  >
    if level is some(hpa) { <b>"{hpa}"</b> } else { <Icon name={icons.lightbulb}/> }
    <span id="tip-{line}-{tip.topic.name}">
      <span class="sr-only">"Tip: "</span><span class="words">{explain_tip(tip)}</span>
    </span>
    children()
  </div>
}
