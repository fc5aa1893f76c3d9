// A tip in words, for the list of lines and for the debrief.
import icons { Icon }
import ../desk/wording { explain_tip }
import ../rules/tips { Tip }

pub view TipView(tip: Tip) {
  <div class="tip" role="note" tabindex="0">
    <Icon name={icons.lightbulb}/>
    <span><span class="sr-only">"Tip: "</span><span class="words">{explain_tip(tip)}</span></span>
  </div>
}
