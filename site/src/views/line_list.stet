// The lines that are drawn, newest first, each with its verdict and its tips.
import icons { Icon }
import ../desk/mending
import ../desk/pencil
import ../desk/session
import ../desk/spotlight
import ../desk/wording { explain }
import ../rules/isobar { Isobar }
import ../rules/tips { Tip }
import ../rules/verdict { Verdict }
import ./tip_view { TipView }

pub view LineList() {
  <ul aria-label="Your isobars" tabindex="-1">
    for i in reverse 0..session.lines.size key i {
      <LineRow
        index={i}
        line={session.lines[i]}
        verdict={session.verdicts[i]}
        tips={session.tips[i]}
      />
    }
  </ul>
}

view LineRow(index: Size, line: Isobar, verdict: Verdict, tips: [Tip]) {
  <li
    class="line"
    class.faulted={verdict.is_fault()}
    on.pointerenter={spotlight.shine_on(:line(line))}
    on.pointerleave={spotlight.turn_off()}
    on.focusin={spotlight.shine_on(:line(line))}
    on.focusout={spotlight.turn_off()}
  >
    <select
      id="label-{index}"
      aria-label="Label of line {index + 1}"
      value={line.level}
      on.change={mending.relabel(index, value)}
    >
      for level in pencil.levels { <option value="{level}">"{level}"</option> }
    </select>
    <p>{explain(verdict, line.level)}</p>
    <button
      class="ghost icon small"
      aria-label="Erase line {index + 1}"
      on.click={mending.erase(index)}
    >
      <Icon name={icons.x}/>
    </button>
    if not tips.is_empty() {
      <div class="tips">
        for tip in tips {
          <TipView line={index} tip={tip}>
            if tip.topic == :spacing { <MoveButton index={index}/> }
          </TipView>
        }
      </div>
    }
  </li>
}

view MoveButton(index: Size) {
  fn move() {
    mending.respace(index)
    spotlight.shine_on(:line(session.lines[index]))

    // The button goes with its tip, and a tap doesn't give it the focus in every browser.
    Window.focus(if mending.spacing_tip(index) is none { "label-{index}" } else { "move-{index}" })
  }

  <button
    id="move-{index}"
    class="small move"
    aria-describedby="tip-{index}-spacing"
    on.click={move()}
  >
    "Move it for me"
  </button>
}
