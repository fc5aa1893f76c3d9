// The lines that are drawn, newest first, each with its verdict and its tips.
import icons { Icon }
import ../desk/mending
import ../desk/pencil
import ../desk/session
import ../desk/spotlight
import ../desk/wording { explain }
import ../rules/isobar { Isobar }
import ../rules/tips { Tip }
import ../rules/verdict { Verdict }
import ./tip_view { TipView }

pub view LineList() {
  <ul aria-label="Your isobars" tabindex="-1">
    for i in reverse 0..session.lines.size key i {
      <LineRow
        index={i}
        line={session.lines[i]}
        verdict={session.verdicts[i]}
        tips={session.tips[i]}
      />
    }
  </ul>
}

view LineRow(index: Size, line: Isobar, verdict: Verdict, tips: [Tip]) {
  <li
    class="line"
    class.faulted={verdict.is_fault()}
    on.pointerenter={spotlight.shine_on(:line(line))}
    on.pointerleave={spotlight.turn_off()}
    on.focusin={spotlight.shine_on(:line(line))}
    on.focusout={spotlight.turn_off()}
  >
    <select
      aria-label="Label of line {index + 1}"
      value={line.level}
      on.change={mending.relabel(index, value)}
    >
      for level in pencil.levels { <option value="{level}">"{level}"</option> }
    </select>
    <p>{explain(verdict, line.level)}</p>
    <button
      class="ghost icon small"
      aria-label="Erase line {index + 1}"
      on.click={mending.erase(index)}
    >
      <Icon name={icons.x}/>
    </button>
    if not tips.is_empty() {
      <div class="tips">
        for tip in tips {
          <TipView line={index} tip={tip}>
            if tip.topic == :spacing {
              <button class="small move" on.click={mending.respace(index)}>"Move it for me"</button>
            }
          </TipView>
        }
      </div>
    }
  </li>
}
