// The side panel once the chart is handed in: how each job went.
import icons { Icon }
import ../desk/marking
import ../desk/session
import ../desk/spotlight { Subject }
import ../desk/wording {
  cite, explain, explain_belief, explain_fault, explain_missing, explain_wrong_mark,
}
import ../rules/belief { believed_level }
import ../rules/survey { Review }
import ./tip_view { TipView }

pub view DebriefPanel(review: Review) {
  live are_centers_right = review.unmarked.is_empty() and review.wrong_marks.is_empty()
  live is_suspect_right = marking.suspect == session.chart.survey.faulty

  <div class="panel-body">
    <p class="headline" tabindex="-1" autofocus>
      if not review.is_accepted {
        "The isobars need more work."
      } else if @are_centers_right and @is_suspect_right {
        "A sound analysis. Pin it up."
      } else {
        "Your isobars hold up."
      }
    </p>
    <Job id="isobars" title="Isobars" is_right={review.is_accepted}>
      <LineFindings review={review}/>
      if session.tips.any(tips => not tips.is_empty()) { <ToPolish/> }
    </Job>
    <Job id="centers" title="Highs and lows" is_right={@are_centers_right}>
      <CenterFindings review={review}/>
    </Job>
    <Job id="fault" title="The faulty report" is_right={@is_suspect_right}>
      <FaultFindings is_right={@is_suspect_right}/>
    </Job>
  </div>
}

view Job(title: Str, is_right: Bool, children: view(), ...section) {
  <section ...>
    <h2>
      {title}
      if is_right {
        <span class="outcome right"><Icon name={icons.check}/>"Right"</span>
      } else {
        <span class="outcome">"To mend"</span>
      }
    </h2>
    children()
  </section>
}

view LineFindings(review: Review) {
  live sound_count = session.chart.survey.sound.reports.size

  if review.is_accepted {
    <p>"Every line agrees with the {@sound_count} sound reports, and none is missing."</p>
    if session.chart.field.mean_error(session.lines) is some(error) {
      <p>
        "They're {error.to_fixed(1)} hPa from the true field on average, which doesn't count against them."
      </p>
    }
  }
  <ul>
    for i, line in session.lines if review.verdicts[i].is_fault() key i {
      <Finding subject={:line(line)} tag="{line.level}">
        {explain(review.verdicts[i], line.level)}
      </Finding>
    }
    for i, missing in review.missing key i {
      <Finding subject={:missing(missing)} tag="{missing.level}">
        {explain_missing(missing)}
      </Finding>
    }
  </ul>
}

view ToPolish() {
  <h3>"To polish"</h3>
  <ul class="polish">
    for i, tips in session.tips key i {
      for tip in tips {
        <li><TipView line={i} tip={tip} level={session.lines[i].level}/></li>
      }
    }
  </ul>
}

view CenterFindings(review: Review) {
  <p>
    "You found {review.centers.size - review.unmarked.size} of the {review.centers.size} centers."
  </p>
  <ul>
    for i, center in review.unmarked key i {
      <Finding subject={:place(center.report.at)} tag={center.kind.letter}>
        "The {center.kind.name} near {cite(center.report)} isn't marked."
      </Finding>
    }
    for i, mark in review.wrong_marks key i {
      <Finding subject={:place(mark.at)} tag={mark.kind.letter}>
        {explain_wrong_mark(mark, review.centers, session.chart.survey.sound)}
      </Finding>
    }
  </ul>
}

view FaultFindings(is_right: Bool) {
  live faulty = session.chart.survey.faulty
  live true_tenths = session.chart.field.reading(@faulty.at)

  <p>{explain_fault(@faulty, @true_tenths)}</p>
  if believed_level(session.chart.survey, @true_tenths, session.lines) is some(level) {
    <p class="remark">{explain_belief(@faulty, level)}</p>
  }
  <ul>
    if marking.suspect is none {
      <Finding subject={:place(@faulty.at)} tag="?">"You didn't circle a station."</Finding>
    } else if not is_right and marking.suspect is some(report) {
      <Finding subject={:place(report.at)} tag="?">
        "You circled {cite(report)}, which is sound."
      </Finding>
    }
  </ul>
}

// Pointing at a finding, or giving it the focus, lights up its place on the chart.
view Finding(subject: Subject, tag: Str, children: view()) {
  <li
    class="finding"
    tabindex="0"
    on.pointerenter={spotlight.shine_on(subject)}
    on.pointerleave={spotlight.turn_off()}
    on.focusin={spotlight.shine_on(subject)}
    on.focusout={spotlight.turn_off()}
  >
    <b>{tag}</b>
    <span>children()</span>
  </li>
}
