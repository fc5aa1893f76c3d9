// Puts the rules' findings into sentences.
import ../rules/centers { Center, Mark }
import ../rules/isobar { Level }
import ../rules/missing { Missing }
import ../rules/moving { Obstacle }
import ../rules/network { Network }
import ../rules/pair { Pair }
import ../rules/report { Report, hectopascals }
import ../rules/tips { Tip }
import ../rules/verdict { Verdict }

pub fn cite(report: Report) -> Text { "{report.name} ({report.reading()})" }

fn cite_all(reports: [Report]) -> Text {
  match reports {
    [only] => cite(only)
    [first, second] => "{cite(first)} and {cite(second)}"
    [first, second, third] => "{cite(first)}, {cite(second)} and {cite(third)}"
    else => "{cite(reports[0])}, {cite(reports[1])} and {reports.size - 2} more"
  }
}

fn cite_both(pair: Pair) -> Text { "{cite(pair.lower)} and {cite(pair.higher)}" }

fn side_of(report: Report, level: Level) -> Str {
  if report.tenths > level * 10 { "above" } else { "below" }
}

// Where the reports can't settle whether to move a line or add one, this offers both.
pub fn explain(verdict: Verdict, level: Level) -> Text {
  match verdict {
    :fits => "Fits the reports on either side."
    :unconfirmed => "No report rules it out, though none calls for it."
    :mislabeled(other) => "The reports on either side make this a {other} line."
    :wrong_side(blamed) =>
      "Passes on the wrong side of {cite_all(blamed)}. Move it, or draw another {level} line there."
    :parts_wrongly(pair) => "Passes between {cite_both(pair)}, which are both {side_of(pair.lower, level)} {level}. Move it, or draw another {level} line there."
    :doubled(pair) => "Another {level} line also runs between {cite_both(pair)}, and one is enough."
    :uncalled_for(pair) =>
      "Can't be here: {cite_both(pair)} are both {side_of(pair.lower, level)} {level}."
    :out_of_order(report, other) => explain_order(report, level, other)
  }
}

fn explain_order(report: Report, level: Level, other: Level) -> Text {
  if (level > other) == (report.tenths > other * 10) {
    return "Can't be here: a {other} line parts it from {cite(report)}, yet both are {side_of(report, other)} {other}."
  }

  "Can't be here without a {other} line between it and {cite(report)}. Move it, or draw that line."
}

pub fn explain_missing(missing: Missing) -> Text {
  between = "Missing between {cite_both(missing.clearest_gap())}"
  if missing.gaps.size == 1 { return "{between}." }
  "{between}, and in {(missing.gaps.size - 1).with_noun("other gap", "other gaps")}."
}

pub fn explain_wrong_mark(mark: Mark, centers: [Center], network: Network) -> Text {
  if mark.meant_for(centers) is some(center) {
    return "This {mark.kind.letter} is too far from the {mark.kind.name} near {cite(center.report)}."
  }

  nearest = network.nearest(mark.at) else panic("a chart has no stations")
  "The reports show no {mark.kind.name} near {cite(nearest)}."
}

pub fn explain_tip(tip: Tip) -> Text {
  (first, second) = (tip.worst().first(), tip.worst().second())
  advice = match tip.topic {
    :spacing => "Too near {cite(first)}. Move it toward {cite(second)}."
    :wind =>
      "Cuts across the wind between {first.name} and {second.name}. Turn it to follow their arrows."
  }

  if tip.places.size == 1 { return advice }
  "{advice} {(tip.places.size - 1).with_noun("more place", "more places")} like it."
}

pub fn explain_obstacle(obstacle: Obstacle, level: Level) -> Text {
  passed = match obstacle {
    :meets_line(other) => return "A {level} line can't be pulled across the {other} line."
    :past_station(report) => cite(report)
    :past_line(other) => "the {other} line"
  }

  "Moving it there would take it past {passed}. Use Nudge, or draw it again."
}

pub fn explain_fault(faulty: Report, true_tenths: Int) -> Text {
  error = faulty.tenths - true_tenths
  direction = if error > 0 { "high" } else { "low" }
  "{cite(faulty)} read {hectopascals(error.abs())} hPa too {direction}. It wasn't counted against any line."
}

pub fn explain_belief(faulty: Report, level: Level) -> Text {
  "Your lines believe it: they put {faulty.name} {side_of(faulty, level)} {level}."
}

// The stations that a verdict speaks of.
pub fn cited_in(verdict: Verdict) -> List<Report> {
  match verdict {
    :fits | :unconfirmed | :mislabeled(_) => []
    :wrong_side(blamed) => blamed
    :parts_wrongly(pair) | :doubled(pair) | :uncalled_for(pair) => [pair.lower, pair.higher]
    :out_of_order(report, _) => [report]
  }
}
