// What a line can be told, and what each verdict means.
import ./consistency { Witness, agree, lines_between }
import ./isobar { Isobar, Level }
import ./pair { Pair }
import ./report { Report }

pub type Verdict =
  | fits
  // It passes between no two stations, but none rules it out.
  | unconfirmed
  // It's where a line of this other level is needed.
  | mislabeled(Level)
  // It passes these stations on the wrong side.
  | wrong_side(List<Report>)
  // It passes one of these two on the wrong side, and the reports don't settle which.
  | parts_wrongly(Pair)
  // Another line of the same level passes between these two as well.
  | doubled(Pair)
  // Its level isn't between the readings anywhere along it. These two are an example.
  | uncalled_for(Pair)
  // Between it and this station, the lines of this other level don't add up.
  | out_of_order(Report, Level)

pub fn Verdict.is_fault(self) -> Bool { self is not (:fits | :unconfirmed) }

// What each verdict tells the student, of a line that's one of `lines`.
pub spec fn Verdict.is_true_of(self, reports: [Report], lines: [Isobar], line: Isobar) -> Bool {
  level = line.level
  match self {
    :fits => any a in reports {
      any b in reports { line.separates(a.at, b.at) }
    }
    :unconfirmed => every a in reports {
      every b in reports { not line.separates(a.at, b.at) }
    }
    :mislabeled(other) => other != level and any a in reports {
      any b in reports {
        line.separates(a.at, b.at) and a.tenths < other * 10 < b.tenths
      }
    }
    :wrong_side(blamed) => not blamed.is_empty() and every a in blamed {
      reports.has(a) and any b in reports { is_parted_wrongly(line, a, b) }
    }
    :parts_wrongly(pair) | :uncalled_for(pair) => reports.has(pair.lower)
      and reports.has(pair.higher)
      and is_parted_wrongly(line, pair.lower, pair.higher)
      and pair.lower.tenths <= pair.higher.tenths
    :doubled(pair) => reports.has(pair.lower)
      and reports.has(pair.higher)
      and line.separates(pair.lower.at, pair.higher.at)
      and pair.lower.tenths < level * 10 < pair.higher.tenths
      and lines_between(lines, level, pair.lower.at, pair.higher.at) >= 2
    :out_of_order(report, other) => reports.has(report)
      and other != level
      and not agree(lines, other, Witness.on_line(line), Witness.at_station(report))
  }
}

// The line passes between the two, yet both are above its level or both are below.
pub spec fn is_parted_wrongly(line: Isobar, a: Report, b: Report) -> Bool {
  line.separates(a.at, b.at)
    and (max(a.tenths, b.tenths) < line.level * 10 or min(a.tenths, b.tenths) > line.level * 10)
}
