// Real charts, and things to put on them.
import ../rules/centers { Center, Mark }
import ../weather/chart { Chart }
import ../weather/code { Code, Difficulty }
import ./samples { at }

pub fn chart_called(name: Str) -> Chart { Chart(Code.parse(name) else panic("no such chart")) }

// A test that calls this is run with each of twelve charts.
pub fn sample_chart() -> Chart {
  Chart(Code {
    difficulty: each(Difficulty.settled, :changeable, :stormy),
    number: each(1, 2, 500, 999),
  })
}

// The first twenty of each difficulty.
pub fn sixty_charts() -> List<Chart> {
  Difficulty.all.flat_map(difficulty => List.filled_by(20, i => Chart(Code {
    difficulty,
    number: i + 1,
  })))
}

// On B114, this 1004 ring is too far east for its low, and the reports can't say whom to blame.
pub const east_of_garvo = [
  at(3300, 2250), at(3700, 2200), at(3920, 2400), at(3900, 2680), at(3400, 2680), at(3230, 2480),
]

pub fn wrong_letter(center: Center) -> Mark {
  Mark { kind: if center.kind == :high { :low } else { :high }, at: center.report.at }
}
