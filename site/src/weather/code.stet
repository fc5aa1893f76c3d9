// A chart is known by a short code such as B417, and the same code always gives the same chart.

// `error` is about how wrong the faulty report is, in tenths of a hectopascal, and `depth` is about
// how deep the lows are, in hectopascals.
pub table Difficulty | letter: Str | label: Str | systems: Int | depth: F64 | error: Int
    | about: Str {
  settled    | "A" | "Settled"    | 2 | 13.0 | 90 | "One high, one low, and a glaring fault"
  changeable | "B" | "Changeable" | 3 | 17.0 | 70 | "Three centers, with cols between them"
  stormy     | "C" | "Stormy"     | 4 | 22.0 | 55 | "Four centers, tight lines, and a subtle fault"
}

pub const chart_count = 999

pub type Number = Int where 1 <= it <= chart_count
pub data Code { difficulty: Difficulty, number: Number }

pub fn Code.name(self) -> Text { "{@difficulty.letter}{@number}" }

pub fn Code.seed(self) -> Int { Int(@difficulty) * chart_count + @number }

pub fn Code.parse(text: Str) -> Code? {
  name = text.trim().upper_ascii()
  difficulty = try Difficulty.all.first_where(choice => name.starts_with(choice.letter))
  digits = try name.strip_prefix(difficulty.letter)
  Code { difficulty, number: try Number.of(try digits.parse_digits(10)) }
}

test "a code reads back from its name" (code: Code) { expect Code.parse(code.name()) == code }

expect Code.parse(" b17 ") == Code { difficulty: :changeable, number: 17 }
expect Code.parse(each("", "A", "A0", "A1000", "A-1", "D5", "17", "é1")) is none
