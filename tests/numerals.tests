// Generates what clients might send, favoring the edges of the package's shortcuts.
import random

// Everyday numerals, and some at each edge of the short form.
pub const samples = [
  "0", "1", "-1", "19.99", "-0.75", "0.01", "0.25", "7e-30", "1.0825", "0.5", "-1.5", "2.5", "1200",
  "8.499999999999999999", "9.4", "12.5",
  "6.02214076e23", "0.0000015", "0.00000015", "999999999999999999", "500000000000000000.5",
  "499999999999999999.5", "0.999999999999999999", "123456789012345678.123456789012345678",
  "1234567890123456789012345678901234567891e-30", "5e125", "6e125", "1e-126", "-9e-127",
  "-3.5e1000000000", "1e-1000000000", "5e1800000000000000017", "1e-1800000000000000000",
]

// Runs of one digit make the carries, ties and gaps that chance alone would rarely pick.
fn random_digits(edit rng: random.Rng, count: Int) -> Text {
  var digits = ""
  while digits.size < count {
    run = 1 + rng.below(count - digits.size)
    match rng.below(8) {
      0 | 1 => digits.add("0".repeat(run))
      2 => digits.add("9".repeat(run))
      3 => digits.add("5".pad_end(run, '0'))
      else => for _ in 0..run { digits.add_int(rng.below(10)) }
    }
  }

  digits
}

fn random_count(edit rng: random.Rng) -> Int { rng.below([3, 9, 12, 21, 60][rng.below(5)]) }

fn random_exponent(edit rng: random.Rng) -> Int {
  center = [0, 0, 0, 126, 1_000_000_000, 1_800_000_000_000_000_000][rng.below(6)]
  (center + rng.below(60) - 30) * [1, -1][rng.below(2)]
}

pub fn random_numeral(edit rng: random.Rng) -> Text {
  sign = ["", "", "", "-", "-", "+"][rng.below(6)]
  var text = sign + random_digits(edit rng, 1 + random_count(edit rng))
  if rng.below(4) > 0 {
    text.add(".{random_digits(edit rng, random_count(edit rng))}")
  }

  if rng.below(4) == 0 { text.add("e{random_exponent(edit rng)}") }
  text
}

// Returns a numeral that has had a byte changed or removed, and may no longer be one.
pub fn damaged_numeral(edit rng: random.Rng) -> Text {
  var text = random_numeral(edit rng)
  at = rng.below(text.size)
  strays = ["", ".", "-", "+", "e", "E", " ", "/", ":", ",", "\u{0}", "é", "¹"]
  text.replace_range(at, at + 1, strays[rng.below(strays.size)])
  text
}

pub fn random_sum(edit rng: random.Rng, most: Int) -> Text {
  List.filled_by(1 + rng.below(most), _ => random_numeral(edit rng)).join(" + ")
}

// Returns numerals that are joined by signs, with from none to two spaces on each side of those.
pub fn loosely_spaced_sum(edit rng: random.Rng) -> Text {
  var text = random_numeral(edit rng)
  for _ in 0..1 + rng.below(3) {
    (before, after) = (" ".repeat(rng.below(3)), " ".repeat(rng.below(3)))
    text.add("{before}{["+", "-"][rng.below(2)]}{after}{random_numeral(edit rng)}")
  }

  text
}
