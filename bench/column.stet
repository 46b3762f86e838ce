// Times a database service's numeric column: a million numerals from clients, each of which is
// checked, scaled, totalled and written, and then a sort and a report on the totals.
//
// Its arguments are the number of rounds, and perhaps `compare`, which sorts with `sort_with` in
// place of the package's own sort. It prints a tally of the answers, and logs the times.
import random
import sparsedecimal { Refusal, SparseDecimal }

const row_count = 1_000_000
const total_count = 1000
const value_budget = 64
const total_budget = 256

type Rules {
  lowest: SparseDecimal,
  highest: SparseDecimal,
  steps: List<SparseDecimal>,
  long_step: SparseDecimal,
  rates: List<SparseDecimal>,
}

data Tally {
  in_bounds: Int = 0,
  multiples: Int = 0,
  refusals: Int = 0,
  blocks: Int = 0,
  text_bytes: Int = 0,
}

fn number(text: Str) -> SparseDecimal { SparseDecimal.parse(text, value_budget) }

fn random_digits(edit rng: random.Rng, count: Int) -> Text {
  var digits = "{1 + rng.below(9)}"
  for _ in 1..count { digits.add_int(rng.below(10)) }
  digits
}

fn with_point(digits: Str, places: Int) -> Text {
  whole = digits.size - places
  if places == 0 { return digits }
  if whole > 0 { "{digits[..whole]}.{digits[whole..]}" } else { "0.{"0".repeat(-whole)}{digits}" }
}

fn random_numeral(edit rng: random.Rng) -> Text {
  sign = if rng.below(8) == 0 { "-" } else { "" }
  kind = rng.below(100)
  count = match kind {
    0..=89 => 1 + rng.below(18)
    90..=97 => 19 + rng.below(62)
    else => 1 + rng.below(6)
  }

  digits = random_digits(edit rng, count)
  match kind {
    0..=44 => "{sign}{with_point(digits, 2)}"
    45..=97 => "{sign}{with_point(digits, rng.below(count + 3))}"
    else => "{sign}{with_point(digits, count - 1)}e{rng.below(2_000_000_001) - 1_000_000_000}"
  }
}

fn insert(
  numeral: Str,
  row: Size,
  rules: Rules,
  edit total: SparseDecimal,
  edit tally: Tally,
) -> SparseDecimal fails Refusal {
  value = SparseDecimal.parse(numeral, value_budget)
  tally.in_bounds += Int(value.compare(rules.lowest) >= 0 and value.compare(rules.highest) <= 0)
  tally.multiples += Int(value.is_multiple_of(rules.steps[row % 3]))
  total.add(value.times(rules.rates[row % 4], value_budget), total_budget)
  tally.text_bytes += "{value}".size + value.rounded_text(15, value_budget).size
  value
}

fn report(total: SparseDecimal, next: SparseDecimal, rules: Rules, edit tally: Tally) {
  tally.multiples += Int(total.is_multiple_of(rules.steps[1]))
  tally.multiples += Int(total.is_multiple_of(rules.long_step))
  text = "{total}"
  tally.text_bytes += text.size
  if SparseDecimal.parse_sum(text, total_budget) != total { panic("a total reads back wrongly") }
  tally.blocks += next.minus(total, total_budget).block_count()
  tally.blocks += next.times(total, total_budget).block_count()
}

fn run_round(numerals: [Text], rules: Rules, sorts_by_compare: Bool, edit tally: Tally) {
  start = Clock.monotonic()
  var column = List<SparseDecimal>(), totals = List.filled(total_count, SparseDecimal.zero())
  column.reserve_exact(numerals.size)
  for row, numeral in numerals {
    value = insert(numeral, row, rules, edit totals[row % total_count], edit tally) catch _ {
      tally.refusals += 1
      continue
    }

    column.push(value)
  }

  inserted = Clock.monotonic()
  if sorts_by_compare {
    column.sort_with((a, b) => a.compare(b) < 0)
  } else {
    SparseDecimal.sort(edit column)
  }

  for row in 0..column.size by 1000 { tally.text_bytes += "{column[row]}".size }

  sorted = Clock.monotonic()
  for i in 1..totals.size {
    report(totals[i - 1], totals[i], rules, edit tally) catch _ { tally.refusals += 1 }
  }

  end = Clock.monotonic()
  Log.line("rows {inserted - start}, sort {sorted - inserted}, totals {end - sorted}")
}

fn main() {
  arguments = Env.args()
  rounds = arguments.first()?.to_int() else 20
  sorts_by_compare = arguments.any(argument => argument == "compare")
  rules = Rules {
    lowest: number("-1000000"),
    highest: number("999999999999.99"),
    steps: [number("0.01"), number("0.25"), number("7e-30")],
    long_step: number("1234567890123456789012345678901234567891e-30"),
    rates: [number("1.0825"), number("0.07"), number("0.925"), number("1.2")],
  }

  var rng = random.new(1), tally = Tally {}
  numerals = List.filled_by(row_count, _ => random_numeral(edit rng))
  for _ in 0..rounds { run_round(numerals, rules, sorts_by_compare, edit tally) }
  Console.print("{tally}")
}
