// Times each operation on everyday prices, on values that are mostly gaps, and on dense ones.
import random
import sparsedecimal { SparseDecimal }
import extra/timing

const budget = 1_000_000
const samples = 16

fn price(edit rng: random.Rng) -> Text { "{rng.below(10_000)}.{rng.below(100).zero_pad(2)}" }

fn sparse(edit rng: random.Rng) -> Text {
  List.filled_by(100, _ => "{rng.below(4) + 1}e{rng.below(2_000_000_000_000)}").join(" - ")
}

fn dense(edit rng: random.Rng) -> Text { List.filled_by(1800, _ => "{rng.below(10)}").join("") }

fn time_operations(edit bench: timing.Bench, shape: Str, texts: [Text]) {
  values = texts.map(text => SparseDecimal.parse_sum(text, budget))
  singles = timing.inputs(values)
  pairs = timing.inputs(List.filled_by(values.size - 1, i => (values[i], values[i + 1])))
  step = SparseDecimal.parse("0.07", budget)
  rate = SparseDecimal.parse("19.99", budget)

  bench.time("{shape}: parse", timing.inputs(texts), text => {
    if text.has(' ') {
      SparseDecimal.parse_sum(text, budget)
    } else {
      SparseDecimal.parse(text, budget)
    }
  })

  bench.time("{shape}: plus", pairs, pair => pair.0.plus(pair.1, budget))
  bench.time("{shape}: times", pairs, pair => pair.0.times(pair.1, budget))
  bench.time("{shape}: compare", pairs, pair => pair.0.compare(pair.1))
  bench.time("{shape}: is_multiple_of", singles, value => value.is_multiple_of(step))
  bench.time("{shape}: rounded_text", singles, value => value.rounded_text(5, budget))
  bench.time("{shape}: rounded", singles, value => value.rounded(:places(2), budget))
  bench.time(
    "{shape}: divided_by, to 5 digits",
    singles,
    value => value.divided_by(rate, :digits(5), budget),
  )
  bench.time("{shape}: remainder", singles, value => value.remainder(step, budget))

  // A sparse value's quotient fills its gaps, so what's timed there is the refusal.
  bench.time("{shape}: divided_by, to the cent", singles, value => {
    value.divided_by(rate, :places(2), 128) catch :over_budget(_) { SparseDecimal.zero() }
  })

  // So does its text, if it has fixed places.
  bench.time("{shape}: fixed_text", singles, value => {
    value.fixed_text(2, 128) catch :over_budget(_) { "" }
  })
}

fn main() {
  var rng = random.new(1)
  shapes = [
    ("price", List.filled_by(samples, _ => price(edit rng))),
    ("100 sparse blocks", List.filled_by(samples, _ => sparse(edit rng))),
    ("100 dense blocks", List.filled_by(samples, _ => dense(edit rng))),
  ]

  report = timing.run((edit bench) => {
    for (shape, texts) in shapes { time_operations(edit bench, shape, texts) }
  })

  Console.print(report.text())
}
