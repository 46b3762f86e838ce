// Checks what bench/README.md promises, by timing each call against the plain way to do its job.
// test/speed.sh builds and runs it. It prints each time, and exits with 1 if a promise is broken.
import random
import sparsedecimal { Refusal, SparseDecimal }
import unix

const budget = 100_000

fn number(text: Str) -> SparseDecimal { SparseDecimal.parse_sum(text, budget) }

// Counts CPU time, since other scripts may be running.
fn nanoseconds(work: fn() fails Refusal) -> Int {
  start = unix.Process.read_clock(:thread)
  work()
  unix.Process.read_clock(:thread) - start
}

// Returns whether `ours` is at most this percentage of `plain`.
fn is_within(title: Str, ours: Int, plain: Int, percent: Int) -> Bool {
  is_kept = 100 * ours <= percent * plain
  verdict = if is_kept { "ok" } else { "TOO SLOW" }
  Console.print("{verdict}: {title}: {ours / 1000} µs against {plain / 1000} µs")
  is_kept
}

// Adds the terms in turn, `count` in all. Returns the total, and whether `add` was ten times as
// quick as `plus`.
fn race_to_add(
  title: Str,
  start: SparseDecimal,
  terms: [SparseDecimal],
  count: Int,
) -> (SparseDecimal, Bool) {
  var total = copy start, sum = copy start
  in_place = nanoseconds(() => {
    for i in 0..count { total.add(terms[i % terms.size], budget) }
  })

  by_new_sums = nanoseconds(() => {
    for i in 0..count { sum = sum.plus(terms[i % terms.size], budget) }
  })

  if total != sum { panic("wrong total: {title}") }
  (total, is_within(title, in_place, by_new_sums, 10))
}

fn adds_to_threes(fraction: Str, term: Str, ending: Str) -> Bool {
  (total, is_quick) = race_to_add(
    "add {term} to a million 3s{fraction}",
    number("{"3".repeat(1_000_000)}{fraction}"),
    [number(term)],
    10_000,
  )

  threes = 1_000_000 - ending.cut('.').0.size
  if "{total.fixed_text(max(fraction.size - 1, 0), budget)}" != "{"3".repeat(threes)}{ending}" {
    panic("wrong total after adding {term}")
  }

  is_quick
}

// Halves and their neighbors make the ties and carries that chance alone would rarely pick.
const awkward_blocks = [
  "000000000000000000", "000000000000000001", "250000000000000000", "333333333333333333",
  "499999999999999999", "500000000000000000", "500000000000000001", "999999999999999999",
]

fn random_blocks(edit rng: random.Rng, count: Int) -> Text {
  List.filled_by(count, _ => awkward_blocks[rng.below(awkward_blocks.size)]).join("")
}

// Draws totals of 20,000 blocks with no gaps, and adds a term to each and takes it away, many
// times. The term is anywhere in the total, and both have awkward digits there.
fn adds_to_drawn_totals(edit rng: random.Rng) -> List<Bool> {
  var verdicts = List<Bool>()
  while verdicts.size < 40 {
    below = [0, rng.below(20_000)][rng.below(2)]
    point = [below + rng.below(4), rng.below(20_000)][rng.below(2)]
    middle = random_blocks(edit rng, 4)
    total =
      number("{"3".repeat(18 * (20_000 - below))}{middle}{"3".repeat(18 * below)}e{-18 * point}")
    term =
      number("{random_blocks(edit rng, 1 + rng.below(3))}e{18 * (below - point + rng.below(2))}")

    // Gaining or losing a block may take time with the blocks above it.
    if total.plus(term, budget).block_count() != total.block_count() { continue }
    verdicts.push(race_to_add("add {term} at {middle}", total, [term, term.negated()], 200).1)
  }

  verdicts
}

// A carry could run through all of this total's blocks, but none does.
fn adds_to_halves() -> Bool {
  total = number("{"500000000000000000".repeat(20_000)}.5")
  race_to_add("add to 20,000 halves of a block", total, [number("-1"), number("1")], 1000).1
}

fn by_compare(edit values: [SparseDecimal]) { values.sort_with((a, b) => a.compare(b) < 0) }

// Returns whether `sort` takes at most this percentage of the time that `sort_with` does. A
// machine's speed drifts, so the two take turns at going first, and it's the middle round that
// counts.
fn race_to_sort(title: Str, values: [SparseDecimal], percent: Int) -> Bool {
  var rounds = List.filled_by(7, round => {
    var first = copy values, second = copy values
    times = if round % 2 == 0 {
      (
        nanoseconds(() => SparseDecimal.sort(edit first)),
        nanoseconds(() => by_compare(edit second)),
      )
    } else {
      plain = nanoseconds(() => by_compare(edit first))
      (nanoseconds(() => SparseDecimal.sort(edit second)), plain)
    }

    if first != second { panic("wrong order: {title}") }
    times
  })

  rounds.sort_by_int(((ours, plain)) => 1000 * ours / plain)
  (ours, plain) = rounds[rounds.size / 2]
  is_within("sort {title}", ours, plain, percent)
}

fn sorts_a_million(edit rng: random.Rng, prefix: Str, suffix: Str, percent: Int) -> Bool {
  values = List.filled_by(1_000_000, _ => number("{prefix}{rng.below(1_000_000)}{suffix}"))
  race_to_sort("a million of {prefix}N{suffix}", values, percent)
}

// Draws columns whose values fall in a few groups or many. A group's values share an exponent or
// their leading digits, and some of the column may be prices.
fn sorts_drawn_columns(edit rng: random.Rng) -> List<Bool> {
  List.filled_by(20, _ => {
    (groups, prices) = (1 << rng.below(1 << rng.below(5)), [0, rng.below(100)][rng.below(2)])
    (exponent, shared) = ([0, -200, 1_000_000_000][rng.below(3)], [0, 15, 30][rng.below(3)])
    is_by_exponent = rng.below(2) == 0
    values = List.filled_by(100_000, _ => {
      (group, ending) = (1 + rng.below(groups), rng.below(1_000_000))
      digits = "{"7".repeat(shared)}{ending.zero_pad(6)}"
      number(
        if rng.below(100) < prices {
          "{ending}e-2"
        } else if is_by_exponent {
          "{digits}e{exponent * group}"
        } else {
          "{group}{digits}e{exponent}"
        }
      )
    })

    race_to_sort("{groups} groups and {prices}% prices, as in {values[0]}", values, 125)
  })
}

// Comparing takes one pass over these. That's so short that caches sway it, so the limit is looser.
fn sorts_ordered_columns() -> List<Bool> {
  rising = List.filled_by(1_000_000, i => number("{i}e-2"))
  [
    race_to_sort("rising prices", rising, 175),
    race_to_sort("falling prices", rising.reversed(), 175),
  ]
}

fn main() -> u8 {
  var rng = random.new(1)
  var verdicts = adds_to_drawn_totals(edit rng)
  verdicts.push(adds_to_halves())
  verdicts.push(adds_to_threes(".5", "1", "43333.5"))
  verdicts.push(adds_to_threes("", "0.25", "5833"))
  verdicts.push(sorts_a_million(edit rng, "", "e1000000000", 125))
  verdicts.push(sorts_a_million(edit rng, "", "e-200", 125))
  verdicts.push(sorts_a_million(edit rng, "123456789012345678901234567890", "", 125))
  verdicts.push(sorts_a_million(edit rng, "", "e-2", 67))
  verdicts.append(sorts_drawn_columns(edit rng))
  verdicts.append(sorts_ordered_columns())
  if verdicts.has(false) { 1 } else { 0 }
}
