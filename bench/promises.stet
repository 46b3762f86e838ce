// Checks what README.md promises of speed, by timing each call against the plain way to do its job.
// test/speed.sh builds and runs it. It prints each time, and exits with 1 if a promise is broken.
import sparsedecimal { Refusal, SparseDecimal }
import unix

const budget = 100_000

fn number(text: Str) -> SparseDecimal { SparseDecimal.parse_sum(text, budget) }

// Counts CPU time, since other scripts may be running.
fn nanoseconds(work: fn() fails Refusal) -> Int {
  start = unix.Process.read_clock(:thread)
  work()
  unix.Process.read_clock(:thread) - start
}

// Returns whether `ours` is at most this percentage of `plain`.
fn is_within(title: Str, ours: Int, plain: Int, percent: Int) -> Bool {
  is_kept = 100 * ours <= percent * plain
  verdict = if is_kept { "ok" } else { "TOO SLOW" }
  Console.print("{verdict}: {title}: {ours / 1000} µs against {plain / 1000} µs")
  is_kept
}

// Adds the terms in turn, `count` in all. Returns the total, and whether `add` was ten times as
// quick as `plus`.
fn race_to_add(
  title: Str,
  start: SparseDecimal,
  terms: [SparseDecimal],
  count: Int,
) -> (SparseDecimal, Bool) {
  var total = copy start, sum = copy start
  in_place = nanoseconds(() => {
    for i in 0..count { total.add(terms[i % terms.size], budget) }
  })

  by_new_sums = nanoseconds(() => {
    for i in 0..count { sum = sum.plus(terms[i % terms.size], budget) }
  })

  if total != sum { panic("wrong total: {title}") }
  (total, is_within(title, in_place, by_new_sums, 10))
}

fn adds_to_threes(fraction: Str, term: Str, ending: Str) -> Bool {
  (total, is_quick) = race_to_add(
    "add {term} to a million 3s{fraction}",
    number("{"3".repeat(1_000_000)}{fraction}"),
    [number(term)],
    10_000,
  )

  threes = 1_000_000 - ending.cut('.').0.size
  if "{total.fixed_text(max(fraction.size - 1, 0), budget)}" != "{"3".repeat(threes)}{ending}" {
    panic("wrong total after adding {term}")
  }

  is_quick
}

fn main() -> u8 {
  verdicts = [adds_to_threes(".5", "1", "43333.5"), adds_to_threes("", "0.25", "5833")]
  if verdicts.has(false) { 1 } else { 0 }
}
