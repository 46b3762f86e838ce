import random
import ../src/sorting

test "items are sorted whether their keys tell them all apart, or few, or none" (seed: u64) {
  var rng = random.new(seed)
  count = rng.below(200)
  var items = List.filled_by(count, _ => (rng.below(2001) - 1000) * Int(10).pow(rng.below(16)))
  (wanted, dropped_bits) = (items.sorted(), rng.below(64))
  sorting.sort(edit items, item => item >> dropped_bits, (a, b) => a < b)
  expect items == wanted
}

test "a list that's long enough to be sampled is sorted, whichever way the sample points" {
  (count, dropped_bits) = (each(4999, 5000, 5057), each(0, 50, 63))
  var rng = random.new(1)
  wanted = List.filled_by(count, _ => (rng.below(2001) - 1000) << 50).sorted()
  var shuffled = copy wanted
  rng.shuffle(edit shuffled)
  var items = each(shuffled, copy wanted, wanted.reversed(), wanted[10..] + wanted[..10])
  sorting.sort(edit items, item => item >> dropped_bits, (a, b) => a < b)
  expect items == wanted
}
