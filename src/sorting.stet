// Sorts by a key where that puts most items in order, and otherwise by comparing them. It works out
// the keys' order on a list of words, and only then moves the items, which takes half the scratch
// space of `sort_by_int`.
import sorted/numbers

part proofs/sorting

// How many swaps ahead an item is fetched from memory.
const prefetch_distance = 16

// Keys aren't worth making for a list that's shorter than this.
const min_keyed_size = 12

// Nor is a sample worth taking, from one that's shorter than this.
const min_sampled_size = 5000
const sample_count = 64

pub fn sort<T>(edit items: [T], key: fn(T) -> Int, before: fn(T, T) -> Bool) {
  proved require is_strict_weak_order(items, before)
  proved require every a in items {
    every b in items {
      if before(a, b) { key(a) <= key(b) }
    }
  }

  claim is_permutation(items, old items)
  claim every i in 1..items.size { not before(items[i], items[i - 1]) }

  // There's only room for part of each key, beside the bits that an index takes.
  mask = (1 << items.size.bit_width()) - 1
  proof is_index_mask(items.size, mask)
  if not do_keys_help(items, item => key(item) & ~mask, before) {
    items.sort_with(before)
    return
  }

  // Only items that are tied can still be out of order.
  is_tied = sort_by_high_bits(edit items, key, mask)
  sort_runs(edit items, is_tied, item => key(item) & ~mask, before)
  prove every i in 1..items.size { not before(items[i], items[i - 1]) } by {
    prove any a in old items { identical(a, items[i]) }
    prove any b in old items { identical(b, items[i - 1]) }
    high_bits_keep_order(key(items[i]), key(items[i - 1]), mask)
  }
}

// Guesses whether sorting by the keys would save time. It only affects speed, and not the order.
inline fn do_keys_help<T>(items: [T], key: fn(T) -> Int, before: fn(T, T) -> Bool) -> Bool {
  if items.size < min_sampled_size { return items.size >= min_keyed_size }

  // Each item in the sample is paired with its neighbor, and with the sample's next item.
  step = (items.size - 1) / sample_count
  var clashes = 0, rises = 0, falls = 0
  for i in 0..sample_count {
    at = i * step
    for later in [at + 1, at + step] {
      (is_rise, is_fall) = (before(items[at], items[later]), before(items[later], items[at]))
      clashes += Int((is_rise or is_fall) and key(items[at]) == key(items[later]))
      rises += Int(is_rise)
      falls += Int(is_fall)
    }
  }

  // Comparing is as quick if the keys can't tell a third of the pairs apart, and is quicker if the
  // list is nearly in order already, or in reverse.
  pairs = 2 * sample_count
  clashes <= pairs / 3 and min(rises, falls) >= pairs / 32
}

// Sorts by the bits of each key that aren't in the mask, and returns whether each item has the same
// ones as the item before it.
inline fn sort_by_high_bits<T>(edit items: [T], key: fn(T) -> Int, mask: Int) -> List<Bool> {
  proved require is_mask(mask) and items.size <= mask

  claim is_permutation(items, old items)
  claim result.size == items.size
  claim every i in 1..items.size { key(items[i - 1]) & ~mask <= key(items[i]) & ~mask }
  claim every i in 1..items.size {
    result[i] == (key(items[i - 1]) & ~mask == key(items[i]) & ~mask)
  }

  // Each word has an item's index in its low bits, and as much of its key as fits above them.
  var words = List.filled_by(items.size, i => key_with_index(key(items[i]), i, mask))
  spec unsorted = words
  prove every i in 0..items.size {
    unsorted[i] & mask == i and unsorted[i] & ~mask == key(items[i]) & ~mask
  }

  numbers.sort_ints(edit words)
  prove every word in words {
    word & mask < items.size and word & ~mask == key(items[word & mask]) & ~mask
  }

  prove every i in 1..words.size { words[i - 1] & ~mask <= words[i] & ~mask } by {
    high_bits_keep_order(words[i - 1], words[i], mask)
  }

  spec order = words
  prove every i in 0..items.size {
    any word in order { word & mask == i }
  } by {
    prove order.has(unsorted[i])
  }

  is_tied = List.filled_by(words.size, i => i > 0 and words[i - 1] & ~mask == words[i] & ~mask)
  move_into_order(edit items, words, mask)
  is_tied
}

inline fn key_with_index(key: Int, index: Int, mask: Int) -> Int {
  claim if is_mask(mask) and 0 <= index <= mask {
    result & mask == index and result & ~mask == key & ~mask
  }

  (key & ~mask) | index
}

// Sorts each run of items that are tied. Only the claims use `_key`.
inline fn sort_runs<T>(
  edit items: [T],
  is_tied: [Bool],
  _key: fn(T) -> Int,
  before: fn(T, T) -> Bool,
) {
  proved require is_strict_weak_order(items, before) and is_tied.size == items.size
  proved require every i in 1..items.size { is_tied[i] == (_key(items[i - 1]) == _key(items[i])) }

  claim is_permutation(items, old items)
  claim every i in 0..items.size { _key(items[i]) == _key((old items)[i]) }
  claim every i in 1..items.size {
    if is_tied[i] { not before(items[i], items[i - 1]) }
  }

  var start = 0
  for end in 1..items.size + 1 {
    invariant 0 <= start < end and is_permutation(items, old items)
    invariant end <= items.size or start == items.size
    invariant every i in 0..items.size { _key(items[i]) == _key((old items)[i]) }
    invariant every i in start..min(end, items.size) { _key(items[i]) == _key(items[start]) }
    invariant start == 0 or start == items.size or not is_tied[start]
    invariant every i in 1..start {
      if is_tied[i] { not before(items[i], items[i - 1]) }
    }

    if end < items.size and is_tied[end] { continue }
    if end - start > 1 { items[start..end].sort_with(before) }
    start = end
  }
}

// Moves each item to where the word with its index is.
inline fn move_into_order<T>(edit items: [T], take words: List<Int>, mask: Int) {
  proved require mask >= 0 and words.size == items.size
  proved require every word in words { word & mask < items.size }
  proved require every i in 0..items.size {
    any word in words { word & mask == i }
  }

  claim is_permutation(items, old items)
  claim every i in 0..items.size { identical(items[i], (old items)[(old words)[i] & mask]) }

  // The words are reused for the indexes that are waiting to be visited, which is all of them.
  var places = List.filled(items.size, 0)
  for place, edit word in words {
    invariant every i in 0..place {
      0 <= places[(old words)[i] & mask] < place
        and (old words)[places[(old words)[i] & mask]] & mask == (old words)[i] & mask
    }

    places[word & mask] = place
    word = place
  }

  spec wanted = (old words).map(word => (old items)[word & mask])
  while not words.is_empty() {
    invariant every i in 0..items.size { identical(items[i], wanted[places[i]]) }
    decreases misplaced(places, places.size) + words.size

    swap_into_place(edit items, edit places, edit words)
  }
}

// Swaps the item at each waiting index to its place, and drops an index if its item was there.
// These swaps don't wait for each other's loads, as they would if they followed a cycle.
fn swap_into_place<T>(edit items: [T], edit places: [Int], edit waiting: List<Int>) {
  proved require is_plan(places, waiting) and places.size == items.size

  claim is_permutation(items, old items) and is_plan(places, waiting)
  claim every i in 0..items.size {
    any j in 0..items.size {
      identical(items[i], (old items)[j]) and places[i] == (old places)[j]
    }
  }

  claim misplaced(places, places.size) + waiting.size <= misplaced(old places, places.size)

  var kept = 0
  for at in 0..waiting.size {
    invariant 0 <= kept <= at and waiting.size == (old waiting).size
    invariant every i, place in places {
      place == i or waiting[..kept].has(i) or waiting[at..].has(i)
    }

    // An index is only kept if its swap put an item in its place, so the passes come to an end.
    invariant misplaced(places, places.size) + kept <= misplaced(old places, places.size)

    if waiting.get(at + prefetch_distance) is some(later) {
      items.prefetch(places[later])
      places.prefetch(places[later])
    }

    i = waiting[at]
    place = places[i]
    proof swap_places_one(places, i, places.size)
    items.swap(i, place)
    places.swap(i, place)
    waiting[kept] = i
    kept += Int(place != i)
  }

  waiting.truncate(kept)
}
