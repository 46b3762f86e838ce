// Sorts by a key that puts most items in order. It works out the order on a list of words, and only
// then moves the items, which takes half the scratch space of `sort_by_int`.
import sorted/numbers

part proofs/sorting

// How many swaps ahead an item is fetched from memory.
const prefetch_distance = 16

pub fn sort<T>(edit items: [T], key: fn(T) -> Int, before: fn(T, T) -> Bool) {
  proved require is_strict_weak_order(items, before)
  proved require every a in items {
    every b in items {
      if before(a, b) { key(a) <= key(b) }
    }
  }

  claim is_permutation(items, old items)
  claim every i in 1..items.size { not before(items[i], items[i - 1]) }

  // Each word has an item's index in its low bits, and as much of its key as fits above them.
  mask = (1 << items.size.bit_width()) - 1
  proof is_index_mask(items.size, mask)
  var words = List.filled_by(items.size, i => word_of(key(items[i]), i, mask))
  spec unsorted = words
  prove every i in 0..items.size {
    unsorted[i] & mask == i and unsorted[i] & ~mask == key(items[i]) & ~mask
  }

  numbers.sort_ints(edit words)
  prove every word in words {
    word & mask < items.size and word & ~mask == key(items[word & mask]) & ~mask
  }

  prove every i in 1..words.size { words[i - 1] & ~mask <= words[i] & ~mask } by {
    high_bits_keep_order(words[i - 1], words[i], mask)
  }

  // Only items whose words have the same key can still be out of order.
  sort_runs(edit words, mask, items, before)
  prove every i in 1..words.size {
    not before(items[words[i] & mask], items[words[i - 1] & mask])
  } by {
    high_bits_keep_order(key(items[words[i] & mask]), key(items[words[i - 1] & mask]), mask)
  }

  spec order = words
  prove every i in 0..items.size {
    any word in order { word & mask == i }
  } by {
    prove order.has(unsorted[i])
  }

  move_into_order(edit items, words, mask)
}

inline fn word_of(key: Int, index: Int, mask: Int) -> Int {
  claim if is_mask(mask) and 0 <= index <= mask {
    result & mask == index and result & ~mask == key & ~mask
  }

  (key & ~mask) | index
}

// Sorts each run of words that only differ in their indexes, by the items at those.
inline fn sort_runs<T>(edit words: [Int], mask: Int, items: [T], before: fn(T, T) -> Bool) {
  proved require is_strict_weak_order(items, before)
  proved require every word in words { 0 <= word & mask < items.size }

  claim is_permutation(words, old words)
  claim every i in 0..words.size { words[i] & ~mask == (old words)[i] & ~mask }
  claim every i in 1..words.size {
    if words[i - 1] & ~mask == words[i] & ~mask {
      not before(items[words[i] & mask], items[words[i - 1] & mask])
    }
  }

  var start = 0
  for end in 1..words.size + 1 {
    invariant 0 <= start < end and is_permutation(words, old words)
    invariant end <= words.size or start == words.size
    invariant every i in start..min(end, words.size) { words[i] & ~mask == words[start] & ~mask }
    invariant start == 0 or start == words.size or words[start - 1] & ~mask != words[start] & ~mask
    invariant every i in 1..start {
      if words[i - 1] & ~mask == words[i] & ~mask {
        not before(items[words[i] & mask], items[words[i - 1] & mask])
      }
    }

    if end < words.size and words[end] & ~mask == words[start] & ~mask { continue }
    if end - start > 1 { sort_run(edit words[start..end], mask, items, before) }
    start = end
  }
}

inline fn sort_run<T>(edit run: [Int], mask: Int, items: [T], before: fn(T, T) -> Bool) {
  proved require is_strict_weak_order(items, before)
  proved require every word in run { 0 <= word & mask < items.size }

  claim is_permutation(run, old run)
  claim every i in 1..run.size { not before(items[run[i] & mask], items[run[i - 1] & mask]) }

  // Both items are always there. Indexing them would make the proof that this can't panic read all
  // of `sort_with`, which takes minutes.
  run.sort_with((a, b) => {
    items.get(a & mask) is some(first)
      and items.get(b & mask) is some(second)
      and before(first, second)
  })
}

// Moves each item to where the word with its index is.
inline fn move_into_order<T>(edit items: [T], take words: List<Int>, mask: Int) {
  proved require mask >= 0 and words.size == items.size
  proved require every word in words { word & mask < items.size }
  proved require every i in 0..items.size {
    any word in words { word & mask == i }
  }

  claim is_permutation(items, old items)
  claim every i in 0..items.size { identical(items[i], (old items)[(old words)[i] & mask]) }

  // The words are reused for the indexes that are waiting to be visited, which is all of them.
  var places = List.filled(items.size, 0)
  for place, edit word in words {
    invariant every i in 0..place {
      0 <= places[(old words)[i] & mask] < place
        and (old words)[places[(old words)[i] & mask]] & mask == (old words)[i] & mask
    }

    places[word & mask] = place
    word = place
  }

  spec wanted = (old words).map(word => (old items)[word & mask])
  while not words.is_empty() {
    invariant every i in 0..items.size { identical(items[i], wanted[places[i]]) }
    decreases misplaced(places, places.size) + words.size

    swap_into_place(edit items, edit places, edit words)
  }
}

// Swaps the item at each waiting index to its place, and drops an index if its item was there.
// These swaps don't wait for each other's loads, as they would if they followed a cycle.
fn swap_into_place<T>(edit items: [T], edit places: [Int], edit waiting: List<Int>) {
  proved require is_plan(places, waiting) and places.size == items.size

  claim is_permutation(items, old items) and is_plan(places, waiting)
  claim every i in 0..items.size {
    any j in 0..items.size {
      identical(items[i], (old items)[j]) and places[i] == (old places)[j]
    }
  }

  claim misplaced(places, places.size) + waiting.size <= misplaced(old places, places.size)

  var kept = 0
  for at in 0..waiting.size {
    invariant 0 <= kept <= at and waiting.size == (old waiting).size
    invariant every i, place in places {
      place == i or waiting[..kept].has(i) or waiting[at..].has(i)
    }

    // An index is only kept if its swap put an item in its place, so the passes come to an end.
    invariant misplaced(places, places.size) + kept <= misplaced(old places, places.size)

    if waiting.get(at + prefetch_distance) is some(later) {
      items.prefetch(places[later])
      places.prefetch(places[later])
    }

    i = waiting[at]
    place = places[i]
    proof swap_places_one(places, i, places.size)
    items.swap(i, place)
    places.swap(i, place)
    waiting[kept] = i
    kept += Int(place != i)
  }

  waiting.truncate(kept)
}
