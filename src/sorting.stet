// Sorts by a key that puts most items in order. It works out the order on a list of words, and only
// then moves the items, which takes half the scratch space of `sort_by_int`.
import sorted/numbers

// How many swaps ahead an item is fetched from memory.
const prefetch_distance = 16

// An item that comes before another mustn't have a larger key.
pub fn sort<T>(edit items: [T], key: fn(T) -> Int, before: fn(T, T) -> Bool) {
  // Each word has an item's index in its low bits, and as much of its key as fits above them.
  mask = (1 << items.size.bit_width()) - 1
  var words = List.filled_by(items.size, i => (key(items[i]) & ~mask) | i)
  numbers.sort_ints(edit words)

  // Only items whose words have the same key can still be out of order.
  var start = 0
  for end in 1..=words.size {
    if end < words.size and (words[end] ^ words[start]) & ~mask == 0 { continue }
    if end - start > 1 {
      words[start..end].sort_with((a, b) => before(items[a & mask], items[b & mask]))
    }

    start = end
  }

  // The words are then reused for the indexes that are waiting to be visited, which is all of them.
  var places = List.filled(items.size, 0)
  for place, edit word in words {
    places[word & mask] = place
    word = place
  }

  while not words.is_empty() { swap_into_place(edit items, edit places, edit words) }
}

// Swaps the item at each waiting index to its place, and drops an index if its item was there.
// These swaps don't wait for each other's loads, as they would if they followed a cycle.
fn swap_into_place<T>(edit items: [T], edit places: [Int], edit waiting: List<Int>) {
  var kept = 0
  for at in 0..waiting.size {
    if waiting.get(at + prefetch_distance) is some(later) {
      items.prefetch(places[later])
      places.prefetch(places[later])
    }

    i = waiting[at]
    place = places[i]
    items.swap(i, place)
    places.swap(i, place)
    waiting[kept] = i
    kept += Int(place != i)
  }

  waiting.truncate(kept)
}
