// Lemmas for sorting.stet. None of this is compiled.
part of sorting

// Whether the mask is some low bits.
spec fn is_mask(mask: Int) -> Bool { 0 <= mask < 1 << 60 and mask & (mask + 1) == 0 }

proof fn is_index_mask(size: Size, mask: Int) {
  require mask == (1 << size.bit_width()) - 1
  claim is_mask(mask) and size <= mask
}

proof fn high_bits_keep_order(lower: Int, higher: Int, mask: Int) {
  require is_mask(mask)
  claim if lower <= higher { lower & ~mask <= higher & ~mask }
}

// Whether each index has a place of its own, and is either there or waiting.
spec fn is_plan(places: [Int], waiting: [Int]) -> Bool {
  are_places(places)
    and (every i in waiting { 0 <= i < places.size })
    and every i, place in places { place == i or waiting.has(i) }
}

spec fn are_places(places: [Int]) -> Bool {
  every i, place in places {
    0 <= place < places.size and every j in 0..places.size { j == i or places[j] != place }
  }
}

// How many of the first `count` indexes aren't at their places.
spec fn misplaced(places: [Int], count: Int) -> Int {
  decreases count
  claim result >= 0

  if 0 < count <= places.size {
    misplaced(places, count - 1) + Int(places[count - 1] != count - 1)
  } else {
    0
  }
}

proof fn swap_places_one(places: [Int], i: Int, count: Int) {
  require are_places(places), 0 <= i < places.size, 0 <= count <= places.size
  decreases count

  spec place = places[i]
  claim misplaced(places.with_item_at(i, places[place]).with_item_at(place, place), count)
    <= misplaced(places, count) - Int(place != i and place < count)

  if count > 0 { swap_places_one(places, i, count - 1) }
}
