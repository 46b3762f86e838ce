// The bytes of a word, for the proofs in words.stet. None of this is compiled.
part of words

pub spec fn byte_of(word: u64, k: Int) -> Int {
  if 0 <= k < 8 { (word >> (8 * k)) & 0xff } else { 0 }
}

pub spec fn byte_in(words: (u64, u64, u64), i: Int) -> Int {
  if i < 8 {
    byte_of(words.0, i)
  } else if i < 16 {
    byte_of(words.1, i - 8)
  } else {
    byte_of(words.2, i - 16)
  }
}

pub spec fn has_digits(word: u64) -> Bool {
  every k in 0..8 { byte_of(word, k) <= 9 }
}

// A digit's value, or more than 9 for any other byte. It's 0 before the text starts.
pub spec fn digit_or_zero(text: [u8], at: Int) -> Int {
  if at < 0 { 0 } else { (text.get(at) else 0) ^ '0' }
}

spec fn eight_digits(word: u64) -> Int {
  10_000_000 * byte_of(word, 0)
    + 1_000_000 * byte_of(word, 1)
    + 100_000 * byte_of(word, 2)
    + 10_000 * byte_of(word, 3)
    + 1000 * byte_of(word, 4)
    + 100 * byte_of(word, 5)
    + 10 * byte_of(word, 6)
    + byte_of(word, 7)
}

// The number that the first `count` bytes of three words spell.
pub spec fn first_digits(words: (u64, u64, u64), count: Int) -> Int {
  opaque

  decreases count

  if count <= 0 {
    0
  } else {
    10 * first_digits(words, count - 1) + byte_in(words, count - 1)
  }
}

// With five zeros first, three words of digits fit in a u64.
pub proof fn nineteen_digits_fit(words: (u64, u64, u64)) {
  require has_digits(words.0),
    has_digits(words.1),
    has_digits(words.2),
    words.0 & 0xff_ffff_ffff == 0
  claim first_digits(words, 24) <= u64.max_value()

  prove every k in 0..5 { byte_of(words.0, k) == 0 }
}

proof fn words_spell(words: (u64, u64, u64)) {
  claim first_digits(words, 24)
    == (eight_digits(words.0) * word_base + eight_digits(words.1)) * word_base
      + eight_digits(words.2)
}

pub proof fn digit_bytes(byte: u8) {
  claim ((byte ^ '0') <= 9) == (byte is '0'..='9')
  claim if byte is '0'..='9' { byte ^ '0' == byte - '0' }
}

proof fn loaded_bytes(text: [u8], at: Size, word: u64) {
  require at <= text.size, every k in 0..8 { u8.wrap(word >> (8 * k)) == (text.get(at + k) else 0) }
  claim every k in 0..8 {
    byte_of(word ^ ascii_zeros, k) == digit_or_zero(text, at + k)
  }

  claim every i in at..at + 8 {
    (byte_of(word ^ ascii_zeros, i - at) <= 9) == (i < text.size and text[i] is '0'..='9')
  }

  prove every k in 0..8 {
    byte_of(word ^ ascii_zeros, k) == u8.wrap(word >> (8 * k)) ^ '0'
  }
}

proof fn shifted_bytes(word: u64, count: Int) {
  require 0 <= count <= 8
  claim every k in 0..8 {
    byte_of((word <<% (4 * count)) <<% (4 * count), k) == byte_of(word, k - count)
  }

  claim if count < 8 {
    word <<% (8 * count) == (word <<% (4 * count)) <<% (4 * count)
  }
}

pub proof fn words_hold_digits(words: (u64, u64, u64), digits: [u8]) {
  require digits.size <= 24, are_digits(digits)
  require every i in 0..24 {
    byte_in(words, i) == digit_or_zero(digits, digits.size - 24 + i)
  }

  claim has_digits(words.0) and has_digits(words.1) and has_digits(words.2)
  claim first_digits(words, 24) == spelled(digits)

  prove every byte in digits { byte ^ '0' == byte - '0' }

  prove every count in 0..25 {
    first_digits(words, count) == spelled(digits[..max(digits.size - 24 + count, 0)])
  }
}

spec fn lane(word: u64, width: Int, k: Int) -> Int {
  require 0 < width <= 32, 0 <= k < 4

  (word >> (width * k)) & ((1 << width) - 1)
}

// One of the 18 digits that `words_of` gives.
spec fn digit_in(first: u64, second: u64, third: u64, i: Int) -> Int {
  if i < 2 {
    byte_of(first, i)
  } else if i < 10 {
    byte_of(second, i - 2)
  } else {
    byte_of(third, i - 10)
  }
}

spec fn eighteen_digits(first: u64, second: u64, third: u64) -> Int {
  ((10 * byte_of(first, 0) + byte_of(first, 1)) * word_base + eight_digits(second)) * word_base
    + eight_digits(third)
}

proof fn text_bytes(word: u64) {
  require has_digits(word)
  claim every k in 0..8 { byte_of(word | ascii_zeros, k) == '0' + byte_of(word, k) }
}

proof fn stored_digits(text: [u8], first: u64, second: u64, third: u64) {
  require has_digits(first), has_digits(second), has_digits(third), text.size == 18
  require every i in 0..18 { text[i] == '0' + digit_in(first, second, third, i) }
  claim are_digits(text) and spelled(text) == eighteen_digits(first, second, third)
}
