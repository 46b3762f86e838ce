// Converts between numbers and their digits, eight at a time. A word has a digit's value in each
// byte, with the first digit in the lowest byte, as it would be in memory.
import ./blocks { Unsigned, base }
import ./specs/tens { are_digits, spelled }

part proofs/words

const word_base = 100_000_000

const each_byte: u64 = 0x0101_0101_0101_0101

// An exclusive or with this turns a word of digits into text, or back.
const ascii_zeros = each_byte * '0'

// Has the top bit set in each byte that's over 9. It may be set in later bytes too.
pub inline fn non_digits(word: u64) -> u64 {
  claim result & ~(each_byte << 7) == 0
  claim (result == 0) == has_digits(word)
  claim every k in 0..8 {
    if byte_of(word, k) > 9 { byte_of(result, k) == 0x80 }
  }

  claim if result != 0 { byte_of(word, result.trailing_zeros() / 8) > 9 }
  claim every k in 0..8 {
    if k < result.trailing_zeros() / 8 { byte_of(word, k) <= 9 }
  }

  ((word +% each_byte * 0x76) | word) & (each_byte << 7)
}

// Returns where the digits that begin at `start` end.
pub inline fn end_of_digits(text: [u8], start: Size) -> Size {
  require start <= text.size

  claim start <= result <= text.size and are_digits(text[start..result])
  claim result == text.size or text[result] is not '0'..='9'

  var at = start
  while at + 8 <= text.size {
    invariant start <= at <= text.size and are_digits(text[start..at])

    proof loaded_bytes(text, at, text.load_le64(at))
    marks = non_digits(text.load_le64(at) ^ ascii_zeros)
    if marks != 0 { return at + marks.trailing_zeros() / 8 }
    at += 8
  }

  // The padding isn't digits, so it ends them.
  proof loaded_bytes(text, at, text[at..].load_le64_padded())
  at + non_digits(text[at..].load_le64_padded() ^ ascii_zeros).trailing_zeros() / 8
}

// Joins neighbors into 2 digits, then 4, then 8. Each product is meant to lose its highest bits.
inline fn word_value(word: u64) -> u64 {
  claim if has_digits(word) { result == eight_digits(word) }

  pairs = ((word *% (10 * 0x100 + 1)) >> 8) & 0x00ff_00ff_00ff_00ff
  fours = ((pairs *% (100 * 0x1_0000 + 1)) >> 16) & 0x0000_ffff_0000_ffff

  (fours *% (10_000 * 0x1_0000_0000 + 1)) >> 32
}

// The number that three words spell.
pub inline fn words_value(words: (u64, u64, u64)) -> u64 {
  proved require has_digits(words.0) and has_digits(words.1) and has_digits(words.2)
  proved require first_digits(words, 24) <= u64.max_value()

  claim result == first_digits(words, 24)

  proof words_spell(words)
  word_value(words.0) * (word_base * word_base)
    + word_value(words.1) * word_base
    + word_value(words.2)
}

// Returns the 8 bytes before `end` as a word, with zeros for any that would be before the start.
inline fn word_before(text: [u8], end: Int) -> u64 {
  require text.size >= 8, end <= text.size

  claim every k in 0..8 { byte_of(result, k) == digit_or_zero(text, end - 8 + k) }

  proof loaded_bytes(text, max(end - 8, 0), text.load_le64(max(end - 8, 0)))
  word = text.load_le64(max(end - 8, 0)) ^ ascii_zeros
  missing = (8 - end).clamp(0, 8)
  proof shifted_bytes(word, missing)
  (word <<% (4 * missing)) <<% (4 * missing)
}

// Returns the last 24 bytes as three words, with zeros for any that would be before the start.
pub inline fn last_words(text: [u8]) -> (u64, u64, u64) {
  require not text.is_empty()

  claim every i in 0..24 {
    byte_in(result, i) == digit_or_zero(text, text.size - 24 + i)
  }

  if text.size < 8 {
    proof loaded_bytes(text, 0, text.load_le64_padded())
    proof shifted_bytes(text.load_le64_padded() ^ ascii_zeros, 8 - text.size)
    return (0, 0, (text.load_le64_padded() ^ ascii_zeros) <<% (64 - 8 * text.size))
  }

  (
    word_before(text, text.size - 16),
    word_before(text, text.size - 8),
    word_before(text, text.size),
  )
}

// The number that up to 18 digits spell.
pub inline fn digits_value(digits: [u8]) -> Int {
  require 1 <= digits.size <= 18
  proved require are_digits(digits)

  claim result == spelled(digits) and result < base

  words = last_words(digits)
  proof words_hold_digits(words, digits)
  proof tens.spelled_is_small(digits)
  proof pow10_grows(digits.size, 18)
  Int(words_value(words))
}

// Splits a number below `word_base` into halves, then quarters, then digits. Each multiplication
// and shift divides all the parts at once, by 100 and then by 10.
inline fn word_of(number: u64) -> u64 {
  require number < word_base

  claim has_digits(result) and eight_digits(result) == number

  fours = (number / 10_000) | ((number % 10_000) << 32)
  digits_of_pairs(pairs_of_fours(fours))
}

inline fn pairs_of_fours(fours: u64) -> u64 {
  proved require every k in 0..2 { lane(fours, 32, k) < 10_000 }

  claim every k in 0..4 { lane(result, 16, k) < 100 }
  claim every k in 0..2 {
    100 * lane(result, 16, 2 * k) + lane(result, 16, 2 * k + 1) == lane(fours, 32, k)
  }

  hundreds = ((fours * 10_486) >> 20) & 0x0000_007f_0000_007f
  (fours << 16) - hundreds * (100 * 0x1_0000 - 1)
}

inline fn digits_of_pairs(pairs: u64) -> u64 {
  proved require every k in 0..4 { lane(pairs, 16, k) < 100 }

  claim has_digits(result)
  claim every k in 0..4 {
    10 * byte_of(result, 2 * k) + byte_of(result, 2 * k + 1) == lane(pairs, 16, k)
  }

  tens = ((pairs * 103) >> 10) & 0x000f_000f_000f_000f
  (pairs << 8) - tens * (10 * 0x100 - 1)
}

// Writes a number as 18 digits, and returns how many there are up to the last that isn't 0.
pub inline fn store_digits(edit out: [u8], at: Int, number: Unsigned) -> Int {
  require 0 <= at <= out.size - 18

  claim every i in 0..out.size { at <= i < at + 18 or out[i] == (old out)[i] }
  claim are_digits(out[at..at + 18]) and spelled(out[at..at + 18]) == number
  claim 0 <= result <= 18 and every i in at + result..at + 18 { out[i] == '0' }
  claim if number > 0 { result > 0 and out[at + result - 1] != '0' }

  (first, second, third) = words_of(number)
  store_words(edit out, at, first, second, third)
  proof stored_digits(out[at..at + 18], first, second, third)
  used_digits(first, second, third)
}

// The first word has only two digits.
inline fn words_of(number: Unsigned) -> (u64, u64, u64) {
  claim result.0 < 0x1_0000
    and has_digits(result.0)
    and has_digits(result.1)
    and has_digits(result.2)
  claim number == eighteen_digits(result.0, result.1, result.2)

  (upper, lower) = (u64(number) / word_base, u64(number) % word_base)
  top = upper / word_base
  top_tens = (top * 103) >> 10
  first = top_tens | ((top - 10 * top_tens) << 8)
  prove first < 0x1_0000 and has_digits(first) and 10 * byte_of(first, 0) + byte_of(first, 1) == top

  (first, word_of(upper % word_base), word_of(lower))
}

inline fn store_words(edit out: [u8], at: Int, first: u64, second: u64, third: u64) {
  require 0 <= at <= out.size - 18
  proved require has_digits(first) and has_digits(second) and has_digits(third)

  claim every i in 0..out.size {
    out[i]
      == if at <= i < at + 18 { '0' + digit_in(first, second, third, i - at) } else { (old out)[i] }
  }

  proof text_bytes(first)
  proof text_bytes(second)
  proof text_bytes(third)
  out.store_le16(at, u16.wrap(first | ascii_zeros))
  out.store_le64(at + 2, second | ascii_zeros)
  out.store_le64(at + 10, third | ascii_zeros)
}

inline fn used_digits(first: u64, second: u64, third: u64) -> Int {
  proved require first < 0x1_0000

  claim 0 <= result <= 18 and every i in result..18 { digit_in(first, second, third, i) == 0 }
  claim if result > 0 {
    digit_in(first, second, third, result - 1) != 0
  } else {
    first | second | third == 0
  }

  (last, end) = if third != 0 {
    (third, 18)
  } else if second != 0 {
    (second, 10)
  } else {
    (first, 8)
  }

  end - last.leading_zeros() / 8
}
