// Writes blocks as text.
import ./blocks {
  Block, Unsigned, base, digits_per_block, is_canonical, max_position, next_weight, sign_of,
  value_of, weight,
}
import ./exponents
import ./leading { Leading, Reader, has_first_exponent }
import ./lemmas
import ./packed { Packed }
import ./powers { digit_count, powers_of_ten }
import ./refusal { max_limit }
import ./specs/notation {
  digits_of, exact_text_of, fits_places, fixed_numeral_of, later_terms, numeral_of, plainly,
  run_start, whole_digits, with_point,
}
import ./specs/tens { are_digits, first_exponent, spelled }
import ./words { store_digits }

part proofs/printing

// A numeral whose first digit is between these powers of ten has no exponent, as in JavaScript.
const min_plain_exponent = -6
const max_plain_exponent = 20

// The most room that a numeral with no exponent needs beyond 18 bytes for each position. A small
// one starts with as much as "0.00000", and a large one may be one block, its zeros and a point.
const max_plain_padding = max(1 - min_plain_exponent, max_plain_exponent + 2 - digits_per_block)

// A short numeral is laid out in this many bytes, which is a size that vector code fills at once.
const layout_size = 32

// That leaves room for this many digits, beside a sign and a point.
pub const max_short_digits = layout_size - 2

// All 18 leading digits are stored before the point is put in. They fit after a sign and the zeros
// that come before them, if the first is no further below the point than this.
pub const min_short_exponent = 1 + digits_per_block - layout_size

// The most that a run adds to its digits: " - ", a point, and an exponent with its e and its sign.
const max_run_overhead = 3 + 1 + 21

pub fn exact_text(value: Packed) -> Text {
  claim result.bytes == exact_text_of(value.listed())

  proof packed.is_well_listed(value)
  if value.is_short() and not value.is_zero() {
    proof packed.short_value(value)
    leading = Leading.of_short(value.short())
    prove exact_text_of(value.listed()) == numeral_of(value.value()) by { unfold later_terms([]) }
    if leading.is_exact { return short_numeral(leading) }
  }

  value.with_blocks(runs_text)
}

// Writes the leading digits as a numeral.
pub inline fn short_numeral(leading: Leading) -> Text {
  proved require leading.describes(leading.value())

  claim result.bytes == numeral_of(leading.value())

  is_plain = min_plain_exponent <= leading.exponent <= max_plain_exponent
  shown = if is_plain { leading.exponent } else { 0 }
  var layout = lay_out(leading, shown)
  spec padded = layout.padded(leading.is_negative)
  spec digits = digits_of(leading.value().abs())
  proof has_first_exponent(leading, leading.value())
  layout.bytes.truncate(if layout.end > layout.point { layout.end + 1 } else { layout.point })
  var text = Text.of(take layout.bytes)
  proof point_is_placed(padded, text.bytes[Int(leading.is_negative)..], digits, shown)
  prove text.bytes == (if leading.is_negative { ['-'] } else { [] }) + plainly(digits, shown)
  if not is_plain {
    text.push('e')
    text.add_int(leading.exponent)
  }

  proof unfold with_point(digits, leading.exponent)
  text
}

// Writes the leading digits with this many places, which have to hold them all.
pub inline fn short_fixed_numeral(leading: Leading, places: Int) -> Text {
  proved require leading.describes(leading.value()) and fits_places(leading.value(), places)
  proved require leading.exponent >= min_short_exponent
  proved require max(leading.exponent, 0) + 1 + places <= max_short_digits

  claim result.bytes == fixed_numeral_of(leading.value(), places)

  var layout = lay_out(leading, leading.exponent)
  spec padded = layout.padded(leading.is_negative)
  proof has_first_exponent(leading, leading.value())
  proof notation.fixed_digits_are_right(leading.value(), places)
  layout.bytes.truncate(layout.point + Int(places > 0) + places)
  text = Text.of(take layout.bytes)
  proof fixed_point_is_placed(padded, text.bytes, leading.value(), places)
  text
}

// A sign, some digits and their point, filled out with zeros.
data Layout {
  bytes: List<Ascii>,
  point: Int,
  // Where the digits that aren't 0 would end, if there were no point.
  end: Int,
}

// The digits and zeros alone.
spec fn Layout.padded(self, is_negative: Bool) -> [u8] {
  require 1 <= @point < @bytes.size

  @bytes[Int(is_negative)..@point] + @bytes[@point + 1..]
}

// Lays out the leading digits so that the first stands for 10^shown. It takes no branch on how many
// there are, or on where their point goes, since a processor couldn't predict one.
inline fn lay_out(leading: Leading, shown: Int) -> Layout {
  proved require leading.describes(leading.value())
  proved require min_short_exponent <= shown < max_short_digits

  claim result.bytes.size == layout_size
  claim result.point == Int(leading.is_negative) + max(shown, 0) + 1
  claim result.bytes[result.point] == '.' and if leading.is_negative { result.bytes[0] == '-' }
  claim result.end
    == Int(leading.is_negative) + max(-shown, 0) + digits_of(leading.value().abs()).size
  claim if result.end < layout_size {
    holds_digits(result.padded(leading.is_negative), leading.value(), shown)
  }

  claim 0 < digits_of(leading.value().abs()).size <= digits_per_block

  start = Int(leading.is_negative)
  first = start + max(-shown, 0)
  point = start + max(shown, 0) + 1

  // The buffer has a spare byte at its start, so that what's after the point can be read one
  // behind.
  var buffer = [u8('0'); layout_size + 1]
  buffer[1] = if leading.is_negative { '-' } else { '0' }
  end = first + store_digits(edit buffer, first + 1, leading.digits)
  spec magnitude = leading.value().abs()
  proof has_first_exponent(leading, leading.value())
  proof notation.trimmed_digits(buffer[first + 1..first + 19], end - first, magnitude)
  prove buffer[first + 1..end + 1] == digits_of(magnitude)

  place = u8(point)
  bytes = List<Ascii>.filled_by(layout_size, i => {
    (here, behind) = (buffer[i + 1], buffer[i])
    later = if u8(i) == place { '.' } else { behind }
    Ascii((if u8(i) < place { here } else { later }))
  })

  Layout { bytes, point, end }
}

// Writes a numeral for each run of adjacent blocks, with " + " or " - " in place of each gap.
fn runs_text(blocks: [Block]) -> Text {
  proved require is_canonical(blocks)

  claim result.bytes == exact_text_of(blocks)

  proof unfold later_terms([])
  proof unfold numeral_of(0)
  if blocks.is_empty() { return "0" }

  var out = List<u8>(), end = blocks.size
  out.reserve(blocks.size * digits_per_block + 2 * max_run_overhead)
  for start in reverse 0..blocks.size {
    invariant start <= end <= blocks.size and every byte in out { byte < 0x80 }
    invariant start == end
      or (start > 0 and run_start(blocks, start - 1) == run_start(blocks, end - 1))
    invariant if end == blocks.size {
      out.is_empty()
    } else {
      out + later_terms(blocks[..end]) == exact_text_of(blocks)
    }

    if start > 0 and blocks[start - 1].position + 1 == blocks[start].position { continue }
    run = blocks[start..end]
    proof {
      same_run_start(blocks, end, end - 1)
      lemmas.top_decides(run, [])
      notation.numeral_has_no_space(value_of(run).abs())
      prove run_start(blocks[..end], end - 1) == start
      unfold later_terms(blocks[..end])
      unfold numeral_of(value_of(run))
      unfold numeral_of(value_of(run).abs())
    }

    if end < blocks.size {
      out.extend(if sign_of(run) < 0 { " - " } else { " + " })
    } else if sign_of(run) < 0 {
      out.push('-')
    }

    write_magnitude(edit out, run)
    end = start
  }

  out.into_text() else panic("a numeral is ASCII")
}

// Writes a value as one numeral. That fills in its gaps, so the caller has to limit their width.
pub fn numeral(blocks: [Block]) -> Text {
  proved require is_canonical(blocks)

  claim result.bytes == numeral_of(value_of(blocks))

  proof unfold numeral_of(value_of(blocks))
  proof lemmas.top_decides(blocks, [])
  if blocks.is_empty() { return "0" }

  var out = List<u8>()
  if sign_of(blocks) < 0 { out.push('-') }
  write_magnitude(edit out, blocks)
  proof unfold numeral_of(value_of(blocks).abs())
  out.into_text() else panic("a numeral is ASCII")
}

// Writes a value with `whole` digits before its point and `places` after it, which have to hold all
// of its own. The caller has to limit them.
pub fn fixed_numeral(blocks: [Block], whole: Int, places: Int) -> Text {
  spec value = value_of(blocks)
  proved require is_canonical(blocks) and fits_places(value, places)
  proved require whole == whole_digits(value) and whole + places <= max_limit * digits_per_block

  claim result.bytes == fixed_numeral_of(value, places)

  proof lemmas.top_decides(blocks, [])
  var out = List<u8>()
  start = Int(sign_of(blocks) < 0)
  point = start + whole

  // `write_digits` asks for room for all of the first block's digits, and all of the last's.
  out.grow_by(point + places + 2 * digits_per_block, '0')
  if start > 0 { out[0] = '-' }
  if not blocks.is_empty() {
    var reader = Reader.new(blocks)
    top = reader.read_first()
    count = digit_count(top)
    exponent = (reader.position + 1) * digits_per_block + count - 1
    proof {
      exponents.starts_with(value.abs(), top, reader.position + 1, count)
      notation.sign_leaves_digits(value)
      exponents.ends_with(blocks, digits_per_block)
    }

    _ = write_digits(edit out, start + max(-exponent, 0), top, count, reader)
  }

  spec padded = out[start..]
  out.truncate(point + places)
  if places > 0 { out.insert(point, '.') }
  proof fixed_point_is_placed(padded, out, value, places)
  out.into_text() else panic("a numeral is ASCII")
}

fn write_magnitude(edit out: List<u8>, blocks: [Block]) {
  require not blocks.is_empty()
  proved require is_canonical(blocks)
  spec magnitude = value_of(blocks).abs()

  claim out == old out + numeral_of(magnitude)

  var reader = Reader.new(blocks)
  top = reader.read_first()
  count = digit_count(top)
  exponent = (reader.position + 1) * digits_per_block + count - 1
  proof exponents.starts_with(magnitude, top, reader.position + 1, count)
  is_plain = min_plain_exponent <= exponent <= max_plain_exponent
  shown = if is_plain { exponent } else { 0 }

  // The digits are written one byte late, and then those before the point are moved back.
  start = out.size
  point = start + max(shown, 0) + 1
  first = start + 1 + max(-shown, 0)
  proof lemmas.each_follows_all_below(blocks)
  positions = reader.position + 2 - blocks[0].position
  out.grow_by(positions * digits_per_block + max_plain_padding, '0')
  proof lemmas.each_follows_all_below(reader.rest)
  end = write_digits(edit out, first, top, count, reader)
  spec late = out[start + 1..]

  out.copy_items(start + 1, start, point - start)
  out[point] = '.'
  out.truncate(if end > point + 1 { end } else { point })
  proof point_is_placed(late, out[start..], digits_of(magnitude), shown)
  prove out == old out + plainly(digits_of(magnitude), shown)
  if not is_plain {
    out.push('e')
    out.extend_number(exponent, 10)
  }

  proof unfold numeral_of(magnitude)
  proof unfold with_point(digits_of(magnitude), exponent)
}

// Writes the `count` digits of `top` over some zeros, and then the rest of the reader's. Returns
// where the last that isn't 0 ends.
inline fn write_digits(
  edit out: [u8],
  first: Size,
  top: Unsigned,
  count: Int,
  take reader: Reader,
) -> Int {
  proved require 1 <= count <= digits_per_block
  spec magnitude = top * weight(old reader.position + 1) + (old reader).unread()
  proved require reader.is_sound()
    and 0 < top < pow10(count)
    and reader.position >= -max_position - 2
  proved require first_exponent(top * weight(reader.position + 1) + reader.unread())
    == (reader.position + 1) * digits_per_block + count - 1
  proved require every i in first..out.size { out[i] == '0' }
  proved require first + (1 + positions_left(reader)) * digits_per_block <= out.size

  claim first < result <= out.size and out[first..result] == digits_of(magnitude)
  claim every i in 0..out.size { first <= i < result or out[i] == (old out)[i] }

  proof powers.table_is_right(digits_per_block - count)
  var end = first + store_digits(edit out, first, top * powers_of_ten[digits_per_block - count])
  var at = first + count
  proof spelled_start(out[first..first + digits_per_block], count, top)
  while not reader.rest.is_empty() {
    invariant first < end <= at <= out.size
      and reader.is_sound()
      and reader.position >= -max_position - 2
    invariant at - first == count + (old reader.position - reader.position) * digits_per_block
    invariant are_digits(out[first..at])
    invariant magnitude == spelled(out[first..at]) * weight(reader.position + 1) + reader.unread()
    invariant every i in 0..out.size { first <= i < end or out[i] == (old out)[i] }
    invariant if reader.rest.is_empty() { out[end - 1] != '0' }
    invariant at + positions_left(reader) * digits_per_block <= out.size
    decreases positions_left(reader)

    proof lemmas.each_follows_all_below(reader.rest)
    spec done = out[first..at]
    proof next_weight(reader.position)
    end = at + store_digits(edit out, at, reader.read())
    prove out[first..at + digits_per_block] == done + out[at..at + digits_per_block]
    proof tens.spelled_join(done, out[at..at + digits_per_block])
    prove pow10(digits_per_block) == base
    at += digits_per_block
  }

  proof tens.weight_is_ten_to(reader.position + 1)
  proof notation.trimmed_digits(out[first..at], end - first, magnitude)
  end
}
