// Writes blocks as text.
import ./blocks { Block, digits_per_block, sign_of }
import ./leading { Leading, Reader }
import ./packed { Packed }
import ./powers { digit_count, powers_of_ten }
import ./words { store_digits }

// A numeral whose first digit is between these powers of ten has no exponent, as in JavaScript.
const min_plain_exponent = -6
const max_plain_exponent = 20

// The most that a run adds to its digits: " - ", a point, and an exponent with its e and its sign.
const max_run_overhead = 3 + 1 + 21

pub fn exact_text(value: Packed) -> Text {
  if value.is_short() and not value.is_zero() {
    leading = Leading.of_short(value.short())
    if leading.is_exact { return short_numeral(leading) }
  }

  value.with_blocks(runs_text)
}

// Writes the leading digits as a numeral. It takes no branch on how many there are, or on where
// their point goes, since a processor couldn't predict one.
pub inline fn short_numeral(leading: Leading) -> Text {
  is_plain = min_plain_exponent <= leading.exponent <= max_plain_exponent
  shown = if is_plain { leading.exponent } else { 0 }
  start = Int(leading.is_negative)
  first = start + max(-shown, 0)
  point = start + max(shown, 0) + 1

  // The buffer has a spare byte at its start, so that what's after the point can be read one
  // behind.
  var buffer = [u8('0'); 33]
  buffer[1] = if leading.is_negative { '-' } else { '0' }
  end = first + store_digits(edit buffer, first + 1, leading.digits)

  place = u8(point)
  var bytes = List<Ascii>.filled_by(32, i => {
    (here, behind) = (buffer[i + 1], buffer[i])
    later = if u8(i) == place { '.' } else { behind }
    Ascii((if u8(i) < place { here } else { later }))
  })

  bytes.truncate(if end > point { end + 1 } else { point })
  var text = Text.of(bytes)
  if not is_plain {
    text.push('e')
    text.add_int(leading.exponent)
  }

  text
}

// Writes a numeral for each run of adjacent blocks, with " + " or " - " in place of each gap.
fn runs_text(blocks: [Block]) -> Text {
  if blocks.is_empty() { return "0" }

  var out = List<u8>(), end = blocks.size
  out.reserve(blocks.size * digits_per_block + 2 * max_run_overhead)
  for start in reverse 0..blocks.size {
    if start > 0 and blocks[start - 1].position + 1 == blocks[start].position { continue }
    run = blocks[start..end]
    if end < blocks.size {
      out.extend(if sign_of(run) < 0 { " - " } else { " + " })
    } else if sign_of(run) < 0 {
      out.push('-')
    }

    write_magnitude(edit out, run)
    end = start
  }

  out.into_text() else panic("a numeral is ASCII")
}

// Writes a value as one numeral. That fills in its gaps, so the caller has to limit their width.
pub fn numeral(blocks: [Block]) -> Text {
  if blocks.is_empty() { return "0" }

  var out = List<u8>()
  if sign_of(blocks) < 0 { out.push('-') }
  write_magnitude(edit out, blocks)
  out.into_text() else panic("a numeral is ASCII")
}

fn write_magnitude(edit out: List<u8>, blocks: [Block]) {
  require not blocks.is_empty()

  var reader = Reader {
    rest: blocks,
    position: blocks[blocks.size - 1].position,
    sign: sign_of(blocks),
  }

  var top = reader.read()
  if top == 0 { top = reader.read() }
  count = digit_count(top)
  exponent = (reader.position + 1) * digits_per_block + count - 1
  is_plain = min_plain_exponent <= exponent <= max_plain_exponent
  shown = if is_plain { exponent } else { 0 }

  // The digits are written one byte late, and then those before the point are moved back.
  start = out.size
  point = start + max(shown, 0) + 1
  first = start + 1 + max(-shown, 0)
  out.grow_by((reader.position + 2 - blocks[0].position) * digits_per_block + 8, '0')
  var end = first + store_digits(edit out, first, top * powers_of_ten[digits_per_block - count])
  var at = first + count
  while not reader.rest.is_empty() {
    end = at + store_digits(edit out, at, reader.read())
    at += digits_per_block
  }

  out.copy_items(start + 1, start, point - start)
  out[point] = '.'
  out.truncate(if end > point + 1 { end } else { point })
  if not is_plain {
    out.push('e')
    out.extend_number(exponent, 10)
  }
}
