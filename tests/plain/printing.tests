// Writes blocks as text.
import /src/blocks { Block, base, digits_per_block, sign_of }

// A numeral whose first digit is between these powers of ten has no exponent, as in JavaScript.
const min_plain_exponent = -6
const max_plain_exponent = 20

// Writes a numeral for each run of adjacent blocks, with " + " or " - " in place of each gap.
pub fn exact_text(blocks: [Block]) -> Text {
  if blocks.is_empty() { return "0" }

  var text = "", end = blocks.size
  for start in reverse 0..blocks.size {
    if start > 0 and blocks[start - 1].position + 1 == blocks[start].position { continue }
    run = blocks[start..end]
    if end == blocks.size {
      text = numeral(run)
    } else {
      text.add(if sign_of(run) < 0 { " - " } else { " + " })
      write_magnitude(edit text, run)
    }

    end = start
  }

  text
}

// Writes a value as one numeral. That fills in its gaps, so the caller has to limit their width.
pub fn numeral(blocks: [Block]) -> Text {
  if blocks.is_empty() { return "0" }

  var text = ""
  if sign_of(blocks) < 0 { text.push('-') }
  write_magnitude(edit text, blocks)
  text
}

fn write_magnitude(edit text: Text, blocks: [Block]) {
  require not blocks.is_empty()

  padded = ordinary_digits(blocks)
  digits = padded.trim_chars("0")

  // The power of ten of the first digit that isn't 0.
  exponent = blocks[0].position * digits_per_block + padded.size - padded.skip(0, "0") - 1
  if not (min_plain_exponent <= exponent <= max_plain_exponent) {
    write_with_point(edit text, digits, 1)
    text.add("e{exponent}")
  } else if exponent < 0 {
    text.add("0.{"0".repeat(-exponent - 1)}{digits}")
  } else {
    write_with_point(edit text, digits, exponent + 1)
  }
}

fn write_with_point(edit text: Text, digits: Str, whole_digits: Size) {
  if digits.size > whole_digits {
    text.add("{digits[..whole_digits]}.{digits[whole_digits..]}")
  } else {
    text.add(digits.pad_end(whole_digits, '0'))
  }
}

// Returns 18 unsigned digits of the magnitude for each position, from the highest block down.
fn ordinary_digits(blocks: [Block]) -> Text {
  sign = sign_of(blocks)
  var digits = ""
  for i, block in reverse blocks {
    // If what's below has the other sign, it borrows from this block and turns a gap into nines.
    borrow = Int(sign_of(blocks[..i]) == -sign)
    digits.add_padded((sign * block.digits - borrow).floor_mod(base), digits_per_block)
    if i == 0 { break }
    for _ in blocks[i - 1].position + 1..block.position {
      digits.add_padded(borrow * (base - 1), digits_per_block)
    }
  }

  digits
}
