// Writes the lines of the output. Short pieces are copied as whole words, whatever their sizes,
// and the next piece overwrites what was too much.

// The numbers below this are looked up.
const small = 10_000

// A small number's digits, with the first in the lowest byte, and how many there are.
type Digits { bytes: u32, size: u8 }

const digits: List<Digits> = List.filled_by(small, number => {
  text = "{number}"
  Digits { bytes: u32(text.bytes.load_le64_padded()), size: u8(text.size) }
})

const step = 32

// A line needs room for its names and this much more: two Ints, the rest of the line, and a step.
pub const room_besides_names = 2 * 19 + 7 + step

// Returns where the line ends. Each name is given as the start of a longer text, and its size.
pub inline fn write_line(
  edit out: [u8],
  start: Size,
  product: ([u8], Size),
  companion: ([u8], Size),
  together: Size,
  lift_in_hundredths: Int,
) -> Size {
  require lift_in_hundredths >= 0

  var at = write_name(edit out, start, product.0, product.1)
  at = write_name(edit out, at, companion.0, companion.1)
  at = write_number(edit out, at, together)
  out[at] = '\t'
  at = write_number(edit out, at + 1, lift_in_hundredths / 100)

  // The digits of 100 to 199 are a 1 and the two that are wanted, and the point replaces the 1.
  two_digits = digits[100 + lift_in_hundredths % 100].bytes & 0xff_ff00
  out.store_le32(at, u32('.') | two_digits | (u32('\n') << 24))
  at + 4
}

// A tab follows the name.
inline fn write_name(edit out: [u8], at: Size, text: [u8], size: Size) -> Size {
  if size <= step <= text.size {
    out[at..at + step].copy_from(text[..step])
  } else {
    out[at..at + size].copy_from(text[..size])
  }

  out[at + size] = '\t'
  at + size + 1
}

inline fn write_number(edit out: [u8], at: Size, number: Int) -> Size {
  if number < small {
    out.store_le32(at, digits[number].bytes)
    return at + Int(digits[number].size)
  }

  text = "{number}"
  out[at..at + text.size].copy_from(text)
  at + text.size
}
