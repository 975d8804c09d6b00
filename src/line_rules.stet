// The rules for a line of input, which are the same in the baskets and in LIST: what's a name, what
// may stand around one, and what makes a line bad.
import masks

// Each export starts with one, so a file that joins several has some in the middle.
const byte_order_mark: [u8] = [0xef, 0xbb, 0xbf]

pub table Separator | byte: u8 {
  comma             | ','
  semicolon         | ';'
  tab               | '\t'
  space             | ' '
}

// A line's names are checked from left to right, and then it's searched for a stray return. Last
// comes how it fits with earlier lines. The first problem that's found is the one that's reported.
pub table Problem | message: Str {
  not_utf8        | "a product's name isn't UTF-8"
  control         | "a product's name has a control character, such as a tab"
  quoted          | "names can't be quoted, so use a --separator that none of them contains"
  stray_return    | "a carriage return is between two names, but only a line feed ends a line"

  // Only a line of LIST can have these.
  too_many_names  | "a line can only have a product and its category"
  other_category  | "the product's category isn't the same as on an earlier line"
}

pub type Input = baskets | list

// The number counts from 1.
pub data BadLine { input: Input, number: Int, problem: Problem }

// Returns where the field's name starts and ends.
pub inline fn unpadded(text: [u8], field_start: Size, field_end: Size) -> (Size, Size) {
  var start = field_start, end = field_end
  loop {
    while start < end and is_blank(text[start]) { start += 1 }
    while start < end and is_blank(text[end - 1]) { end -= 1 }
    if text[start..end].starts_with(byte_order_mark) {
      start += byte_order_mark.size
    } else if text[start..end].ends_with(byte_order_mark) {
      end -= byte_order_mark.size
    } else {
      break
    }
  }

  (start, end)
}

inline fn is_blank(byte: u8) -> Bool { byte is ' ' | '\t' | '\r' }

// A tab in a name would shift the output's columns, and a quoted name from a CSV file would be cut
// at its commas without anyone noticing.
pub fn checked_name(name: [u8]) -> Str {
  text = name.utf8() else fail Problem.not_utf8
  if text.chars.any(is_control) { fail Problem.control }
  if text.starts_with("\"") { fail Problem.quoted }
  text
}

fn is_control(c: Char) -> Bool { Int(c) is 0..=0x1f | 0x7f..=0x9f }

// A carriage return is stray if it's after the start of the line's first name, and before the end
// of its last. Only a line feed ends a line, so a file with old Mac line endings would otherwise be
// read as one basket.
pub fn has_stray_return(line: [u8], separator: u8) -> Bool {
  var start = 0, end = line.size
  loop {
    (start, end) = unpadded(line, start, end)
    if start == end { return false }
    if line[start] == separator {
      start += 1
    } else if line[end - 1] == separator {
      end -= 1
    } else {
      return line[start..end].find('\r') is not none
    }
  }
}

// Returns how many of the text's lines come before the first that has a stray return.
pub simd fn lines_before_stray_return(text: [u8], separator: u8) -> Size? {
  var end = 0
  loop {
    at = try next_without_line_feed(text, end)
    start = if text[..at].find_last('\n') is some(before) { before + 1 } else { 0 }
    end = at + text[at..].find_or_end('\n')
    if has_stray_return(text[start..end], separator) {
      return text[..start].count(byte => byte == '\n')
    }
  }
}

// Returns where the next carriage return is that has some other byte than a line feed after it.
// Most files have none, so it tests 64 bytes at a time.
inline fn next_without_line_feed(text: [u8], from: Size) -> Size? {
  var at = from
  while at + 64 < text.size {
    (step, next) = (text[at..at + 64], text[at + 1..at + 65])
    found = masks.bitmask_x64(k => step[k] == '\r') & masks.bitmask_x64(k => next[k] != '\n')
    if found != 0 { return at + masks.first_set_bit(found) }
    at += 64
  }

  for rest in at..text.size - 1 {
    if text[rest] == '\r' and text[rest + 1] != '\n' { return rest }
  }

  none
}
