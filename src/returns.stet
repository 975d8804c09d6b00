// Finds stray carriage returns, which are those between two names on a line. Only a line feed ends
// a line, so a file with old Mac line endings would otherwise be read as one basket.
import masks
import ./lines { unpadded }

pub const message = "a carriage return is between two names, but only a line feed ends a line"

// Whether the line has one after the start of its first name, and before the end of its last.
pub fn has_stray(line: [u8], separator: u8) -> Bool {
  var start = 0, end = line.size
  loop {
    (start, end) = unpadded(line, start, end)
    if start == end { return false }
    if line[start] == separator {
      start += 1
    } else if line[end - 1] == separator {
      end -= 1
    } else {
      return line[start..end].find('\r') is not none
    }
  }
}

// Returns how many of the text's lines come before the first that has one.
pub simd fn lines_before_stray(text: [u8], separator: u8) -> Size? {
  var end = 0
  loop {
    at = try next_without_line_feed(text, end)
    start = if text[..at].find_last('\n') is some(before) { before + 1 } else { 0 }
    end = at + text[at..].find_or_end('\n')
    if has_stray(text[start..end], separator) { return text[..start].count(byte => byte == '\n') }
  }
}

// Returns where the next carriage return is that has some other byte than a line feed after it.
// Most files have none, so it tests 64 bytes at a time.
inline fn next_without_line_feed(text: [u8], from: Size) -> Size? {
  var at = from
  while at + 64 < text.size {
    (step, next) = (text[at..at + 64], text[at + 1..at + 65])
    found = masks.bitmask_x64(k => step[k] == '\r') & masks.bitmask_x64(k => next[k] != '\n')
    if found != 0 { return at + masks.first_set_bit(found) }
    at += 64
  }

  for rest in at..text.size - 1 {
    if text[rest] == '\r' and text[rest + 1] != '\n' { return rest }
  }

  none
}
