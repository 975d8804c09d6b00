// Splits whole lines of baskets into fields, and looks up the product that each one names.
import masks
import ./bits { list_bits }
import ./catalog { Catalog, ProductId, Span, unknown }
import ./line_rules { BadLine, Problem, lines_before_stray_return, unpadded }
import ./short_names { Key, ShortNames, key_bytes }

// A position in the text fits in a u32, even after a step of 64 bytes.
pub const max_text_bytes = (1 << 32) - 65

// The fields are looked up about this many at a time, while their text is still in the cache.
const enough_pending = 192

// A step of 64 bytes can add that many fields when there weren't quite enough.
const pending_room = enough_pending + 64

// A name that wasn't in the catalog, and where its bytes are in `new_text`.
type NewName { field: u32, span: Span }

pub type Lines {
  pub readonly products: List<ProductId> = [],  // For each field, a product or else `unknown`.
  pub readonly ends: List<u32> = [],            // For each line, where its fields end.
  new_names: List<NewName> = [],
  new_text: List<u8> = [],
  stray_line: Size? = none,  // The first with a carriage return between two names, counting from 0.
}

// Each line's fields.
pub spec fn Lines.all(self) -> [List<ProductId>] {
  range_list(0, @ends.size).map(number => @line(number))
}

pub spec fn Lines.line(self, number: Int) -> List<ProductId> {
  (start, end) = (@ends.get(number - 1) else 0, @ends.get(number) else 0)
  if start <= end <= @products.size { @products[start..end] } else { [] }
}

// The fields that wait to be looked up. Field n is text[starts[n]..starts[n + 1] - 1].
type PendingFields {
  starts: [u32; pending_room + 1] = [0; pending_room + 1],
  keys: [Key; pending_room] = [[0; 4]; pending_room],
  products: [ProductId; pending_room] = [0; pending_room],
  missed: [u8; pending_room] = [0; pending_room],
}

// The fields that the shortcut didn't find, and their names without the blanks around them.
type Missed { fields: List<u32> = [], names: List<Span> = [] }

// What's wrong with one of the lines, which count from 0.
type Fault { line: Size, problem: Problem }

// Tests 64 bytes at a time for the ends of fields.
pub simd fn parse(text: [u8], separator: u8, catalog: Catalog) -> Lines {
  require text.size <= max_text_bytes

  var lines = Lines {}, pending = PendingFields {}, missed = Missed {}, at = 0, size = 0
  var line_ends = [u32(0); pending_room], line_count = 0
  lines.products.reserve(text.size / 12)
  while at + 64 + key_bytes <= text.size {
    step = text[at..at + 64]
    breaks = masks.bitmask_x64(k => step[k] == '\n')
    ends = breaks | masks.bitmask_x64(k => step[k] == separator)
    line_count += list_line_ends(
      breaks,
      ends,
      lines.products.size + size,
      edit line_ends[line_count..line_count + 64],
    )
    size += list_bits(ends, at + 1, 6, edit pending.starts[size + 1..size + 65])
    at += 64
    if size >= enough_pending {
      lines.add_pending(text, edit pending, size, catalog.short_names, edit missed)
      lines.ends.extend(line_ends[..line_count])
      (size, line_count) = (0, 0)
    }
  }

  lines.add_pending(text, edit pending, size, catalog.short_names, edit missed)
  lines.ends.extend(line_ends[..line_count])
  lines.add_last_fields(text, pending.starts[0], separator, edit missed)
  lines.look_up(text, missed, catalog)
  lines.stray_line = lines_before_stray_return(text, separator)
  lines
}

// For each line break, lists `fields_before` plus how many fields end up to it. Returns how many
// there are. It always writes two, since a step seldom has more.
inline fn list_line_ends(breaks: u64, ends: u64, fields_before: Size, edit out: [u32]) -> Int {
  require out.size == 64

  var left = breaks, count = 0
  loop {
    for k in count..count + 2 {
      out[k] = u32(fields_before + (ends & (left ^ (left -% 1))).count_ones())
      left = masks.clear_first_set_bit(left)
    }

    if left == 0 { return breaks.count_ones() }
    count += 2
  }
}

// The loops have no branch, and each fetches what the next one reads.
inline fn Lines.add_pending(
  edit self,
  text: [u8],
  edit pending: PendingFields,
  size: Size,
  shortcut: ShortNames,
  edit missed: Missed,
) {
  require size < pending_room

  first = u32(@products.size)
  var missed_count = 0
  for n in 0..size {
    start = Int(pending.starts[n])
    pending.keys[n] =
      short_names.key_of(text[start..start + key_bytes], Int(pending.starts[n + 1]) - 1 - start)
  }

  for n in 0..size { pending.products[n] = shortcut.fetch_slot(pending.keys[n]) }
  for n in 0..size {
    pending.products[n] = shortcut.guess(pending.products[n])
    shortcut.prefetch(pending.products[n])
  }

  for n in 0..size {
    pending.missed[missed_count] = u8(n)
    missed_count += Int(not shortcut.is_right(pending.products[n], pending.keys[n]))
  }

  for n in pending.missed[..missed_count] {
    pending.products[n] = shortcut.second_guess(pending.keys[n])
    if not shortcut.is_right(pending.products[n], pending.keys[n]) {
      pending.products[n] = unknown
      missed.add(first + n, text, pending.starts[n], pending.starts[Int(n) + 1] - 1)
    }
  }

  @products.extend(pending.products[..size])
  pending.starts[0] = pending.starts[size]
}

// These are too near the end of the text to have keys. The last line needn't have a line break.
fn Lines.add_last_fields(edit self, text: [u8], from: Size, separator: u8, edit missed: Missed) {
  var start = from
  is_unfinished = text.last() is some(byte) and byte != '\n'
  for end in from..text.size + Int(is_unfinished) {
    ends_line = end == text.size or text[end] == '\n'
    if ends_line or text[end] == separator {
      missed.add(u32(@products.size), text, start, end)
      @products.push(unknown)
      if ends_line { @ends.push(u32(@products.size)) }
      start = end + 1
    }
  }
}

// A field that has nothing but blanks and byte order marks is left out.
inline fn Missed.add(edit self, field: u32, text: [u8], field_start: Size, field_end: Size) {
  (start, end) = unpadded(text, field_start, field_end)
  if start < end {
    @fields.push(field)
    @names.push(Span { start: u32(start), end: u32(end) })
  }
}

fn Lines.look_up(edit self, text: [u8], missed: Missed, catalog: Catalog) {
  var found = List<ProductId>()
  catalog.find_all(text, missed.names, edit found)
  for n, field in missed.fields {
    @products[field] = found[n]
    if found[n] == unknown {
      start = u32(@new_text.size)
      @new_text.extend(text[missed.names[n].start..missed.names[n].end])
      @new_names.push(NewName { field, span: Span { start, end: u32(@new_text.size) } })
    }
  }
}

// Adds the names that weren't in the catalog, and gives their fields the new ids. If there's a bad
// line, it fails with the first.
pub fn Lines.add_new_products(edit self, lines_before: Size, edit catalog: Catalog) {
  bad_name = @add_until_bad_name(edit catalog)
  if first_fault(bad_name, @stray_line) is some(fault) {
    fail BadLine { input: :baskets, number: lines_before + fault.line + 1, problem: fault.problem }
  }
}

// A name that's in the catalog has been checked already, so only a new one can be bad.
fn Lines.add_until_bad_name(edit self, edit catalog: Catalog) -> Fault? {
  for name in @new_names {
    bytes = @new_text[name.span.start..name.span.end]
    @products[name.field] = catalog.find_or_add(bytes) catch problem {
      return Fault { line: @ends.partition_point(end => end <= name.field), problem }
    }
  }

  none
}

// Bad names and stray returns are looked for separately, so this picks the one on the earlier line.
// On the same line the name comes first, as it does in LIST.
fn first_fault(bad_name: Fault?, stray_line: Size?) -> Fault? {
  line = stray_line else return bad_name
  if bad_name is some(fault) and fault.line <= line { return fault }
  Fault { line, problem: :stray_return }
}

// Whether `add_new_products` has nothing to add or to refuse.
pub fn Lines.is_ready(self) -> Bool { @new_names.is_empty() and @stray_line is none }
