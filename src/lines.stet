// Splits whole lines into fields, and looks up the product that each one names.
import masks
import ./catalog { BadName, Catalog, ProductId, Span, unknown }
import ./short_names { Key, ShortNames, key_bytes }

// The fields are looked up about this many at a time, while their text is still in the cache.
const batch_size = 192

// A step of 64 bytes can add that many fields to a batch that wasn't full.
const batch_room = batch_size + 64

pub table Separator | byte: u8 {
  comma             | ','
  semicolon         | ';'
  tab               | '\t'
  space             | ' '
}

// The number counts from 1.
pub data BadLine { number: Int, problem: BadName }

// A name that wasn't in the catalog, and where its bytes are in `new_text`.
type NewName { field: u32, span: Span }

pub type Lines {
  pub readonly products: List<ProductId> = [],  // For each field, a product or else `unknown`.
  pub readonly ends: List<u32> = [],            // For each line, where its fields end.
  new_names: List<NewName> = [],
  new_text: List<u8> = [],
}

// The fields that wait to be looked up. Field n is text[starts[n]..starts[n + 1] - 1].
type Batch {
  starts: [u32; batch_room + 1] = [0; batch_room + 1],
  keys: [Key; batch_room] = [[0; 4]; batch_room],
  products: [ProductId; batch_room] = [0; batch_room],
  line_ends: [u32; batch_room] = [0; batch_room],
  missed: [u8; batch_room] = [0; batch_room],
}

// The fields that the shortcut didn't find, and their names without the blanks around them.
type Missed { fields: List<u32> = [], names: List<Span> = [] }

// Tests 64 bytes at a time for the ends of fields.
pub simd fn parse(text: [u8], separator: u8, catalog: Catalog) -> Lines {
  var lines = Lines {}, batch = Batch {}, missed = Missed {}, at = 0, size = 0
  lines.products.reserve(text.size / 12)
  while at + 64 + key_bytes <= text.size {
    step = text[at..at + 64]
    ends = masks.bitmask_x64(k => (step[k] == separator) | (step[k] == '\n'))
    size += list_starts(ends, u32(at + 1), edit batch.starts[size + 1..size + 65])
    at += 64
    if size >= batch_size {
      lines.add_batch(text, edit batch, size, catalog.short_names, edit missed)
      size = 0
    }
  }

  lines.add_batch(text, edit batch, size, catalog.short_names, edit missed)
  lines.add_last_fields(text, batch.starts[0], separator, edit missed)
  lines.look_up(text, missed, catalog)
  lines
}

// Lists `offset` plus the position of each set bit, and returns how many there are. It writes a few
// more than that, since a loop that stopped exactly would be mispredicted.
inline fn list_starts(bits: u64, offset: u32, edit starts: [u32]) -> Int {
  require starts.size == 64

  var left = bits
  for k in 0..6 {
    starts[k] = offset + u32(masks.first_set_bit(left))
    left = masks.clear_first_set_bit(left)
  }

  count = bits.count_ones()
  for k in 6..count {
    starts[k] = offset + u32(masks.first_set_bit(left))
    left = masks.clear_first_set_bit(left)
  }

  count
}

// Each loop fetches what the next one reads.
inline fn Lines.add_batch(
  edit self,
  text: [u8],
  edit batch: Batch,
  size: Size,
  shortcut: ShortNames,
  edit missed: Missed,
) {
  require size < batch_room

  first = u32(@products.size)
  var line_count = 0, missed_count = 0
  for n in 0..size {
    (start, end) = (Int(batch.starts[n]), Int(batch.starts[n + 1]) - 1)
    key = short_names.key_of(text[start..start + key_bytes], end - start)
    slot = shortcut.slot_of(key)
    shortcut.prefetch_slot(slot)
    batch.keys[n] = key
    batch.products[n] = u32(slot)
    batch.line_ends[line_count] = first + u32(n + 1)
    line_count += Int(text[end] == '\n')
  }

  for n in 0..size {
    batch.products[n] = shortcut.guess(batch.products[n])
    shortcut.prefetch_key(batch.products[n])
  }

  for n in 0..size {
    batch.missed[missed_count] = u8(n)
    missed_count += Int(not shortcut.is_right(batch.products[n], batch.keys[n]))
  }

  for n in batch.missed[..missed_count] {
    batch.products[n] = unknown
    missed.add(first + n, text, batch.starts[n], batch.starts[Int(n) + 1] - 1)
  }

  @products.extend(batch.products[..size])
  @ends.extend(batch.line_ends[..line_count])
  batch.starts[0] = batch.starts[size]
}

// These are too near the end of the text to have keys. The last line needn't have a line break.
fn Lines.add_last_fields(edit self, text: [u8], from: Size, separator: u8, edit missed: Missed) {
  var start = from
  is_unfinished = text.last() is some(byte) and byte != '\n'
  for end in from..text.size + Int(is_unfinished) {
    ends_line = end == text.size or text[end] == '\n'
    if ends_line or text[end] == separator {
      missed.add(u32(@products.size), text, start, end)
      @products.push(unknown)
      if ends_line { @ends.push(u32(@products.size)) }
      start = end + 1
    }
  }
}

// A field that has nothing but blanks is left out.
inline fn Missed.add(edit self, field: u32, text: [u8], field_start: Size, field_end: Size) {
  var start = field_start, end = field_end
  while start < end and is_blank(text[start]) { start += 1 }
  while start < end and is_blank(text[end - 1]) { end -= 1 }
  if start < end {
    @fields.push(field)
    @names.push(Span { start: u32(start), end: u32(end) })
  }
}

inline fn is_blank(byte: u8) -> Bool { byte is ' ' | '\t' | '\r' }

fn Lines.look_up(edit self, text: [u8], missed: Missed, catalog: Catalog) {
  var found = List<ProductId>()
  catalog.find_all(text, missed.names, edit found)
  for n, field in missed.fields {
    @products[field] = found[n]
    if found[n] == unknown {
      start = u32(@new_text.size)
      @new_text.extend(text[missed.names[n].start..missed.names[n].end])
      @new_names.push(NewName { field, span: Span { start, end: u32(@new_text.size) } })
    }
  }
}

// Adds the names that weren't in the catalog, and gives their fields the new ids.
pub fn Lines.add_new_products(edit self, lines_before: Size, edit catalog: Catalog) {
  for name in @new_names {
    bytes = @new_text[name.span.start..name.span.end]
    @products[name.field] = catalog.find_or_add(bytes) catch problem {
      line = @ends.partition_point(end => end <= name.field)
      fail BadLine { number: lines_before + line + 1, problem }
    }
  }
}
