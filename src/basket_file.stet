// Reads the file of baskets once for each pass, without holding all of it in memory.
import io

const byte_order_mark: [u8] = [0xef, 0xbb, 0xbf]

// This is enough work for all the cores, and it still fits in the cache once it's parsed.
const default_block_bytes = 1 << 21

pub type BasketFile { file: io.File, when_opened: io.Stat }

// A pipe can't be read twice, and nor can a terminal.
pub type NotRegular {}

pub fn BasketFile.open(path: Path) -> BasketFile {
  file = io.open(path)
  when_opened = file.stat()
  if when_opened.kind is :folder { fail file.error(:is_folder) }
  if when_opened.kind is not :file { fail NotRegular {} }
  BasketFile { file, when_opened }
}

pub fn BasketFile.size(self) -> Size { @when_opened.size }

// Visits the whole file in blocks of whole lines. It fails if the file has changed since it was
// opened, because the passes' counts wouldn't then belong together.
pub fn BasketFile.each_block<E>(
  self,
  visit: fn([u8]) fails E,
  block_bytes: Size = default_block_bytes,
) {
  require block_bytes > 0

  var buffer = List.filled(min(block_bytes, @size()), u8(0)), at = 0
  while at < @size() {
    size = min(buffer.size, @size() - at)
    if @file.read_at(at, edit buffer[..size]) < size { fail @file.error(:changed) }
    end = whole_lines_end(buffer[..size], at + size == @size()) else {
      buffer.grow_by(size, 0)  // One line is longer than the buffer.
      continue
    }

    start = if at == 0 and buffer.starts_with(byte_order_mark) { byte_order_mark.size } else { 0 }
    visit(buffer[start..end])
    at += end
  }

  now = @file.stat()
  if now.size != @size() or now.modified != @when_opened.modified { fail @file.error(:changed) }
}

// The file's last line needn't have a line break.
fn whole_lines_end(bytes: [u8], ends_file: Bool) -> Size? {
  if ends_file { bytes.size } else { bytes.find_last('\n').map(at => at + 1) }
}
