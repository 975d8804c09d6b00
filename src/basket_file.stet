// Reads the file of baskets on all cores, without holding all of it in memory.
//
// The file is cut into blocks of equal size, and a line belongs to the block that it starts in. So
// any block can be read without the ones before it.
//
// The passes' counts belong together only if they read the same text. A file's size and times can't
// promise that, so the first pass keeps a checksum of each block, which every later read must
// match.
import cores
import crc
import file_details
import io
import unix
import ./lines { max_text_bytes }

// A block's text stays in its core's cache while it's parsed.
const default_block_bytes = 1 << 17

// The first pass reads few blocks at a time, since one that has a new name may take over ten times
// the memory of its text until the name has an id.
const blocks_per_step = 16

// This much more is read with a block, which is usually enough to finish its last line.
const overhang_bytes = 1 << 11

type BlockBytes = Int where 1 <= it <= 1 << 30

pub type BasketFile {
  file: io.File,
  when_opened: unix.Metadata,
  block_bytes: BlockBytes,
  checksums: List<u64> = [],  // Of the blocks that the first pass has read.
}

// A pipe can't be read twice, and nor can a terminal. A file that's made on demand, as in /proc,
// may go on past its size.
pub type NotRegular {}

// A line is too long to parse.
pub type LongLine {}

pub fn BasketFile.open(path: Path, block_bytes: BlockBytes = default_block_bytes) -> BasketFile {
  file = io.open(path)
  when_opened = file_details.metadata_of(file)
  if when_opened.kind is :folder { fail file.error(:is_folder) }
  if when_opened.kind is not :file { fail NotRegular {} }
  if file.read_exact(when_opened.size, 1) is not none {
    if file.size() != when_opened.size { fail file.error(:changed) }
    fail NotRegular {}
  }

  BasketFile { file, when_opened, block_bytes }
}

pub fn BasketFile.size(self) -> Size { @when_opened.size }

pub fn BasketFile.block_count(self) -> Size { @size().ceil_div(@block_bytes) }

// Returns the numbers of the blocks, a few at a time.
pub fn BasketFile.steps(self) -> List<List<Int>> {
  // A pass has every block once, and in order.
  claim result.flat_map(step => step) == range_list(0, @block_count())

  var steps = List<List<Int>>(), first = 0
  while first < @block_count() {
    size = min(blocks_per_step, @block_count() - first)
    steps.push(List.filled_by(size, n => first + n))
    first += size
  }

  steps
}

// Returns what `convert` makes of each block's whole lines. Nothing checks that they're the lines
// that the passes see, so no count may depend on them.
pub inline fn BasketFile.peek<R: Copy + Owned>(
  self,
  numbers: [Int],
  convert: concurrent fn([u8]) -> R,
) -> List<R> {
  cores.map(numbers, number => {
    (bytes, start) = @read_block(number)
    convert(bytes[start..])
  })
}

// Does the same for the first pass's next step, and keeps the checksums. If that pass is being made
// again, they have to match.
pub inline fn BasketFile.read_first<R: Copy + Owned>(
  edit self,
  numbers: [Int],
  convert: concurrent fn([u8]) -> R,
) -> List<R> {
  claim if succeeds { result.size == numbers.size }

  var blocks = List<R>()
  for n, (checksum, block) in take @peek(numbers, text => (crc.crc64(0, text), convert(text))) {
    if numbers[n] == @checksums.size { @checksums.push(checksum) }
    if checksum != @checksums[numbers[n]] { fail @file.error(:changed) }
    blocks.push(block)
  }

  blocks
}

// Does the same for a later pass, but fails before converting a block that isn't as it was.
pub inline fn BasketFile.read_again<R: Copy + Owned>(
  self,
  numbers: [Int],
  convert: concurrent fn([u8]) -> R,
) -> List<R> {
  claim if succeeds { result.size == numbers.size }

  cores.map(numbers, number => {
    (bytes, start) = @read_block(number)
    if crc.crc64(0, bytes[start..]) != @checksums[number] { fail @file.error(:changed) }
    convert(bytes[start..])
  })
}

// Every pass ends with this, since it may have read a block before that changed.
pub fn BasketFile.fail_if_changed(self) {
  now = file_details.metadata_of(@file)
  if now.size != @size() or now.modified != @when_opened.modified { fail @file.error(:changed) }

  // A writer can't put this time back. But a new name or mode moves it too, so the text decides.
  if now.changed != @when_opened.changed {
    for numbers in @steps() { _ = @read_again(numbers, text => text.size) }
  }
}

// Returns bytes that end with the block's lines, and where the first of them starts.
fn BasketFile.read_block(self, number: Size) -> (List<u8>, Size) {
  // No block is too large to parse.
  claim if succeeds { result.0.size <= max_text_bytes }

  // A line starts after a line break, so each block is searched from the byte before it.
  from = max(number * @block_bytes - 1, 0)
  last = min((number + 1) * @block_bytes, @size()) - 1 - from
  var bytes = @read(from, last + overhang_bytes)
  start = if number == 0 { 0 } else { 1 + (bytes[..last].find('\n') else return ([], 0)) }

  size = if bytes[last..].find('\n') is some(at) {
    last + at + 1
  } else {
    @line_end(from + bytes.size) - from
  }

  if size > max_text_bytes { fail LongLine {} }
  if size > bytes.size { bytes = @read(from, size) }
  bytes.truncate(size)
  (bytes, start)
}

// Returns where the next line starts, or else the file's end. It keeps none of the text, since the
// line may be too long to hold.
fn BasketFile.line_end(self, from: Size) -> Size {
  for at in from..@size() by @block_bytes {
    if @read(at, @block_bytes).find('\n') is some(offset) { return at + offset + 1 }
  }

  @size()
}

// Reads fewer bytes only where the file ended when it was opened.
fn BasketFile.read(self, at: Size, size: Size) -> List<u8> {
  @file.read_exact(at, min(size, @size() - at)) else fail @file.error(:changed)
}
