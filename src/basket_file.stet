// Reads the file of baskets on all cores, without holding all of it in memory.
//
// The file is cut into blocks of equal size, and a line belongs to the block that it starts in. So
// any block can be read without the ones before it.
import cores
import io

const byte_order_mark: [u8] = [0xef, 0xbb, 0xbf]

// A block's text stays in its core's cache while it's parsed.
const default_block_bytes = 1 << 17

// A shard's counters are fetched into the cache once for each batch, so large ones are faster. But
// the first are small, since a block that has a new name takes more memory until it's counted.
const fewest_per_batch = 16
const most_per_batch = 256

// This much more is read with a block, which is usually enough to finish its last line.
const overhang_bytes = 1 << 11

type BlockBytes = Int where 1 <= it <= 1 << 30

pub type BasketFile { file: io.File, when_opened: io.Stat, block_bytes: BlockBytes }

// A pipe can't be read twice, and nor can a terminal.
pub type NotRegular {}

pub fn BasketFile.open(path: Path, block_bytes: BlockBytes = default_block_bytes) -> BasketFile {
  file = io.open(path)
  when_opened = file.stat()
  if when_opened.kind is :folder { fail file.error(:is_folder) }
  if when_opened.kind is not :file { fail NotRegular {} }
  BasketFile { file, when_opened, block_bytes }
}

pub fn BasketFile.size(self) -> Size { @when_opened.size }

pub fn BasketFile.block_count(self) -> Size { @size().ceil_div(@block_bytes) }

// Visits the numbers of the blocks, a batch at a time. It then fails if the file has changed since
// it was opened, because the passes' counts wouldn't belong together.
pub fn BasketFile.each_batch<E>(self, visit: fn([Int]) fails E) {
  var first = 0
  while first < @block_count() {
    size = min((first / 3).clamp(fewest_per_batch, most_per_batch), @block_count() - first)
    visit(List.filled_by(size, n => first + n))
    first += size
  }

  now = @file.stat()
  if now.size != @size() or now.modified != @when_opened.modified { fail @file.error(:changed) }
}

// Returns what `convert` makes of each block's whole lines.
pub inline fn BasketFile.map_blocks<R: Copy + Owned>(
  self,
  numbers: [Int],
  convert: concurrent fn([u8]) -> R,
) -> List<R> {
  cores.map(numbers, number => {
    (bytes, start) = @read_block(number)
    convert(bytes[start..])
  })
}

// Returns bytes that end with the block's lines, and where the first of them starts.
fn BasketFile.read_block(self, number: Size) -> (List<u8>, Size) {
  // A line starts after a line break, so each block is searched from the byte before it.
  from = max(number * @block_bytes - 1, 0)
  last = min((number + 1) * @block_bytes, @size()) - 1 - from
  var bytes = @read(from, last + overhang_bytes)
  start = if number == 0 {
    if bytes.starts_with(byte_order_mark) { byte_order_mark.size } else { 0 }
  } else {
    1 + (bytes[..last].find('\n') else return ([], 0))
  }

  // The file's last line needn't have a line break.
  var end = last + bytes[last..].find_or_end('\n')
  while end == bytes.size and from + end < @size() {
    bytes.append(@read(from + end, end))
    end += bytes[end..].find_or_end('\n')
  }

  bytes.truncate(end + 1)
  (bytes, start)
}

// Reads fewer bytes only where the file ended when it was opened.
fn BasketFile.read(self, at: Size, size: Size) -> List<u8> {
  @file.read_exact(at, min(size, @size() - at)) else fail @file.error(:changed)
}
