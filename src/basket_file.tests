import system { FakeDisk }
import tasks

with Fs, Disk, FileInfo, FileControl = FakeDisk.new()

fn BasketFile.blocks(self) -> List<Text> {
  var blocks = List<Text>()
  @each_batch(numbers => blocks.append(@map_blocks(numbers, block => block.utf8_lossy())))
  blocks
}

fn blocks_of(text: Str, block_bytes: Size) -> List<Text> {
  io.save("baskets", text)
  BasketFile.open("baskets", block_bytes).blocks().filter(block => not block.is_empty())
}

test "the blocks are whole lines, and add up to the file" (line_sizes: List<u8>, block_bytes: u8) {
  text = line_sizes.map(size => "ç".repeat(size % 20)).join("\n")
  blocks = blocks_of(text, 1 + Int(block_bytes) % 32)
  expect blocks.join("") == text
  for number in 1..blocks.size { expect blocks[number - 1].ends_with("\n") }
}

test "a line may go on for long after its block" {
  long = "a".repeat(each(overhang_bytes + 95..overhang_bytes + 100))
  longer = "b".repeat(10 * overhang_bytes)
  expect blocks_of("x\n{long}\n{longer}", 100) == ["x\n{long}\n", longer]
}

test "a byte-order mark is dropped from the start of the file" {
  expect blocks_of("\u{feff}a\n\u{feff}b", each(1..12)).join("") == "a\n\u{feff}b"
  expect blocks_of("\u{feff}", each(1..5)).join("") == ""
}

test "a pass fails if the file has changed since it was opened" {
  io.save("baskets", "a,b\nc,d\n")
  file = BasketFile.open("baskets")
  _ = file.blocks()

  _ = tasks.sleep(1s)  // A file's time goes up in steps, and reading takes no simulated time.
  writer = io.open_to_write("baskets")
  match each(0..3) {
    0 => writer.add("e\n")
    1 => writer.resize(4)
    else => writer.write_at(0, "x")
  }

  expect file.blocks() fails io.Error { reason: :changed, .. }
}

test "a failed read isn't taken for the end of the file" {
  io.save("baskets", "a,b\nc,d\n")
  file = BasketFile.open("baskets", 4)
  _ = file.map_blocks([0], block => block.size)
  Disk.read_at.answer_next(:failed(:denied))
  expect file.map_blocks([1], block => block.size) fails io.Error { reason: :denied, .. }
}
