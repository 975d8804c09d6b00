import system { FakeDisk }

with Fs, Disk, FileInfo, FileControl = FakeDisk.new()

fn blocks_of(text: Str, block_bytes: Size) -> List<Text> {
  io.save("baskets", text)
  var blocks = List<Text>()
  BasketFile.open("baskets").each_block(block => blocks.push(block.utf8_lossy()), block_bytes)
  blocks
}

test "the blocks are whole lines, and add up to the file" (line_sizes: List<u8>, block_bytes: u8) {
  text = line_sizes.map(size => "ç".repeat(size % 20)).join("\n")
  blocks = blocks_of(text, 1 + Int(block_bytes) % 32)
  expect blocks.join("") == text
  for number in 1..blocks.size { expect blocks[number - 1].ends_with("\n") }
}

test "a byte-order mark is dropped from the start of the file" {
  expect blocks_of("\u{feff}a\n\u{feff}b", each(1..12)).join("") == "a\n\u{feff}b"
  expect blocks_of("\u{feff}", each(1..5)).join("") == ""
}

test "a pass fails if the file has changed since it was opened" {
  io.save("baskets", "a,b\nc,d\n")
  file = BasketFile.open("baskets")
  file.each_block(_ => {})

  writer = io.open_to_write("baskets")
  match each(0..3) {
    0 => writer.add("e\n")
    1 => writer.resize(4)
    else => writer.write_at(0, "x")
  }

  expect file.each_block(_ => {}) fails io.Error { reason: :changed, .. }
}

test "a failed read isn't taken for the end of the file" {
  io.save("baskets", "a,b\nc,d\n")
  file = BasketFile.open("baskets")
  expect file.each_block(
    _ => Disk.read_at_yielding.answer_next(:failed(:denied)),
    4,
  ) fails io.Error { reason: :denied, .. }
}
