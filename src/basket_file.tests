import system { FakeDisk }
import tasks

with Fs, Disk, FileInfo, FileControl = FakeDisk.new()

fn BasketFile.first_pass(edit self) -> List<Text> {
  var blocks = List<Text>()
  for numbers in @steps() {
    blocks.append(@read_first(numbers, block => block.utf8_lossy()))
  }

  @fail_if_changed()
  blocks
}

fn blocks_of(text: Str, block_bytes: Size) -> List<Text> {
  io.save("baskets", text)
  var file = BasketFile.open("baskets", block_bytes)
  blocks = file.first_pass()
  expect file.read_again(file.steps().flatten(), block => block.utf8_lossy()) == blocks
  blocks.filter(block => not block.is_empty())
}

// Returns a file of two blocks.
fn after_first_pass() -> BasketFile {
  io.save("baskets", "a,b\nc,d\n")
  var file = BasketFile.open("baskets", 4)
  _ = file.first_pass()
  _ = tasks.sleep(1s)  // A file's time goes up in steps, and reading takes no simulated time.
  file
}

test "the blocks are whole lines, and add up to the file" (line_sizes: List<u8>, block_bytes: u8) {
  text = line_sizes.map(size => "ç".repeat(size % 20)).join("\n")
  blocks = blocks_of(text, 1 + Int(block_bytes) % 32)
  expect blocks.join("") == text
  for number in 1..blocks.size { expect blocks[number - 1].ends_with("\n") }
}

test "a line may go on for long after its block" {
  long = "a".repeat(each(overhang_bytes + 95..overhang_bytes + 100))
  longer = "b".repeat(10 * overhang_bytes)
  expect blocks_of("x\n{long}\n{longer}", 100) == ["x\n{long}\n", longer]
}

test "a pass fails if the file has changed since it was opened" {
  file = after_first_pass()
  writer = io.open_to_write("baskets")
  match each(0..3) {
    0 => writer.add("e\n")
    1 => writer.resize(4)
    else => writer.write_at(0, "x")
  }

  expect file.fail_if_changed() fails io.Error { reason: :changed, .. }
}

test "a change to any byte is noticed, even if the time is put back" {
  file = after_first_pass()
  io.open_to_write("baskets").write_at(each(0..8), "x")
  file_details.set_times("baskets", file.when_opened.modified, file.when_opened.accessed)
  expect file.read_again([0, 1], block => block.size) fails io.Error { reason: :changed, .. }
  expect file.fail_if_changed() fails io.Error { reason: :changed, .. }
}

test "a first pass that's made again has to read the same text" {
  var file = after_first_pass()
  expect file.first_pass() == ["a,b\n", "c,d\n"]
  io.open_to_write("baskets").write_at(each(0..8), "x")
  expect file.read_first([0, 1], block => block.size) fails io.Error { reason: :changed, .. }
}

test "a new name or mode isn't a change" {
  file = after_first_pass()
  if each(false, true) { io.rename("baskets", "old") } else { file_details.chmod("baskets", 0o400) }
  expect file.fail_if_changed() succeeds
}

test "a failed read isn't taken for the end of the file" {
  io.save("baskets", "a,b\nc,d\n")
  file = BasketFile.open("baskets", 4)
  _ = file.peek([0], block => block.size)
  Disk.read_at.answer_next(:failed(:denied))
  expect file.peek([1], block => block.size) fails io.Error { reason: :denied, .. }
}

test "a file is read whole or refused, whatever size the system gives" {
  text = "a,b\nc,d\n"
  io.save("baskets", text)
  size = each(0..12)
  metadata = unix.Metadata { ..file_details.metadata_of(io.open("baskets")), size }
  for _ in 0..2 { FileInfo.stat_of.answer_next(:ok(metadata)) }
  found = {
    var file = BasketFile.open("baskets", 4)
    file.first_pass().join("")
  } catch _ {
    "refused"
  }

  expect found == if size == text.size { text } else { "refused" }
}
