import ./surveys { numbered }

test "a batch ends with the step that fills its room, or with the file" (
  sizes: List<u8>,
  room: u16,
) {
  blocks = sizes.map(size => numbered(List.filled(size % 50, [u8(1), 100].list())))
  var batches = Batches.new(blocks.size, room % 4000), waiting = List<Size>(), done = 0
  for step in blocks.chunks(2) {
    waiting.extend(step.map(block => block.bytes()))
    done += step.size
    is_due = waiting.sum() > room % 4000 or done == blocks.size
    expected: List<Size>? = if is_due { waiting.take() } else { none }
    expect batches.add(step).map(batch => batch.map(block => block.bytes())) == expected
  }

  expect batches.numbers.flatten() == List.filled_by(blocks.size, n => n)
}
