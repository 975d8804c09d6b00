import ./surveys { numbered }

fn batch_of(size: Size) -> List<Baskets> { [numbered(List.filled(size, [u8(1), 100].list()))] }

fn contents(batch: [Baskets]) -> List<(Int, u64, List<u32>)> {
  var baskets = List<(Int, u64, List<u32>)>()
  for number, block in batch {
    block.each((bits, others) => baskets.push((number, bits, copy others)))
  }

  baskets
}

test "it gives back an unbroken run of the first batches, as many as fit" (
  sizes: List<u8>,
  room: u16,
  later_room: u16,
) {
  batches = sizes.map(size => batch_of(size % 50))
  var kept = Kept.new(room % 4000)
  for batch in batches { kept.add_if_it_fits(batch) }
  expect kept.bytes <= room % 4000
  kept.trim(later_room % 4000)

  var total = 0
  for batch in batches {
    total += bytes_in(batch)
    fits = total <= min(room % 4000, later_room % 4000)
    expect kept.next().map(given => contents(given)) == (if fits { contents(batch) } else { none })
  }

  expect kept.bytes == 0
}
