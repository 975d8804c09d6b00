type Small = u32 where it < 6
type Step = increment(Small, Small) | keep_due_below(Small)

fn counts_in(take table: PairTable) -> Map<Pair, Int> {
  counts = table.into_counts(0)
  var by_pair = Map<Pair, Int>()
  counts.each((pair, count) => { by_pair[pair] = count })
  expect by_pair.size == counts.size()
  by_pair
}

// The tables are tiny, so runs of slots often wrap around the end. Wide places leave a count
// two bits of its slot, or none.
test "it agrees with a Map" (steps: List<Step>, extra_slots: u8, bits: u8) {
  max_slots = 2 + Int(extra_slots) % 20
  var table = PairTable.new(max_slots, [4, 31, 32][bits % 3]), model = Map<Pair, Int>()
  for step in steps {
    match step {
      :increment(due, offset) => if not table.is_full() {
        pair = Pair { due, other: due + 1 + offset }
        table.add(pair, 1)
        model.increment(pair)
      }
      :keep_due_below(end) => {
        table.keep_due_below(end)
        model.retain((pair, _) => pair.due < end)
      }
    }

    expect counts_in(table) == model
    expect table.is_full() == (model.size == max_slots * 3 / 4)
  }
}

test "counts survive growth and removal, and the table stays within its limit" {
  max_slots = each(511, 512, 3000)
  var table = PairTable.new(max_slots, each(12, 32)), model = Map<Pair, Int>()
  while not table.is_full() {
    pair = Pair { due: u32(model.size % 50), other: u32(50 + model.size) }
    table.add(pair, 1)
    model.increment(pair)
  }

  expect table.slots.words.size == max_slots and model.size == max_slots * 3 / 4
  table.keep_due_below(30)
  model.retain((pair, _) => pair.due < 30)
  for pair in model.keys() {
    table.add(pair, 1)
    model.increment(pair)
  }

  expect counts_in(table) == model
}

test "the highest places and large counts are kept whole" {
  bits = each(1, 16, 24, 32)
  pair = Pair { due: u32((1 << bits) - 1), other: u32((1 << bits) - 2) }
  var table = PairTable.new(10, bits)
  for _ in 0..3 { table.add(pair, u32.max_value()) }
  total = 3 * Int(u32.max_value())
  expect counts_in(table) == Map.of_pairs([(pair, total)])
  expect table.into_counts(total).size() == 1 and table.into_counts(total + 1).size() == 0
}
