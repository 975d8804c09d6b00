type Small = u32 where it < 6
type Step = increment(Small, Small) | keep_due_below(Small)

fn counts_in(take table: PairTable) -> Map<Pair, Int> {
  counts = table.into_counts(_ => true)
  by_pair = Map.of(counts, entry => (entry.pair, Int(entry.count)))
  expect by_pair.size == counts.size
  by_pair
}

// The tables are tiny, so runs of slots often wrap around the end.
test "it agrees with a Map" (steps: List<Step>, extra_slots: u8) {
  max_slots = 2 + Int(extra_slots) % 20
  var table = PairTable.new(max_slots), model = Map<Pair, Int>()
  for step in steps {
    match step {
      :increment(due, offset) => if not table.is_full() {
        pair = Pair { due, other: due + 1 + offset }
        table.add(pair, 1)
        model.increment(pair)
      }
      :keep_due_below(end) => {
        table.keep_due_below(end)
        model.retain((pair, _) => pair.due < end)
      }
    }

    expect counts_in(table) == model
    expect table.is_full() == (model.size == max_slots * 3 / 4)
  }
}

test "counts survive growth and removal, and the table stays within its limit" {
  max_slots = each(511, 512, 3000)
  var table = PairTable.new(max_slots), model = Map<Pair, Int>()
  while not table.is_full() {
    pair = Pair { due: u32(model.size % 50), other: u32(50 + model.size) }
    table.add(pair, 1)
    model.increment(pair)
  }

  expect table.slots.size == max_slots and model.size == max_slots * 3 / 4
  table.keep_due_below(30)
  model.retain((pair, _) => pair.due < 30)
  for pair in model.keys() {
    table.add(pair, 1)
    model.increment(pair)
  }

  expect counts_in(table) == model
}
