import ./counted { new_counts }
import ./lines { parse }
import ./surveys { survey_of }

type Product = u8 where it < 12

// The names are letters, so a frequent product's id depends on which others are frequent.
fn letter(product: u8) -> Text { "{Char('a' + product)}" }

// Makes as many passes as it takes, and returns how many that was. Each pass has to find exactly
// the frequent pairs that have a product in its range.
fn check_passes(
  lines: [List<u8>],
  min_count: Int,
  plan: Plan,
  room: Size = 0,
  decoy_count: Size = 0,
  strips: Size = 20,
) -> Int {
  blocks = lines.chunks(3).map(some_lines => {
    some_lines.map(line => line.map(letter).join(",")).join("\n")
  })

  survey = survey_of(blocks, min_count, 2, decoy_count, strips)
  products = survey.frequent.map(id => survey.catalog.name(id)[0] - 'a')

  var first = 0, end = products.size, passes = 0
  while first < products.size {
    var pass = ExactPass.new(survey, new_counts(survey, room), plan, first, end)
    for block in blocks {
      pass.add([Baskets.of(parse(block, ',', survey.catalog))], survey)
    }

    found = pass.finish(min_count)
    expect found.first == first and found.end > first

    var expected = List<(Int, Int, Int)>()
    for a in 0..products.size {
      for b in a + 1..products.size {
        together = lines.count(line => line.has(products[a]) and line.has(products[b]))
        if together >= min_count and (first <= a < found.end or first <= b < found.end) {
          expected.push((a, b, together))
        }
      }
    }

    expect pairs_in(found, survey, min_count) == expected
    (first, end) = (found.end, next_end(survey, first, found.end))
    passes += 1
  }

  passes
}

// Returns each pair once, as its places and its count.
fn pairs_in(found: Counted, survey: Survey, min_count: Int) -> List<(Int, Int, Int)> {
  var pairs = List<(Int, Int, Int)>()
  for list in found.lists {
    list.each(
      (pair, count) => pairs.push((min(pair.due, pair.other), max(pair.due, pair.other), count))
    )
  }

  for place in found.first..found.end {
    found.each_outside_tables(survey.frequent[place], survey, (other, count) => {
      other_place = Int(survey.places[other])
      if count >= min_count and not found.first <= other_place < place {
        pairs.push((min(place, other_place), max(place, other_place), count))
      }
    })
  }

  pairs.sorted()
}

test "each pass is exact for its range" (
  lines: List<List<Product>>,
  threshold: u8,
  shape: u8,
  room: u16,
  mix: u8,
) {
  plan = Plan {
    table_count: 1 << (Int(shape) % 5),
    slots_per_table: 16 + Int(shape) % 8,
    spare_slots: 0,
  }

  // Some, all or none of the products are best sellers, and few or all are covered by counts.
  _ = check_passes(
    lines.map(line => line.map(id => u8(id))),
    1 + Int(threshold) % 3,
    plan,
    room: room % (if mix < 64 { 16 } else { 1500 }),
    decoy_count: [0, 56, 60, 64][mix % 4],
    strips: Int(mix / 4) % 8,
  )
}

test "there are extra passes only if the survivors don't fit" {
  // Twelve products make 66 pairs.
  lines = List.filled(7, List.filled_by(12, product => u8(product)))
  expect check_passes(lines, 7, Plan { table_count: 1, slots_per_table: 90, spare_slots: 0 }) == 1
  expect check_passes(lines, 7, Plan { table_count: 1, slots_per_table: 88, spare_slots: 0 }) == 2
  expect check_passes(lines, 7, Plan { table_count: 1, slots_per_table: 16, spare_slots: 0 }) == 12
}

test "a pair in a quiet bucket never enters a table" {
  block = "a,b\na,b\na,c\nb,c\n"
  survey = survey_of([block], 2, 1000, each(0, 64))
  plan = Plan { table_count: 1, slots_per_table: 16, spare_slots: 0 }
  var pass = ExactPass.new(survey, new_counts(survey, each(0, 2000)), plan, 0, 3)
  pass.add([Baskets.of(parse(block, ',', survey.catalog))], survey)
  expect survey.frequent.size == 3
  expect pairs_in(pass.finish(1), survey, 1) == [(0, 1, 2)]
}
