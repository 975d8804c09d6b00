import ./best_seller_pairs
import ./range_table { RangeTable }
import ./surveys { numbered, picked, survey_of }
import ./survivors

// Product 16 is a best seller and 80 isn't. They're both in shard 0.
test "a strip's counter doesn't wrap, and its exact count goes past 16 bits" {
  owner = each(16, 80)
  (count, min_count) = each((254, 255), (255, 255), (256, 2), (300, 301), (66_000, 66_000))
  block = numbered(List.filled(count, [3, u8(owner)].list()))
  (purchases, together) = (picked(block, 0), best_seller_pairs.count([block]))
  var strips = Strips.new(10)
  strips.add(purchases)
  strips.add_together(together, 0)

  busy = strips.busy(min_count)
  survives = count >= min(min_count, 255)
  expect busy.partners(u32(owner)) == (if survives { 1 << 3 } else { 0 })
  expect busy.count() == Int(survives)

  var counts = StripCounts.new(each(busy, Strips.new(0).busy(1)), 0, 10, each(0, 2000))
  survey = survey_of([List.filled_by(81, id => id.zero_pad(2)).join(",")], 1)  // Places are ids.
  var table = RangeTable.new(16, 7, 0, 81), elsewhere = List<(u32, u32, Int)>()
  survivors.count_with_best_sellers(edit counts, edit table, purchases, busy, survey)
  survivors.count_together(edit counts, edit table, together, 0, busy, survey)
  table.into_counts(1).each((pair, amount) => elsewhere.push((pair.other, pair.due, amount)))
  expect elsewhere.all(pair => pair.0 == u32(owner) and pair.1 == 3)
  var covered = 0, as_partner = 0
  counts.each_of(u32(owner), (partner, amount) => { covered += amount * Int(partner == 3) })
  counts.each_with(3, 0, busy, (of, amount) => { as_partner += amount * Int(of == u32(owner)) })
  expect as_partner == covered
  expect covered + elsewhere.sum(pair => pair.2) == (if survives { count } else { 0 })
}

test "strips are given only as far as they have enough survivors" {
  busy = BusyStrips { bits: [0b111, 0, 0b11, 0, 0, 0, 1] }
  counts = StripCounts.new(busy, 0, 7, 10_000)
  expect counts.bytes() == 3 * 128 and counts.left_out == 1
  expect StripCounts.new(busy, 0, 7, 255).left_out == 3
}
