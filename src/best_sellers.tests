import ./purchases { shard_count }
import ./surveys { numbered }

// Product 8 is a best seller and 72 isn't. They're both in shard 0.
test "a strip's counter doesn't wrap, and its exact count goes past 16 bits" {
  owner = each(8, 72)
  (count, min_count) = each((254, 255), (255, 255), (256, 2), (300, 301), (66_000, 66_000))
  var purchases = Purchases.new()
  var strips = Strips.new(10)
  var product_counts = List<Size>.filled(10, 0)
  purchases.read([numbered(List.filled(count, [3, u8(owner)].list()))], none)
  strips.add(purchases, 0, edit product_counts)
  expect product_counts[owner / shard_count] == count and product_counts.sum() == count

  busy = strips.busy(min_count)
  survives = count >= min(min_count, 255)
  expect busy.partners(u32(owner)) == (if survives { 1 << 3 } else { 0 })
  expect busy.count() == Int(survives)

  var counts = StripCounts.new(10, each(0, 2000)), total = 0
  counts.add(purchases, 0, busy, (of, partner, amount) => {
    expect of == u32(owner) and partner == 3
    total += amount
  })

  if counts.covers(u32(owner)) { total += counts.get(u32(owner), 3) }
  expect total == (if survives { count } else { 0 })
}
