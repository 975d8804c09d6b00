import ./surveys { numbered }

fn busy_after(lines: [List<u8>], per_shard: BucketsPerShard, min_count: Int) -> BusyBuckets {
  var purchases = Purchases.new(), counters = Counters.new(per_shard)
  purchases.read([numbered(lines)], none)
  counters.add_pairs(purchases)
  counters.into_busy(min_count)
}

type FewProducts = u8 where it < 20

test "a frequent pair survives" (lines: List<List<FewProducts>>, size: u8, threshold: u8) {
  min_count = 1 + Int(threshold) % 4
  busy = busy_after(lines.map(line => line.map(id => u8(id))), 1 + Int(size), min_count)
  for a in 0..20 {
    for b in 0..20 {
      together = lines.count(line => line.has(u8(a)) and line.has(u8(b)))
      if a != b and together >= min_count { expect busy.may_be_frequent(u32(a), u32(b)) }
    }
  }
}

test "a rare pair is turned away, unless it shares a busy bucket" {
  lines: List<List<u8>> = [[1, 3], [1, 3], [2, 3]]
  roomy = busy_after(lines, 1000, 2)
  expect roomy.may_be_frequent(1, 3) and not roomy.may_be_frequent(2, 3)
  expect roomy.busy_count() == 1 and roomy.size() == 8000
  expect busy_after(lines, 1, 2).may_be_frequent(2, 3)
}

test "a counter doesn't wrap" {
  pair: List<u8> = [1, 2]
  busy = busy_after(List.filled(65_540, pair), 10, each(65_535, 65_540))
  expect busy.may_be_frequent(1, 2)
}

test "the hash spreads the pairs evenly" {
  // By chance alone, 32,640 pairs would fill about 25,700 of 65,536 buckets.
  busy = busy_after([List.filled_by(256, id => u8(id))], 8192, 1)
  expect 25_000 < busy.busy_count() < 26_400
}
