import ./surveys { survey_of }

// Returns a shard's buckets for 100 products, whose pairs survive only if both numbers are even.
fn busy_buckets() -> BusyBuckets {
  all = List.filled_by(100, n => "{n}").join(",")
  evens = List.filled_by(50, n => "{2 * n}").join(",")
  survey_of(["{all}\n{all}\n{all}", evens], 4, decoy_count: 64).busy[2]
}

fn RowCounts.get(self, bucket: u32, busy: BusyBuckets) -> Size? {
  var found: Size? = none
  @each_in_column([Row { start: 0, width: bucket + 1 }], bucket, busy, (_, count) => {
    found = count
  })

  found
}

test "each survivor that fits has its own counter" (room: u8, picks: List<u16>) {
  busy = busy_buckets()
  var rows = RowCounts.new(busy, 4 * Int(room)), covered = List<u32>()
  expect rows.bytes() <= 4 * Int(room)
  for bucket in 0..rows.end {
    if busy.has(bucket) { covered.push(bucket) } else { expect rows.get(bucket, busy) is none }
  }

  if covered.is_empty() { return }
  added = picks.map(pick => covered[Int(pick) % covered.size])
  var visited = List<(u32, Int)>()
  rows.increment_each(added.map(bucket => rows.fetch_counter(bucket, busy)))
  rows.each_in(3, 1000, busy, (position, count) => visited.push((3 + position, count)))
  expected = covered.map(bucket => (bucket, added.count(other => other == bucket)))
  expect visited == expected.filter(((bucket, _)) => bucket >= 3)
  for (bucket, count) in expected { expect rows.get(bucket, busy) == count }
}

test "a count goes on past 16 bits" {
  busy = busy_buckets()
  var rows = RowCounts.new(busy, 1000)
  expect rows.end == busy.layout.rows_end()
  count = each(65_535, 65_536, 200_000)
  buckets = List.filled(count, u32(2)) + [4, 0]
  rows.increment_each(buckets.map(bucket => rows.fetch_counter(bucket, busy)))
  expect [0, 2, 4].map(bucket => rows.get(u32(bucket), busy)) == [1, count, 1]
}

test "a column may have more rows than are fetched at once" {
  busy = busy_buckets()
  var rows = RowCounts.new(busy, 1000), visited = List<(Int, Int)>()
  rows.increment_each([rows.fetch_counter(2, busy)])
  column = List.filled_by(each(64, 65, 200), n => Row { start: u32(n % 2), width: 3 })
  rows.each_in_column(column, 2, busy, (index, count) => visited.push((index, count)))
  expect visited == List.filled_by(column.size.ceil_div(2), n => (2 * n, 1))
}
