import ./purchases { shard_of }
import ./surveys { numbered, picked }

type BusyShards { shards: List<BusyBuckets> }

// The products are numbered from the end of the best sellers. Each of the first has a row of up to
// `row_width` buckets.
fn busy_after(
  lines: [List<u8>],
  scattered: Size,
  min_count: Int,
  row_width: u32 = 0,
) -> BusyShards {
  var shards = List<BusyBuckets>(), scratch = PairChunk {}
  block = numbered(lines, 64)
  widths = List.filled_by(16, id => min(u32(id), row_width))
  for shard, own in layout.by_shard(widths, layout.row_buckets(widths) + scattered) {
    var counters = Counters.new(own, min_count)
    counters.add_pairs(picked(block, shard), edit scratch)
    shards.push(counters.busy())
  }

  BusyShards { shards }
}

fn BusyShards.may_be_frequent(self, a: u32, b: u32) -> Bool {
  busy = @shards[shard_of(max(a, b))]
  busy.has(busy.layout.bucket_of(64 + max(a, b), 64 + min(a, b)))
}

fn BusyShards.busy_count(self) -> Int { @shards.sum(busy => busy.count()) }

fn BusyShards.size(self) -> Int { @shards.sum(busy => Int(busy.layout.size)) }

type FewProducts = u8 where it < 20

test "a frequent pair survives" (lines: List<List<FewProducts>>, size: u8, threshold: u8) {
  min_count = 1 + Int(threshold) % 4
  busy =
    busy_after(lines.map(line => line.map(id => u8(id))), 2 + Int(size), min_count, u32(size % 7))
  for a in 0..20 {
    for b in 0..20 {
      together = lines.count(line => line.has(u8(a)) and line.has(u8(b)))
      if a != b and together >= min_count { expect busy.may_be_frequent(u32(a), u32(b)) }
    }
  }
}

test "a rare pair is turned away, unless it shares a busy bucket" {
  lines: List<List<u8>> = [[1, 3], [1, 3], [2, 3]]
  roomy = busy_after(lines, 1000, 2)
  expect roomy.may_be_frequent(1, 3) and not roomy.may_be_frequent(2, 3)
  expect roomy.busy_count() == 1 and roomy.size() == 16_000

  // With only two buckets, product 2 or 0 has to share one with product 1.
  crowded = busy_after([[1, 3], [1, 3], [2, 3], [0, 3]], 2, 2)
  expect crowded.may_be_frequent(2, 3) or crowded.may_be_frequent(0, 3)
  expect not busy_after(lines, 2, 2, row_width: 3).may_be_frequent(2, 3)
}

test "a counter doesn't wrap" {
  pair: List<u8> = [1, 2]
  busy = busy_after(List.filled(65_540, pair), 10, each(65_535, 65_540))
  expect busy.may_be_frequent(1, 2)
}

test "a counter of each width is busy from the minimum count on" {
  pair: List<u8> = [1, u8(each(16..20))]
  min_count = each(15, 16, 255, 256)
  count = min_count + each(-1, 0, 1, 300)
  busy = busy_after(List.filled(count, pair), each(9, 100), min_count)
  expect busy.may_be_frequent(1, pair[1]) == (count >= min_count)
  expect busy.busy_count() == Int(count >= min_count)
}

test "the hash spreads the pairs evenly" {
  // By chance alone, 32,640 pairs would fill about 25,700 of 65,536 buckets. This hash can do
  // better, since it keeps one owner's partners apart.
  busy = busy_after([List.filled_by(256, id => u8(id))], 4096, 1)
  expect busy.busy_count() > 25_000
}

test "the buckets are tested 64 at a time as they are one by one" (
  words: [u64; 3],
  picks: [u8; 64],
) {
  busy = BusyBuckets { layout: layout.by_shard([], 192)[0], words: words.list() }
  buckets = picks.map(pick => u32(pick % 192))
  for k, bucket in buckets {
    expect ((busy.among(buckets) >> k) & 1 == 1) == busy.has(bucket)
  }
}
