// The Park-Chen-Yu filter. Each pair is hashed to a bucket, whose counter it shares with others. A
// pair can't be more frequent than its bucket, so one in a quiet bucket needn't be counted exactly.
import ./catalog { ProductId }
import ./purchases { Purchases, shard_count, shard_of }

// A counter stops here instead of wrapping, so a full one stands for any larger count.
const full: u16 = 0xffff

// The counters are too large for the cache, so this many are fetched ahead of their updates.
const batch_size = 256

pub type BucketsPerShard = Int where 1 <= it <= 1 << 48

pub type Counters { per_shard: BucketsPerShard, counts: List<u16> }

// One bit for each bucket, which is set if a frequent pair could be in it.
pub type BusyBuckets { per_shard: BucketsPerShard, words: List<u64> }

pub fn Counters.new(per_shard: BucketsPerShard) -> Counters {
  Counters { per_shard, counts: List.filled(per_shard * shard_count, u16(0)) }
}

// Adds every pair in the batch.
pub fn Counters.add_pairs(edit self, purchases: Purchases) {
  @counts.parallel_chunks(@per_shard, (first, edit counts) => {
    add_shard_pairs(edit counts, purchases, first / counts.size)
  })
}

fn add_shard_pairs(edit counts: [u16], purchases: Purchases, shard: Int) {
  var batch = [0; batch_size], size = 0
  purchases.each(shard, (owner, partners) => {
    for partner in partners {
      bucket = bucket_in_shard(owner, partner, counts.size)
      counts.prefetch(bucket)
      batch[size] = bucket
      size += 1
      if size == batch_size {
        add_batch(edit counts, batch)
        size = 0
      }
    }
  })

  add_batch(edit counts, batch[..size])
}

fn add_batch(edit counts: [u16], buckets: [Int]) {
  for bucket in buckets { counts[bucket] = incremented(counts[bucket]) }
}

inline fn incremented(counter: u16) -> u16 { counter + u16(Int(counter < full)) }

inline fn is_busy(counter: u16, min_count: Int) -> Bool { counter >= min(min_count, Int(full)) }

// What a counter holds after some number of pairs have been added to it.
spec fn counter_after(pairs: Int) -> u16 { u16(pairs.clamp(0, 0xffff)) }

pub proof fn a_counter_never_hides_a_frequent_pair(pairs: Size, min_count: Int) {
  claim counter_after(0) == 0 and incremented(counter_after(pairs)) == counter_after(pairs + 1)
  claim if pairs >= min_count { is_busy(counter_after(pairs), min_count) }

  // Nor does it let everything through.
  claim if pairs < min_count <= 0xffff { not is_busy(counter_after(pairs), min_count) }
}

// Keeps one bit of each counter, and frees the rest.
pub fn Counters.into_busy(take self, min_count: Int) -> BusyBuckets {
  var words = List.filled(@counts.size.ceil_div(64), u64(0))
  words.parallel_chunks(4096, (first, edit part) => {
    for i, edit word in part {
      word = busy_bits(@counts.chunk_up_to(first + i, 64), min_count)
    }
  })

  BusyBuckets { per_shard: @per_shard, words }
}

fn busy_bits(counts: [u16], min_count: Int) -> u64 {
  require counts.size <= 64

  var bits: u64 = 0
  for i, counter in counts { bits |= u64(Int(is_busy(counter, min_count))) << i }
  bits
}

// Returns false only for a pair that's in fewer baskets than the minimum count.
pub inline fn BusyBuckets.may_be_frequent(self, a: ProductId, b: ProductId) -> Bool {
  bucket = @bucket_of(a, b)
  (@words[bucket >> 6] >> (bucket & 63)) & 1 == 1
}

pub inline fn BusyBuckets.prefetch(self, a: ProductId, b: ProductId) {
  @words.prefetch(@bucket_of(a, b) >> 6)
}

inline fn BusyBuckets.bucket_of(self, a: ProductId, b: ProductId) -> Int {
  owner = max(a, b)
  shard_of(owner) * @per_shard + bucket_in_shard(owner, min(a, b), @per_shard)
}

pub fn BusyBuckets.size(self) -> Int { @per_shard * shard_count }

pub fn BusyBuckets.busy_count(self) -> Int { @words.sum(word => word.count_ones()) }

inline fn bucket_in_shard(owner: ProductId, partner: ProductId, per_shard: Size) -> Int {
  mixed = ((u64(owner) << 32) | u64(partner)) *% 0x9e37_79b9_7f4a_7c15
  hash = (mixed ^ (mixed >> 32)) *% 0xd6e8_feb8_6659_fd93
  Int(hash.mul_high(u64(per_shard)))
}
