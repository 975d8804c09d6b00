// The Park-Chen-Yu filter, for one shard. Each pair is hashed to a bucket, whose counter it may
// share with others. A pair can't be more frequent than its bucket, so one in a quiet bucket
// needn't be counted exactly.
import masks
import cpu/simd
import ./bits { is_set }
import ./layout { BucketCount, Layout, PairChunk, fetch_ahead }
import ./purchases { OwnedPair, Purchases }

// A counter stops when it's full instead of wrapping, so a full one stands for any larger count.
// The narrower the counters are, the more of them stay in the cache.
pub table Width | bits: Int | full: u16 {
  four          | 4         | 0xf
  eight         | 8         | 0xff
  sixteen       | 16        | 0xffff
}

pub fn Width.for_count(min_count: Int) -> Width {
  if min_count <= 0xf { :four } else if min_count <= 0xff { :eight } else { :sixteen }
}

// A byte holds two counters of four bits, with the first in its low half.
pub type Counters {
  pub readonly layout: Layout,
  pub readonly min_count: Int,
  bytes: List<u8>,
  pub readonly scattered_pairs: Size = 0,  // How many were added outside the rows.
  pub readonly added: ProofOnly<List<OwnedPair>> = proof_only([]),
}
  claim @bytes.size == (@layout.size * Width.for_count(@min_count).bits).ceil_div(8)
  claim has_counted(@bytes, Width.for_count(@min_count), @layout, @added)

spec fn counter_of(bytes: [u8], width: Width, bucket: Int) -> Int {
  match width {
    :four => if bucket % 2 == 0 {
      byte_at(bytes, bucket / 2) % 16
    } else {
      byte_at(bytes, bucket / 2) / 16
    }
    :eight => byte_at(bytes, bucket)
    :sixteen => byte_at(bytes, 2 * bucket) + 256 * byte_at(bytes, 2 * bucket + 1)
  }
}

spec fn byte_at(bytes: [u8], at: Int) -> Int { Int(bytes.get(at) else 0) }

// Each counter is the number of these pairs that are in its bucket, unless it's full.
spec fn has_counted(bytes: [u8], width: Width, layout: Layout, pairs: [OwnedPair]) -> Bool {
  every bucket in 0..layout.size {
    counter_of(bytes, width, bucket) == min(layout.load(bucket, pairs), width.full)
  }
}

// One bit for each bucket, which is set if a frequent pair could be in it.
pub type BusyBuckets { pub readonly layout: Layout, pub readonly words: List<u64> }
  claim @words.size == @layout.size.ceil_div(64)

// Returns how much this many counters take, together with their bits.
pub fn bytes_for(count: BucketCount, width: Width) -> Int {
  (count * width.bits).ceil_div(8) + count.ceil_div(64) * 8
}

// What they take at their peak, when their bits have just been made.
pub spec fn Counters.peak_bytes(self) -> Int { @bytes.size + 8 * @layout.size.ceil_div(64) }

pub fn BusyBuckets.bytes(self) -> Size { 8 * @words.size }

pub fn Counters.new(take layout: Layout, min_count: Int) -> Counters {
  claim result.peak_bytes() == bytes_for(layout.size, Width.for_count(min_count))
  claim result.added.size == 0 and result.min_count == min_count

  size = (layout.size * Width.for_count(min_count).bits).ceil_div(8)
  Counters { layout, min_count, bytes: List.filled(size, u8(0)) }
}

// Adds the pair of each purchase with each of its partners.
pub simd fn Counters.add_pairs(edit self, purchases: Purchases, edit chunk: PairChunk) {
  claim @added == old @added + purchases.pairs() and @min_count == old @min_count

  (width, rows_end) = (Width.for_count(@min_count), @layout.rows_end())
  edit bytes = @bytes[..]
  var progress = @layout.start(purchases)
  while progress.purchases < purchases.list.size {
    invariant bytes.size == old @bytes.size
    invariant has_counted(bytes, width, @layout, @added + progress.pairs_done(purchases))

    size = @layout.next_chunk(purchases, edit progress, edit chunk, false)
    proof layout.loads_are_listed(chunk, @layout, false)
    @scattered_pairs += chunk.buckets[..size].count(bucket => bucket >= rows_end)

    // Each width gets its own copy of the loop.
    match width {
      :four => add_chunk(edit bytes, chunk.buckets, size, :four)
      :eight => add_chunk(edit bytes, chunk.buckets, size, :eight)
      :sixteen => add_chunk(edit bytes, chunk.buckets, size, :sixteen)
    }
  }

  @added = proof_only(@added + purchases.pairs())
}

inline fn add_chunk(edit bytes: [u8], buckets: [u32], size: Size, width: Width) {
  require size + fetch_ahead <= buckets.size
  claim every bucket: u32 {
    counter_of(bytes, width, bucket)
      == min(counter_of(old bytes, width, bucket) + buckets[..size].count_of(bucket), width.full)
  }

  for bucket in buckets[..fetch_ahead] { bytes.prefetch(Int(bucket) * width.bits / 8) }
  for n in 0..size {
    bytes.prefetch(Int(buckets[n + fetch_ahead]) * width.bits / 8)
    increment(edit bytes, buckets[n], width)
  }
}

inline fn increment(edit bytes: [u8], bucket: u32, width: Width) {
  claim every other: u32 {
    counter_of(bytes, width, other)
      == min(counter_of(old bytes, width, other) + Int(other == bucket), width.full)
  }

  at = Int(bucket) * width.bits / 8
  match width {
    :four => bytes[at] = half_incremented[bucket % 2][bytes[at]]
    :eight => bytes[at] = u8(incremented(bytes[at], width))
    :sixteen => bytes.store_le16(at, incremented(bytes.load_le16(at), width))
  }
}

inline fn incremented(counter: u16, width: Width) -> u16 {
  counter + u16(Int(counter < width.full))
}

// For each half of a byte, what each byte becomes when that half's counter is incremented.
const half_incremented: [[u8; 256]; 2] = [halves_incremented(0), halves_incremented(1)]

fn halves_incremented(half: Int) -> [u8; 256] {
  var results = [u8(0); 256]
  for byte in 0..256 { results[byte] = with_half_incremented(u8(byte), half == 1) }
  results
}

fn with_half_incremented(byte: u8, is_high: Bool) -> u8 {
  // The other counter stays as it was.
  claim Int(result) % 16 == (if is_high { Int(byte) % 16 } else { min(Int(byte) % 16 + 1, 15) })
  claim Int(result) / 16 == (if is_high { min(Int(byte) / 16 + 1, 15) } else { Int(byte) / 16 })

  (low, high) = (u16(byte % 16), u16(byte / 16))
  u8(
    if is_high { 16 * incremented(high, :four) + low } else { 16 * high + incremented(low, :four) }
  )
}

pub inline fn is_busy(counter: u16, min_count: Int, width: Width) -> Bool {
  counter >= u16(min_count.clamp(0, width.full))
}

// Keeps one bit of each counter.
pub simd fn Counters.busy(self) -> BusyBuckets {
  // No frequent pair is missed.
  claim every pair: OwnedPair {
    if @added.count_of(pair) >= @min_count { result.lets_through(pair) }
  }

  // A bucket that too few pairs were added to keeps them out.
  claim every bucket in 0..@layout.size {
    result.is_set(bucket) == (@layout.load(bucket, @added) >= min(@min_count, 0xffff))
  }

  claim result.layout == @layout

  words = busy_words(@bytes, @layout.size, @min_count, Width.for_count(@min_count))

  BusyBuckets { layout: @layout, words }
}

inline fn busy_words(bytes: [u8], count: BucketCount, min_count: Int, width: Width) -> List<u64> {
  proved require bytes.size == (count * width.bits).ceil_div(8)
  claim result.size == count.ceil_div(64) and marks_busy(result, bytes, count, min_count, width)

  step = 8 * width.bits
  var words = List.filled(count.ceil_div(64), u64(0)), padded = [u8(0); 128]
  for n in 0..bytes.size / step {
    invariant words.size == count.ceil_div(64)
      and marks_busy(words, bytes, 64 * n, min_count, width)

    words[n] = busy_bits(bytes.chunk(n, step), min_count, width)
  }

  if bytes.size % step > 0 {
    rest = bytes.last_items(bytes.size % step)
    padded[..rest.size].copy_from(rest)
    spec first = 64 * (words.size - 1)
    prove bytes.size / step == words.size - 1
    prove every bucket in first..count {
      counter_of(padded, width, bucket - first) == counter_of(bytes, width, bucket)
    }

    words[words.size - 1] = busy_bits(padded, min_count, width)
  }

  words
}

spec fn marks_busy(words: [u64], bytes: [u8], count: Int, min_count: Int, width: Width) -> Bool {
  count <= 64 * words.size and every bucket in 0..count {
    has_bit(words[bucket / 64], bucket % 64)
      == (counter_of(bytes, width, bucket) >= min(min_count, width.full))
  }
}

// Returns the bits of the first 64 counters.
inline fn busy_bits(bytes: [u8], min_count: Int, width: Width) -> u64 {
  claim every k in 0..64 {
    has_bit(result, k) == (counter_of(bytes, width, k) >= min(min_count, width.full))
  }

  match width {
    :four => {
      own = bytes[..32]
      low = masks.bitmask_x32(k => is_busy(own[k] % 16, min_count, :four))
      high = masks.bitmask_x32(k => is_busy(own[k] / 16, min_count, :four))
      spread(low) | (spread(high) <<% 1)
    }
    :eight => {
      own = bytes[..64]
      masks.bitmask_x64(k => is_busy(own[k], min_count, :eight))
    }
    :sixteen => masks.bitmask_x64(k => is_busy(bytes.load_le16(2 * k), min_count, :sixteen))
  }
}

// Moves each bit k to bit 2k.
inline fn spread(bits: u32) -> u64 {
  claim every k in 0..64 { has_bit(result, k) == (k % 2 == 0 and has_bit(bits, k / 2)) }

  var word = u64(bits)
  word = (word | (word <<% 16)) & 0x0000_ffff_0000_ffff
  word = (word | (word <<% 8)) & 0x00ff_00ff_00ff_00ff
  word = (word | (word <<% 4)) & 0x0f0f_0f0f_0f0f_0f0f
  word = (word | (word <<% 2)) & 0x3333_3333_3333_3333
  (word | (word <<% 1)) & 0x5555_5555_5555_5555
}

pub spec fn BusyBuckets.is_set(self, bucket: Int) -> Bool { is_set(@words, bucket) }

pub spec fn BusyBuckets.lets_through(self, pair: OwnedPair) -> Bool {
  @is_set(@layout.bucket(pair))
}

// Returns false only if each of the bucket's pairs is in fewer baskets than the minimum count.
pub inline fn BusyBuckets.has(self, bucket: u32) -> Bool {
  claim result == @is_set(bucket)

  (@word(bucket) >> Int(bucket & 63)) & 1 == 1
}

// Returns the 64 bits that the bucket's is among.
pub inline fn BusyBuckets.word(self, bucket: u32) -> u64 { @words[bucket >> 6] }

// Visits the busy buckets in start..end, in order.
pub inline fn BusyBuckets.each_in(self, start: u32, end: u32, visit: fn(u32)) {
  for first in Int(start & ~63)..Int(end) by 64 {
    var bits = @word(u32(first))
    while bits != 0 {
      bucket = u32(first + masks.first_set_bit(bits))
      if start <= bucket < end { visit(bucket) }
      bits = masks.clear_first_set_bit(bits)
    }
  }
}

pub inline fn BusyBuckets.prefetch(self, bucket: u32) { @words.prefetch(bucket >> 6) }

// Returns a bit for each of 64 buckets, which is set if it's busy.
pub inline fn BusyBuckets.among(self, buckets: [u32]) -> u64 {
  require buckets.size == 64
  claim every k in 0..64 { has_bit(result, k) == @is_set(buckets[k]) }

  simd.enable_gathers()
  all_words = @words[..]
  var found: u64 = 0
  for step in 0..4 {
    some_buckets = buckets[16 * step..16 * step + 16]
    var at = [u32(0); 16], words = [u64(0); 16]
    for k in 0..16 { at[k] = some_buckets[k] >> 6 }
    for k in 0..16 { words[k] = all_words[Int(at[k])] }
    found |= u64(masks.bitmask_x16(k => (words[k] >> Int(some_buckets[k] & 63)) & 1 == 1))
      << (16 * step)
  }

  found
}

pub simd fn BusyBuckets.count(self) -> Int { @words.sum(word => word.count_ones()) }

// Returns how many of the buckets after the rows are busy, give or take a word of them.
pub simd fn BusyBuckets.scattered_count(self) -> Int {
  @words[@layout.rows_end() / 64..].sum(word => word.count_ones())
}
