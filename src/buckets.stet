// The Park-Chen-Yu filter, for one shard. Each pair is hashed to a bucket, whose counter it may
// share with others. A pair can't be more frequent than its bucket, so one in a quiet bucket
// needn't be counted exactly.
import masks
import ./layout { Layout, fetch_ahead }
import ./purchases { Purchases }

// A counter stops when it's full instead of wrapping, so a full one stands for any larger count.
// The narrower the counters are, the more of them stay in the cache.
pub table Width | bits: Int | full: u16 {
  four          | 4         | 0xf
  eight         | 8         | 0xff
  sixteen       | 16        | 0xffff
}

pub fn Width.for_count(min_count: Int) -> Width {
  if min_count <= 0xf { :four } else if min_count <= 0xff { :eight } else { :sixteen }
}

// Each word holds one or more counters, with the first in its lowest bits.
pub type Counters { layout: Layout, min_count: Int, words: List<u16> }

// One bit for each bucket, which is set if a frequent pair could be in it.
pub type BusyBuckets { pub readonly layout: Layout, words: List<u64> }

pub fn Counters.new(take layout: Layout, min_count: Int) -> Counters {
  words = List.filled((layout.size * Width.for_count(min_count).bits).ceil_div(16), u16(0))
  Counters { layout, min_count, words }
}

// Adds every pair that the shard owns.
pub simd fn Counters.add_pairs(edit self, purchases: Purchases, shard: Int) {
  width = Width.for_count(@min_count)
  edit words = @words[..]
  @layout.each_batch(purchases, shard, false, (batch, size) => {
    // Each width gets its own copy of the loop.
    match width {
      :four => add_batch(edit words, batch.buckets, size, :four)
      :eight => add_batch(edit words, batch.buckets, size, :eight)
      :sixteen => add_batch(edit words, batch.buckets, size, :sixteen)
    }
  })
}

inline fn add_batch(edit words: [u16], buckets: [u32], size: Size, width: Width) {
  require size + fetch_ahead <= buckets.size

  per_word = 16 / width.bits
  for bucket in buckets[..fetch_ahead] { words.prefetch(Int(bucket) / per_word) }
  for n in 0..size {
    words.prefetch(Int(buckets[n + fetch_ahead]) / per_word)
    edit word = words[Int(buckets[n]) / per_word]
    word = incremented(word, Int(buckets[n]) % per_word, width)
  }
}

inline fn counter_in(word: u16, position: Int, width: Width) -> u16 {
  (word >> (position * width.bits)) & width.full
}

inline fn incremented(word: u16, position: Int, width: Width) -> u16 {
  word + (u16(Int(counter_in(word, position, width) != width.full)) << (position * width.bits))
}

pub inline fn is_busy(counter: u16, min_count: Int, width: Width) -> Bool {
  counter >= u16(min_count.clamp(0, width.full))
}

// What a counter holds after some number of pairs have been added to it.
spec fn counter_after(pairs: Int, width: Width) -> u16 { u16(pairs.clamp(0, width.full)) }

pub proof fn a_counter_never_hides_a_frequent_pair(pairs: Size, min_count: Int, width: Width) {
  claim if pairs >= min_count { is_busy(counter_after(pairs, width), min_count, width) }

  // Nor does it let everything through.
  claim if min_count <= 0xffff { min_count <= Width.for_count(min_count).full }
  claim if pairs < min_count <= width.full {
    not is_busy(counter_after(pairs, width), min_count, width)
  }
}

pub proof fn a_pair_adds_to_its_own_counter_alone(word: u16, own: Int, any: Int, width: Width) {
  require 0 <= own < 16 / width.bits, 0 <= any < 16 / width.bits

  claim counter_in(incremented(word, own, width), any, width)
    == counter_after(Int(counter_in(word, any, width)) + Int(any == own), width)
}

// Keeps one bit of each counter.
pub simd fn Counters.busy(self) -> BusyBuckets {
  words = match Width.for_count(@min_count) {
    :four => busy_bits(@words, @min_count, :four)
    :eight => busy_bits(@words, @min_count, :eight)
    :sixteen => busy_bits(@words, @min_count, :sixteen)
  }

  BusyBuckets { layout: @layout, words }
}

inline fn busy_bits(words: [u16], min_count: Int, width: Width) -> List<u64> {
  per_word = 16 / width.bits
  step = 64 / per_word
  var bits = List.filled(words.size.ceil_div(step), u64(0))
  for n, edit some_bits in bits {
    var found: u64 = 0
    for at, word in words.chunk_up_to(n, step) {
      var of_word: u64 = 0
      for k in 0..per_word {
        of_word |= u64(Int(is_busy(counter_in(word, k, width), min_count, width))) << k
      }

      found |= of_word << (at * per_word)
    }

    some_bits = found
  }

  bits
}

// Returns false only if each of the bucket's pairs is in fewer baskets than the minimum count.
pub inline fn BusyBuckets.has(self, bucket: u32) -> Bool {
  (@word(bucket) >> Int(bucket & 63)) & 1 == 1
}

// Returns the 64 bits that the bucket's is among.
pub inline fn BusyBuckets.word(self, bucket: u32) -> u64 { @words[bucket >> 6] }

// Visits the busy buckets in start..end, in order.
pub inline fn BusyBuckets.each_in(self, start: u32, end: u32, visit: fn(u32)) {
  for first in Int(start & ~63)..Int(end) by 64 {
    var bits = @word(u32(first))
    while bits != 0 {
      bucket = u32(first + masks.first_set_bit(bits))
      if start <= bucket < end { visit(bucket) }
      bits = masks.clear_first_set_bit(bits)
    }
  }
}

pub inline fn BusyBuckets.prefetch(self, bucket: u32) { @words.prefetch(bucket >> 6) }

pub simd fn BusyBuckets.count(self) -> Int { @words.sum(word => word.count_ones()) }

// Returns how many of the buckets after the rows are busy, give or take a word of them.
pub simd fn BusyBuckets.scattered_count(self) -> Int {
  @words[@layout.rows_end() / 64..].sum(word => word.count_ones())
}
