// Counts the pairs that have one of the 64 best sellers, which are most of all the pairs.
//
// A basket's best sellers are the bits of a word. Each product has a *strip* of counters, one for
// each best seller, so one vector instruction adds all such pairs of a purchase. As elsewhere, the
// first pass's counters are buckets, and the second pass counts only the pairs that survive.
import masks
import cpu/simd512
import ./baskets { best_seller_count }
import ./best_seller_pairs { Together, owned }
import ./bits { each_bit }
import ./buckets { is_busy }
import ./catalog { ProductId }
import ./exact_counts { ExactCounts, bytes_each }
import ./purchases {
  OwnedPair, Purchase, Purchases, product_in, row_of, shard_count, shard_of, with_best_seller,
}

// One shard's strips in the first pass. A counter stops when it's full. If the allowance is too
// small for any, every pair with a best seller survives.
pub type Strips { counters: List<u8> }

// For each strip, the best sellers that could be in a frequent pair with one of its products.
pub type BusyStrips { bits: List<u64> }

// The exact counts of a shard's first few products. The pairs of the rest are left to the table,
// and `left_out` is how many of their buckets were busy.
pub type StripCounts { counts: ExactCounts, pub readonly left_out: Size }

// A strip has a byte and a bit for each best seller.
pub const strip_bytes = best_seller_count + best_seller_count / 8

// What they take at their peak, when their bits have just been made.
pub spec fn Strips.peak_bytes(self) -> Int { @counters.size + @counters.size / 8 }

pub fn Strips.new(count: Size) -> Strips {
  claim result.peak_bytes() == count * strip_bytes

  Strips { counters: List.filled(count * best_seller_count, u8(0)) }
}

// If there are more products than strips, the extra ones share those of the least popular.
inline fn strip_of(owner: ProductId, count: Size) -> Int {
  require count > 0
  claim 0 <= result < count

  if row_of(owner) < count { row_of(owner) } else { count - 1 - row_of(owner) % count }
}

// The counter of a pair whose partner is a best seller. Having none is like having a full one.
pub spec fn Strips.counter(self, pair: OwnedPair) -> Int { counter_in(@counters, pair) }

spec fn counter_in(counters: [u8], pair: OwnedPair) -> Int {
  count = counters.size / best_seller_count
  if count == 0 or pair.partner >= best_seller_count { return 0xff }
  Int(counters[strip_number(pair.owner, count) * best_seller_count + pair.partner])
}

spec fn strip_number(owner: ProductId, count: Int) -> Int {
  opaque

  claim 0 <= result < max(count, 1)

  if 0 < count <= 1 << 56 { strip_of(owner, count) } else { 0 }
}

inline fn raised(counter: u8, amount: u32) -> u8 {
  claim Int(result) == min(Int(counter) + Int(amount), 0xff)

  counter.saturating_add(u8(min(amount, 0xff)))
}

// Adds the pair of each purchase with each of its basket's best sellers.
pub simd fn Strips.add(edit self, purchases: Purchases) {
  claim every pair: OwnedPair {
    @counter(pair) >= min(
      (old self).counter(pair) + with_best_seller(purchases.list, pair.owner, pair.partner),
      0xff,
    )
  }

  simd512.enable()
  count = @counters.size / best_seller_count
  if count == 0 { return }
  edit counters = @counters[..]
  for purchase in purchases.list {
    counters.prefetch(row_of(purchase.owner) * best_seller_count)
  }

  for purchase in purchases.list {
    invariant counters.size == old @counters.size

    raise_each(edit counters, strip_of(purchase.owner, count), purchase.best_sellers)
  }
}

inline fn raise_each(edit counters: [u8], number: Int, bits: u64) {
  claim every at in 0..counters.size {
    counters[at]
      == min((old counters)[at] + Int(has_bit(bits, at - number * best_seller_count)), 0xff)
  }

  edit strip = counters.chunk(number, best_seller_count)
  for k in 0..best_seller_count {
    strip[k] = if (bits >> k) & 1 == 1 { raised(strip[k], 1) } else { strip[k] }
  }
}

// Adds the pairs that the shard's own best sellers own.
pub fn Strips.add_together(edit self, together: Together, shard: Int) {
  require 0 <= shard < shard_count
  claim every pair: OwnedPair {
    @counter(pair)
      >= min((old self).counter(pair) + owned(together, shard, pair.owner, pair.partner), 0xff)
  }

  if @counters.is_empty() { return }
  for row in 0..row_of(best_seller_count) {
    owner = product_in(shard, row)
    raise_by(
      edit @counters,
      strip_of(owner, @counters.size / best_seller_count),
      together[owner][..owner],
    )
  }
}

fn raise_by(edit counters: [u8], number: Int, amounts: [u32]) {
  claim every at in 0..counters.size {
    counters[at]
      == min((old counters)[at] + (amounts.get(at - number * best_seller_count) else 0), 0xff)
  }

  edit strip = counters.chunk(number, best_seller_count)
  for k, amount in amounts { strip[k] = raised(strip[k], amount) }
}

// Keeps one bit of each counter.
pub simd fn Strips.busy(self, min_count: Int) -> BusyStrips {
  claim every pair: OwnedPair {
    if pair.partner < best_seller_count {
      result.lets_through(pair) == (@counter(pair) >= min(min_count, 0xff))
    }
  }

  BusyStrips {
    bits: List.filled_by(@counters.size / best_seller_count, number => {
      busy_bits(@counters.chunk(number, best_seller_count), min_count)
    }),
  }
}

inline fn busy_bits(strip: [u8], min_count: Int) -> u64 {
  require strip.size == best_seller_count
  claim every k in 0..64 { has_bit(result, k) == (strip[k] >= min(min_count, 0xff)) }

  masks.bitmask_x64(k => is_busy(strip[k], min_count, :eight))
}

pub spec fn BusyStrips.lets_through(self, pair: OwnedPair) -> Bool {
  has_bit(@partners(pair.owner), pair.partner)
}

pub inline fn BusyStrips.partners(self, owner: ProductId) -> u64 {
  if @bits.is_empty() { u64.max_value() } else { @bits[strip_of(owner, @bits.size)] }
}

// Returns the best sellers whose pairs with this purchase survive.
pub inline fn BusyStrips.survivors_of(self, purchase: Purchase) -> u64 {
  purchase.best_sellers & @partners(purchase.owner)
}

// How often these purchases have the pair, if it has a best seller and survives.
pub spec fn BusyStrips.surviving(self, list: [Purchase], pair: OwnedPair) -> Int {
  if @lets_through(pair) { with_best_seller(list, pair.owner, pair.partner) } else { 0 }
}

pub proof fn one_more_purchase(busy: BusyStrips, list: [Purchase], n: Int) {
  require 0 <= n < list.size
  claim every pair: OwnedPair {
    busy.surviving(list[..n + 1], pair)
      == busy.surviving(list[..n], pair)
        + Int(pair.owner == list[n].owner and has_bit(busy.survivors_of(list[n]), pair.partner))
  }
}

pub fn BusyStrips.size(self) -> Int { @bits.size * best_seller_count }

pub fn BusyStrips.bytes(self) -> Size { 8 * @bits.size }

pub fn BusyStrips.count(self) -> Int { @bits.sum(word => word.count_ones()) }

// Covers as many of the shard's first `rows` products as fit in `room` bytes, and as long as they
// have enough survivors between them to be worth a strip each.
pub fn StripCounts.new(busy: BusyStrips, shard: Int, rows: Size, room: Size) -> StripCounts {
  claim result.bytes() <= room
  claim every pair: OwnedPair { result.count_of(pair) == 0 }

  affordable = room / (bytes_each * best_seller_count)
  var survivors = 0, covered = 0, in_covered = 0
  for row in 0..rows {
    survivors += busy.partners(product_in(shard, row)).count_ones()
    if row < affordable and survivors >= 2 * row { (covered, in_covered) = (row + 1, survivors) }
  }

  StripCounts {
    counts: ExactCounts.new(covered * best_seller_count),
    left_out: survivors - in_covered,
  }
}

pub fn StripCounts.bytes(self) -> Size { bytes_each * @counts.size() }

pub inline fn StripCounts.covers(self, owner: ProductId) -> Bool {
  row_of(owner) * best_seller_count < @counts.size()
}

pub spec fn StripCounts.count_of(self, pair: OwnedPair) -> Int {
  if pair.partner < best_seller_count {
    @counts.value(row_of(pair.owner) * best_seller_count + pair.partner)
  } else {
    0
  }
}

// Counts the covered survivors among the purchases' pairs with best sellers. Returns false if some
// survivors weren't covered.
pub inline fn StripCounts.add(edit self, purchases: Purchases, busy: BusyStrips) -> Bool {
  claim @bytes() == (old self).bytes()
  claim every pair: OwnedPair {
    if purchases.are_in(shard_of(pair.owner)) {
      @count_of(pair)
        == (old self).count_of(pair)
          + if @covers(pair.owner) { busy.surviving(purchases.list, pair) } else { 0 }
    }
  }

  claim if result {
    every pair: OwnedPair {
      @covers(pair.owner) or busy.surviving(purchases.list, pair) == 0
    }
  }

  simd512.enable()
  for purchase in purchases.list {
    @counts.prefetch(row_of(purchase.owner) * best_seller_count)
    @counts.prefetch(row_of(purchase.owner) * best_seller_count + best_seller_count / 2)
    busy.bits.prefetch(row_of(purchase.owner))
  }

  var is_complete = true
  for n, purchase in purchases.list {
    invariant every pair: OwnedPair {
      if purchases.are_in(shard_of(pair.owner)) {
        @count_of(pair)
          == (old self).count_of(pair)
            + if @covers(pair.owner) { busy.surviving(purchases.list[..n], pair) } else { 0 }
      }
    }

    invariant if is_complete {
      every pair: OwnedPair {
        @covers(pair.owner) or busy.surviving(purchases.list[..n], pair) == 0
      }
    }

    survivors = busy.survivors_of(purchase)
    if @covers(purchase.owner) {
      @counts.add_bits(row_of(purchase.owner) * best_seller_count, survivors)
    } else if survivors != 0 {
      is_complete = false
    }
  }

  is_complete
}

// The pair has to be covered.
pub inline fn StripCounts.add_pair(edit self, pair: OwnedPair, amount: u32) {
  require pair.partner < best_seller_count
  claim @bytes() == (old self).bytes()
  claim every other: OwnedPair {
    if shard_of(other.owner) == shard_of(pair.owner) {
      @count_of(other) == (old self).count_of(other) + if other == pair { Int(amount) } else { 0 }
    }
  }

  @counts.add(row_of(pair.owner) * best_seller_count + Int(pair.partner), amount)
}

// Visits the owner's covered survivors, as a best seller and a count.
pub inline fn StripCounts.each_of(self, owner: ProductId, visit: fn(ProductId, Size)) {
  if not @covers(owner) { return }
  first = row_of(owner) * best_seller_count
  each_bit(@counts.above_zero(first), k => visit(k, @counts.get(first + Int(k))))
}

// Visits the best seller's covered survivors in this shard, as the owner and a count.
pub inline fn StripCounts.each_with(
  self,
  best_seller: ProductId,
  shard: Int,
  busy: BusyStrips,
  visit: fn(ProductId, Size),
) {
  rows = @counts.size() / best_seller_count
  for first in 0..rows by 64 {
    var found: u64 = 0
    for k in 0..min(rows - first, 64) {
      found |= ((busy.partners(product_in(shard, first + k)) >> Int(best_seller)) & 1) << k
    }

    start = first * best_seller_count + Int(best_seller)
    each_bit(found, k => @counts.prefetch(start + Int(k) * best_seller_count))
    each_bit(found, k => {
      count = @counts.get(start + Int(k) * best_seller_count)
      if count > 0 { visit(product_in(shard, first + Int(k)), count) }
    })
  }
}
