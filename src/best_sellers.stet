// Counts the pairs that have one of the 64 best sellers, which are most of all the pairs.
//
// A basket's best sellers are the bits of a word. Each product has a *strip* of counters, one for
// each best seller, so one vector instruction adds all such pairs of a purchase. As elsewhere, the
// first pass's counters are buckets, and the second pass counts only the pairs that survive.
import masks
import cpu/simd512
import ./baskets { best_seller_count }
import ./buckets { is_busy }
import ./catalog { ProductId }
import ./exact_counts { ExactCounts, bytes_each }
import ./purchases { Purchases, row_of }

pub type StripCount = Int where it >= 1

// One shard's strips in the first pass. A counter stops when it's full.
pub type Strips { counters: List<u8> }

// For each strip, the best sellers that could be in a frequent pair with one of its products.
pub type BusyStrips { bits: List<u64> } where bits.size >= 1

// The exact counts of a shard's first few products. The pairs of the rest are left to the table.
pub type StripCounts { counts: ExactCounts }

pub fn Strips.new(count: StripCount) -> Strips {
  Strips { counters: List.filled(count * best_seller_count, u8(0)) }
}

// If there are more products than strips, the extra ones share those of the least popular.
inline fn strip_of(owner: ProductId, count: StripCount) -> Int {
  if row_of(owner) < count { row_of(owner) } else { count - 1 - row_of(owner) % count }
}

// Adds every pair with a best seller that the shard owns, and adds each purchase to the count of
// its product, which is by row.
pub simd fn Strips.add(edit self, purchases: Purchases, shard: Int, edit product_counts: [Size]) {
  simd512.enable()
  count = @counters.size / best_seller_count
  edit counters = @counters[..]
  purchases.each_with_best_sellers(shard, (owner, best_sellers, later_owner) => {
    counters.prefetch(row_of(later_owner) * best_seller_count)
    counters.prefetch(row_of(later_owner) * best_seller_count + best_seller_count - 1)
    product_counts[row_of(owner)] += 1
    edit strip = counters.chunk(strip_of(owner, count), best_seller_count)
    for k in 0..best_seller_count {
      strip[k] = if (best_sellers >> k) & 1 == 1 { strip[k].saturating_add(1) } else { strip[k] }
    }
  })

  purchases.each_best_seller(shard, (owner, together) => {
    product_counts[row_of(owner)] += together[owner]
    edit strip = counters.chunk(strip_of(owner, count), best_seller_count)
    for k in 0..owner {
      strip[k] = strip[k].saturating_add(u8(min(together[k], 0xff)))
    }
  })
}

// Keeps one bit of each counter.
pub simd fn Strips.busy(self, min_count: Int) -> BusyStrips {
  BusyStrips {
    bits: List.filled_by(@counters.size / best_seller_count, number => {
      strip = @counters.chunk(number, best_seller_count)
      masks.bitmask_x64(k => is_busy(strip[k], min_count, :eight))
    }),
  }
}

pub inline fn BusyStrips.partners(self, owner: ProductId) -> u64 {
  @bits[strip_of(owner, @bits.size)]
}

pub fn BusyStrips.size(self) -> Int { @bits.size * best_seller_count }

pub fn BusyStrips.count(self) -> Int { @bits.sum(word => word.count_ones()) }

// Covers as many of the shard's first `rows` products as fit in `room` bytes.
pub fn StripCounts.new(rows: Size, room: Size) -> StripCounts {
  covered = min(rows, room / (bytes_each * best_seller_count))
  StripCounts { counts: ExactCounts.new(covered * best_seller_count) }
}

pub fn StripCounts.bytes(self) -> Size { bytes_each * @counts.size() }

pub inline fn StripCounts.covers(self, owner: ProductId) -> Bool {
  row_of(owner) * best_seller_count < @counts.size()
}

// Counts the shard's survivors. It passes those that it doesn't cover to `count_elsewhere`, as the
// owner, the best seller and how many baskets have both.
pub inline fn StripCounts.add(
  edit self,
  purchases: Purchases,
  shard: Int,
  busy: BusyStrips,
  count_elsewhere: fn(ProductId, ProductId, u32),
) {
  simd512.enable()
  purchases.each_with_best_sellers(shard, (owner, best_sellers, later_owner) => {
    @counts.prefetch(row_of(later_owner) * best_seller_count)
    @counts.prefetch(row_of(later_owner) * best_seller_count + best_seller_count / 2)
    survivors = best_sellers & busy.partners(owner)
    if @covers(owner) {
      @counts.add_bits(row_of(owner) * best_seller_count, survivors)
    } else {
      each_bit(survivors, partner => count_elsewhere(owner, partner, 1))
    }
  })

  purchases.each_best_seller(shard, (owner, together) => {
    each_bit(busy.partners(owner) & ((u64(1) << Int(owner)) - 1), partner => {
      if @covers(owner) {
        @counts.add(row_of(owner) * best_seller_count + Int(partner), together[partner])
      } else if together[partner] > 0 {
        count_elsewhere(owner, partner, together[partner])
      }
    })
  })
}

// Returns 0 for a pair that didn't survive. The owner has to be covered.
pub inline fn StripCounts.get(self, owner: ProductId, best_seller: ProductId) -> Size {
  @counts.get(row_of(owner) * best_seller_count + Int(best_seller))
}

pub inline fn each_bit(bits: u64, visit: fn(ProductId)) {
  var left = bits
  while left != 0 {
    visit(ProductId(masks.first_set_bit(left)))
    left = masks.clear_first_set_bit(left)
  }
}
