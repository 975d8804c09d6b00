// Picks out one shard's work from a block of baskets.
//
// Threads can't share a table that they all write to. So each pair has one product that *owns* it,
// and each product belongs to one shard. A shard goes through the purchases of its own products,
// and writes only to its own counters, which are few enough to stay in its core's cache. The owner
// is the product with the higher id, which is usually the rarer one, so the popular products' pairs
// are spread over all the shards. Nothing here lists the pairs, so a huge basket takes no more room
// than its products.
import masks
import cpu/simd512
import ./baskets { Baskets }
import ./bits { list_bits, low_bits }
import ./catalog { ProductId }

const shard_bits = 4
pub const shard_count = 1 << shard_bits

// The partners are read this many at a time.
pub const lanes = 16

pub inline fn shard_of(product: ProductId) -> Int { Int(product) & (shard_count - 1) }

// Numbers a shard's products from 0.
pub inline fn row_of(product: ProductId) -> Int { Int(product) >> shard_bits }

pub inline fn product_in(shard: Int, row: Int) -> ProductId { ProductId(row * shard_count + shard) }

// Returns how many of the shard's products have ids below this one.
pub inline fn rows_before(id: Size, shard: Int) -> Int {
  (id + shard_count - 1 - shard) / shard_count
}

// A product in a basket, other than a best seller. It owns a pair with each of the basket's best
// sellers, and with each of its partners.
pub data Purchase { best_sellers: u64, owner: ProductId, first_partner: u32, partner_count: u32 }

pub data OwnedPair { owner: ProductId, partner: ProductId }

// What comes before one of the block's words of starts: how many baskets start there, and where the
// last of them does.
type Earlier { baskets: u32, last_start: u32 }

// Its lists are used again for each block.
pub type Purchases {
  pub readonly list: List<Purchase> = [],
  pub readonly partners: List<ProductId> = [],  // At least `lanes` more follow any purchase's.
  positions: List<u32> = [],
  earlier: List<Earlier> = [],
}

pub fn Purchases.new() -> Purchases { Purchases {} }

// How many of the purchases are of `owner`, in a basket that has the best seller.
pub spec fn with_best_seller(list: [Purchase], owner: ProductId, best_seller: Int) -> Int {
  list.count(purchase => purchase.owner == owner and has_bit(purchase.best_sellers, best_seller))
}

pub spec fn Purchases.are_in(self, shard: Int) -> Bool {
  every purchase in @list { shard_of(purchase.owner) == shard }
}

// The pair of each purchase with each of its partners.
pub spec fn Purchases.pairs(self) -> [OwnedPair] { @pairs_before(@list.size) }

// Those of the first `count` purchases.
pub spec fn Purchases.pairs_before(self, count: Int) -> [OwnedPair] {
  if not 0 < count <= @list.size { return [] }
  @pairs_before(count - 1) + @first_pairs(@list[count - 1], @list[count - 1].partner_count)
}

pub spec fn Purchases.first_pairs(self, purchase: Purchase, count: Int) -> [OwnedPair] {
  range_list(0, max(count, 0)).map(n => OwnedPair {
    owner: purchase.owner,
    partner: @partners.get(purchase.first_partner + n) else 0,
  })
}

// Replaces the purchases with those of the shard's products in one of the blocks.
pub simd fn Purchases.pick(edit self, blocks: [Baskets], number: Int, shard: Int) {
  simd512.enable()
  block = blocks[number]
  block.copy_products(edit @partners, 64)
  count = @find_own(block, u32(shard), blocks[min(number + 1, blocks.size - 1)])
  @list.grow_to(count, Purchase { best_sellers: 0, owner: 0, first_partner: 0, partner_count: 0 })
  @list.truncate(count)
  for n, edit purchase in @list {
    at = @positions[n]
    (word, earlier) = (at >> 6, @earlier[at >> 6])
    starts = block.starts[word] & (u64.max_value() >> Int(63 - at % 64))
    start = if starts == 0 { earlier.last_start } else { last_set(starts, word) }
    purchase = Purchase {
      best_sellers: block.best_sellers[Int(earlier.baskets) + starts.count_ones() - 1],
      owner: @partners[at],
      first_partner: start,
      partner_count: at - start,
    }
  }

  if not block.chosen_partners.is_empty() {
    for n, edit purchase in @list {
      span = block.chosen_partners[@positions[n]]
      (purchase.first_partner, purchase.partner_count) = (span.start, span.end - span.start)
    }
  }
}

// Lists the positions of the shard's products, and returns how many there are. Meanwhile it fetches
// the next block, which another core may have made.
inline fn Purchases.find_own(edit self, block: Baskets, shard: u32, next: Baskets) -> Size {
  @positions.grow_to(block.size + 64, 0)
  @earlier.grow_to(block.starts.size, Earlier { baskets: 0, last_start: 0 })
  var count = 0, earlier = Earlier { baskets: 0, last_start: 0 }
  for word, starts in block.starts {
    next.prefetch(word)
    products = @partners[64 * word..64 * word + 64]
    own = masks.bitmask_x64(k => products[k] & (shard_count - 1) == shard)
    count += list_bits(
      own & low_bits(block.size - 64 * word),
      64 * word,
      96 / shard_count + 1,
      edit @positions[count..count + 64],
    )
    @earlier[word] = earlier
    earlier = Earlier {
      baskets: earlier.baskets + u32(starts.count_ones()),
      last_start: if starts == 0 { earlier.last_start } else { last_set(starts, u32(word)) },
    }
  }

  count
}

inline fn last_set(bits: u64, word: u32) -> u32 { 64 * word + u32((bits | 1).bit_width() - 1) }
