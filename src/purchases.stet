// Picks out one shard's work from a block of baskets.
//
// Threads can't share a table that they all write to. So each pair has one product that *owns* it,
// and each product belongs to one shard. A shard goes through the purchases of its own products,
// and writes only to its own counters, which are few enough to stay in its core's cache. The owner
// is the product with the higher id, which is usually the rarer one, so the popular products' pairs
// are spread over all the shards. Nothing here lists the pairs, so a huge basket takes no more room
// than its products.
import masks
import cpu/simd512
import ./baskets { Baskets, best_seller_count }
import ./bits {
  is_set, list_bits, low_bits, picking_is_filtering, set_before, set_before_within_word,
}
import ./catalog { ProductId }
import ./entries { Entry, is_start_of, times_in }

const shard_bits = 4
pub const shard_count = 1 << shard_bits

// The partners are read this many at a time.
pub const lanes = 16

pub inline fn shard_of(product: ProductId) -> Int { Int(product) & (shard_count - 1) }

// Numbers a shard's products from 0.
pub inline fn row_of(product: ProductId) -> Int { Int(product) >> shard_bits }

pub inline fn product_in(shard: Int, row: Int) -> ProductId { ProductId(row * shard_count + shard) }

// Returns how many of the shard's products have ids below this one.
pub inline fn rows_before(id: Size, shard: Int) -> Int {
  (id + shard_count - 1 - shard) / shard_count
}

// A product in a basket, other than a best seller. It owns a pair with each of the basket's best
// sellers, and with each of its partners.
pub data Purchase { best_sellers: u64, owner: ProductId, first_partner: u32, partner_count: u32 }

pub data OwnedPair { owner: ProductId, partner: ProductId }

// What comes before one of the block's words of starts: how many baskets start there, and where the
// last of them does.
type Earlier { baskets: u32, last_start: u32 }

// Its lists are used again for each block.
pub type Purchases {
  pub readonly list: List<Purchase> = [],
  pub readonly partners: List<ProductId> = [],  // At least `lanes` more follow any purchase's.
  positions: List<u32> = [],
  earlier: List<Earlier> = [],
}

pub fn Purchases.new() -> Purchases { Purchases {} }

pub spec fn of_product(list: [Purchase], id: ProductId) -> Int {
  list.count(purchase => purchase.owner == id)
}

// How many of the purchases are of `owner`, in a basket that has the best seller.
pub spec fn with_best_seller(list: [Purchase], owner: ProductId, best_seller: Int) -> Int {
  list.count(purchase => purchase.owner == owner and has_bit(purchase.best_sellers, best_seller))
}

pub spec fn Purchases.are_in(self, shard: Int) -> Bool {
  every purchase in @list { shard_of(purchase.owner) == shard }
}

// The pair of each purchase with each of its partners.
pub spec fn Purchases.pairs(self) -> [OwnedPair] { @pairs_before(@list.size) }

// Those of the first `count` purchases.
pub spec fn Purchases.pairs_before(self, count: Int) -> [OwnedPair] {
  if not 0 < count <= @list.size { return [] }
  @pairs_before(count - 1) + @first_pairs(@list[count - 1], @list[count - 1].partner_count)
}

pub spec fn Purchases.first_pairs(self, purchase: Purchase, count: Int) -> [OwnedPair] {
  range_list(0, max(count, 0)).map(n => OwnedPair {
    owner: purchase.owner,
    partner: @partners.get(purchase.first_partner + n) else 0,
  })
}

// How often the purchases have the pair. A product's pair with itself stands for the product.
pub spec fn Purchases.times(self, pair: OwnedPair) -> Int { @times_before(@list.size, pair) }

spec fn Purchases.times_before(self, count: Int, pair: OwnedPair) -> Int {
  list = @list[..count.clamp(0, @list.size)]
  with_best_seller(list, pair.owner, pair.partner)
    + @pairs_before(count).count_of(pair)
    + if pair.partner == pair.owner { of_product(list, pair.owner) } else { 0 }
}

// Whether they have just the block's pairs that the shard owns, apart from those of two best
// sellers.
pub spec fn Purchases.are_from(self, block: Baskets, shard: Int) -> Bool {
  @are_tidy_in(shard) and every pair: OwnedPair {
    @times(pair) == if shard_of(pair.owner) == shard { times_in(block.entries, pair) } else { 0 }
  }
}

pub spec fn Purchases.are_tidy_in(self, shard: Int) -> Bool {
  @are_in(shard)
    and are_tidy(@pairs())
    and are_owned_by(@pairs(), shard)
    and every purchase in @list { purchase.owner >= best_seller_count }
}

pub proof fn each_pair_is_of_one_kind(purchases: Purchases, pair: OwnedPair) {
  claim if purchases.are_tidy_in(shard_of(pair.owner)) {
    purchases.times(pair)
      == if pair.partner == pair.owner {
        of_product(purchases.list, pair.owner)
      } else if pair.partner < best_seller_count {
        with_best_seller(purchases.list, pair.owner, pair.partner)
      } else {
        purchases.pairs().count_of(pair)
      }
  }
}

pub spec fn are_owned_by(pairs: [OwnedPair], shard: Int) -> Bool {
  every pair in pairs { shard_of(pair.owner) == shard }
}

proof fn pairs_stay_in_their_shard(purchases: Purchases, count: Int, shard: Int) {
  require purchases.are_in(shard)
  claim are_owned_by(purchases.pairs_before(count), shard)

  if count > 0 { pairs_stay_in_their_shard(purchases, count - 1, shard) }
}

pub spec fn are_tidy(pairs: [OwnedPair]) -> Bool {
  every pair in pairs { best_seller_count <= pair.partner < pair.owner }
}

// Replaces the purchases with those of the shard's products in one of the blocks.
pub simd fn Purchases.pick(edit self, blocks: [Baskets], number: Int, shard: Int) {
  claim @are_from(blocks[number], shard)

  simd512.enable()
  block = blocks[number]
  block.copy_products(edit @partners, 64)
  count = @find_own(block, u32(shard), blocks[min(number + 1, blocks.size - 1)])
  spec own = own_positions(@partners, block.size, shard)
  @list.grow_to(count, Purchase { best_sellers: 0, owner: 0, first_partner: 0, partner_count: 0 })
  @list.truncate(count)
  for n, edit purchase in @list {
    invariant every k in 0..n { @list[k].is_at(own[k], block, @partners) }

    at = @positions[n]
    purchase = purchase_at(at, @partners, @earlier[at >> 6], block)
  }

  if not block.chosen_partners.is_empty() {
    for n, edit purchase in @list {
      span = block.chosen_partners[@positions[n]]
      (purchase.first_partner, purchase.partner_count) = (span.start, span.end - span.start)
    }
  }

  proof purchases_stand_for_entries(self, block.entries, own, count)
  proof pairs_stay_in_their_shard(self, count, shard)
  proof own_positions_have_all(block.entries, @partners, block.size, shard)
}

// A narrowed block's partners are filled in later.
spec fn Purchase.is_at(self, at: Int, block: Baskets, partners: [ProductId]) -> Bool {
  block.entries.get(at) is some(entry)
    and @best_sellers == entry.best_sellers
    and @owner == entry.owner
    and (block.chosen_partners.size > 0 or @stands_for(entry, partners))
}

spec fn Purchase.stands_for(self, entry: Entry, partners: [ProductId]) -> Bool {
  end = @first_partner + @partner_count
  entry.is_tidy()
    and @best_sellers == entry.best_sellers
    and @owner == entry.owner
    and end <= partners.size
    and partners[@first_partner..end] == entry.partners
}

// Where the shard's products are, among the first `count`.
spec fn own_positions(products: [ProductId], count: Int, shard: Int) -> [Int] {
  claim every at in result { 0 <= at < count }

  range_list(0, max(count, 0)).filter(at => is_own(products, at, shard))
}

spec fn is_own(products: [ProductId], at: Int, shard: Int) -> Bool {
  products.get(at) is some(id) and shard_of(id) == shard
}

spec fn times_at(entries: [Entry], positions: [Int], pair: OwnedPair) -> Int {
  positions.sum(at => if entries.get(at) is some(entry) { entry.times(pair) } else { 0 })
}

proof fn purchases_stand_for_entries(
  purchases: Purchases,
  entries: [Entry],
  own: [Int],
  count: Int,
) {
  require 0 <= count <= own.size, own.size == purchases.list.size
  require every k in 0..own.size {
    0 <= own[k] < entries.size and purchases.list[k].stands_for(entries[own[k]], purchases.partners)
  }

  claim are_tidy(purchases.pairs_before(count))
  claim every pair: OwnedPair {
    purchases.times_before(count, pair) == times_at(entries, own[..count], pair)
  }

  if count > 0 {
    purchases_stand_for_entries(purchases, entries, own, count - 1)
    spec (purchase, entry) = (purchases.list[count - 1], entries[own[count - 1]])
    spec pairs = entry.partners.map(partner => OwnedPair { owner: entry.owner, partner })
    prove purchases.first_pairs(purchase, purchase.partner_count) == pairs
    prove every pair: OwnedPair {
      pairs.count_of(pair)
        == if pair.owner == entry.owner { entry.partners.count_of(pair.partner) } else { 0 }
    }
  }
}

proof fn own_positions_have_all(entries: [Entry], products: [ProductId], count: Int, shard: Int) {
  require 0 <= count <= entries.size <= products.size,
    every at in 0..entries.size { entries[at].owner == products[at] }
  claim every pair: OwnedPair {
    times_at(entries, own_positions(products, count, shard), pair)
      == if shard_of(pair.owner) == shard { times_in(entries[..count], pair) } else { 0 }
  }

  if count > 0 { own_positions_have_all(entries, products, count - 1, shard) }
}

inline fn purchase_at(
  at: u32,
  products: [ProductId],
  earlier: Earlier,
  block: Baskets,
) -> Purchase {
  proved require at < block.size
    and earlier.is_before(block.starts, at / 64 * 64)
    and block.ids().is_prefix_of(products)
  claim result.is_at(at, block, products)

  so_far = earlier.with_starts(block.starts, at >> 6, 1 + at % 64)
  Purchase {
    best_sellers: block.best_sellers[Int(so_far.baskets) - 1],
    owner: products[at],
    first_partner: so_far.last_start,
    partner_count: at - so_far.last_start,
  }
}

// Lists the positions of the shard's products, and returns how many there are. Meanwhile it fetches
// the next block, which another core may have made.
inline fn Purchases.find_own(edit self, block: Baskets, shard: u32, next: Baskets) -> Size {
  require block.starts.size == block.size.ceil_div(64)
  claim result <= @positions.size
    and @positions[..result].map(at => Int(at)) == own_positions(@partners, block.size, shard)
  claim block.starts.size <= @earlier.size
    and every word in 0..block.starts.size { @earlier[word].is_before(block.starts, 64 * word) }

  @positions.grow_to(block.size + 64, 0)
  @earlier.grow_to(block.starts.size, Earlier { baskets: 0, last_start: 0 })
  var count = 0, earlier = Earlier { baskets: 0, last_start: 0 }
  for word in 0..block.starts.size {
    invariant 0 <= count <= @positions.size
      and @positions[..count].map(at => Int(at))
        == own_positions(@partners, min(64 * word, block.size), shard)
    invariant earlier.is_before(block.starts, 64 * word)

    next.prefetch(word)
    more = list_own(@partners, 64 * word, block.size, shard, edit @positions[count..count + 64])
    count += more
    @earlier[word] = earlier
    earlier = earlier.with_starts(block.starts, u32(word), 64)
  }

  count
}

// Does that for up to 64 of the first `size` products.
inline fn list_own(
  products: [ProductId],
  first: Size,
  size: Size,
  shard: u32,
  edit out: [u32],
) -> Int {
  claim 0 <= result <= out.size
    and own_positions(products, first, shard) + out[..result].map(at => Int(at))
      == own_positions(products, min(first + 64, size), shard)

  step = products[first..first + 64]
  own = masks.bitmask_x64(k => step[k] & (shard_count - 1) == shard) & low_bits(size - first)
  prove every k in 0..64 {
    has_bit(own, k) == (first + k < size and is_own(products, first + k, shard))
  }

  proof picking_is_filtering(
    range_list(first, first + 64),
    own,
    0,
    at => at < size and is_own(products, at, shard),
  )
  prove every end in first..first + 65 {
    own_positions(products, first, shard)
        + range_list(first, end).filter(at => at < size and is_own(products, at, shard))
      == own_positions(products, min(end, size), shard)
  }

  list_bits(own, first, 96 / shard_count + 1, edit out)
}

spec fn Earlier.is_before(self, starts: [u64], end: Int) -> Bool {
  @baskets == set_before(starts, end)
    and if end > 0 and is_set(starts, 0) { is_start_of(starts, @last_start, end - 1) }
}

// Goes on past the first `count` bits of a word of starts.
inline fn Earlier.with_starts(self, starts: [u64], word: u32, count: Int) -> Earlier {
  require 1 <= count <= 64
  claim if @is_before(starts, 64 * word) { result.is_before(starts, 64 * word + count) }

  bits = starts[word] & (u64.max_value() >> (64 - count))
  prove bits == starts[word] & low_bits(count)
  prove every at in 64 * word..64 * word + 64 {
    has_bit(bits, at - 64 * word) == (at < 64 * word + count and is_set(starts, at))
  }

  proof set_before_within_word(starts, word, count)
  Earlier {
    baskets: @baskets + u32(bits.count_ones()),
    last_start: if bits == 0 { @last_start } else { 64 * word + last_set(bits) },
  }
}

inline fn last_set(bits: u64) -> u32 {
  claim result < 64
    and (bits == 0 or has_bit(bits, result))
    and every k in 0..64 { k <= result or not has_bit(bits, k) }

  u32((bits | 1).bit_width() - 1)
}
