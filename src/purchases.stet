// Deals a batch of baskets out to the shards that count their pairs.
//
// Threads can't share a table that they all write to. So each pair has one product that *owns* it,
// and each product belongs to one shard. A shard goes through the purchases of its own products,
// and writes only to its own counters. The owner is the product with the higher id, which is
// usually the rarer one, so the popular products' pairs are spread over all the shards. Nothing
// here lists the pairs, so a huge basket takes no more room than its products.
import parallel
import cpu/simd512
import ./baskets { Baskets, Packed, best_seller_count }
import ./catalog { ProductId }
import ./lines { Lines }

const shard_bits = 3
pub const shard_count = 1 << shard_bits

// The partners are read this many at a time.
pub const lanes = 16

pub inline fn shard_of(product: ProductId) -> Int { Int(product) & (shard_count - 1) }

// Numbers a shard's products from 0.
pub inline fn row_of(product: ProductId) -> Int { Int(product) >> shard_bits }

// A product in a basket, other than a best seller. It owns a pair with each of the basket's best
// sellers, and with each of its partners, which are listed in the piece.
type Purchase { owner: ProductId, basket: u32, first_partner: u32, partner_count: u32 }

// A loop over purchases is told the owner that comes this many later, to fetch its counters.
const look_ahead = 12

// For each best seller, a bit for each of 64 baskets, which is set if the basket has it.
type Columns = [u64; best_seller_count]

// Which of a product's pairs a pass counts: none, those with a `wanted` product, or all.
pub type Interest = ignored | partner | wanted

// One block's share of the batch. Its lists are used again for the next batch.
type Piece {
  baskets: Baskets = Baskets.new(),
  partners: List<ProductId> = [],
  columns: List<Columns> = [],
  by_shard: List<List<Purchase>> = List.filled(shard_count, List<Purchase>()),
}

pub type Purchases { pieces: List<Piece> = [] }

pub fn Purchases.new() -> Purchases { Purchases {} }

// Replaces the batch. If there are `interests`, one for each product, it may leave out the pairs
// that they don't ask for.
pub fn Purchases.read(edit self, blocks: [Lines], interests: [Interest]?) {
  @resize(blocks.size)
  @pieces.parallel_each((number, edit piece) => {
    piece.baskets.read(blocks[number])
    piece.deal(interests)
  })
}

// Like `read`, for a batch that was packed.
pub fn Purchases.unpack(edit self, blocks: [Packed], interests: [Interest]?) {
  @resize(blocks.size)
  @pieces.parallel_each((number, edit piece) => {
    piece.baskets.unpack(blocks[number])
    piece.deal(interests)
  })
}

fn Purchases.resize(edit self, piece_count: Size) {
  @pieces.grow_to(piece_count, Piece {})
  @pieces.truncate(piece_count)
}

pub fn Purchases.packed(self) -> List<Packed> {
  parallel.map(@pieces, piece => piece.baskets.packed())
}

pub fn Purchases.basket_count(self) -> Int { @pieces.sum(piece => piece.baskets.sizes.size) }

// Visits each of the shard's purchases, as its owner, the basket's best sellers and a later owner.
pub inline fn Purchases.each_with_best_sellers(
  self,
  shard: Int,
  visit: fn(ProductId, u64, ProductId),
) {
  for piece in @pieces {
    own = piece.by_shard[shard]
    for n, purchase in own {
      later_owner = own[min(n + look_ahead, own.size - 1)].owner
      visit(purchase.owner, piece.baskets.best_sellers[purchase.basket], later_owner)
    }
  }
}

// Visits each of the shard's best sellers, with how many of the batch's baskets have both it and
// each best seller, up to and including itself.
pub inline fn Purchases.each_best_seller(self, shard: Int, visit: fn(ProductId, [u32])) {
  for owner in shard..best_seller_count by shard_count {
    var together = [u32(0); best_seller_count]
    for first in 0..=owner by lanes {
      @count_together(owner, first, edit together[first..first + lanes])
    }

    visit(ProductId(owner), together[..owner + 1])
  }
}

simd fn Purchases.count_together(self, owner: Int, first: Int, edit together: [u32]) {
  require 0 <= owner < best_seller_count,
    0 <= first <= best_seller_count - lanes,
    together.size == lanes

  simd512.enable()
  for piece in @pieces {
    var sums = [u64(0); lanes]
    for columns in piece.columns {
      for k in 0..lanes {
        sums[k] += u64((columns[owner] & columns[first + k]).count_ones())
      }
    }

    for k in 0..lanes { together[k] += u32(sums[k]) }
  }
}

// Visits each of the shard's purchases, as its owner, a list that starts with its partners, and
// their number. At least `lanes` more items follow them.
pub inline fn Purchases.each_with_partners(
  self,
  shard: Int,
  visit: fn(ProductId, [ProductId], Size),
) {
  for piece in @pieces {
    for purchase in piece.by_shard[shard] {
      visit(purchase.owner, piece.partners[purchase.first_partner..], purchase.partner_count)
    }
  }
}

fn Piece.deal(edit self, interests: [Interest]?) {
  for edit purchases in @by_shard { purchases.clear() }
  @partners.clear()
  if interests is some(some_interests) { @deal_some(some_interests) } else { @deal_all() }
  @partners.grow_by(lanes, 0)
  fill_columns(@baskets.best_sellers, edit @columns)
}

simd fn fill_columns(best_sellers: [u64], edit all_columns: List<Columns>) {
  simd512.enable()
  all_columns.clear()
  for baskets in best_sellers.chunks(64) {
    var bits = [u64(0); 64]
    bits[..baskets.size].copy_from(baskets)

    // This transposes the square of bits, by swapping ever smaller blocks across its diagonal.
    swap_blocks(edit bits, 32, 0x0000_0000_ffff_ffff)
    swap_blocks(edit bits, 16, 0x0000_ffff_0000_ffff)
    swap_blocks(edit bits, 8, 0x00ff_00ff_00ff_00ff)
    swap_blocks(edit bits, 4, 0x0f0f_0f0f_0f0f_0f0f)
    swap_blocks(edit bits, 2, 0x3333_3333_3333_3333)
    swap_blocks(edit bits, 1, 0x5555_5555_5555_5555)
    all_columns.push(bits)
  }
}

inline fn swap_blocks(edit bits: [u64; 64], side: Int, low_blocks: u64) {
  for first in 0..64 by 2 * side {
    for k in first..first + side {
      differing = ((bits[k] >> side) ^ bits[k + side]) & low_blocks
      bits[k] ^= differing <<% side
      bits[k + side] ^= differing
    }
  }
}

fn Piece.deal_all(edit self) {
  @partners.extend(@baskets.products)
  var start: u32 = 0
  for basket, size in @baskets.sizes {
    for at, owner in @partners[start..start + size] {
      @by_shard[shard_of(owner)].push(Purchase {
        owner,
        basket: u32(basket),
        first_partner: start,
        partner_count: u32(at),
      })
    }

    start += size
  }
}

// The first half of the partners has each basket without its ignored products, and the second half
// has just the wanted ones.
fn Piece.deal_some(edit self, interests: [Interest]) {
  @partners.grow_to(2 * @baskets.products.size, 0)
  var wanted_best_sellers: u64 = 0
  for id, interest in interests.first_items(best_seller_count) {
    wanted_best_sellers |= u64(Int(interest is :wanted)) << id
  }

  var start = 0, kept_end: u32 = 0, wanted_end = u32(@baskets.products.size)
  for basket, size in @baskets.sizes {
    (kept_start, wanted_start) = (kept_end, wanted_end)
    for owner in @baskets.products[start..start + size] {
      if interests[owner] is :ignored { continue }
      is_wanted = interests[owner] is :wanted
      first_partner = if is_wanted { kept_start } else { wanted_start }
      partner_count = (if is_wanted { kept_end } else { wanted_end }) - first_partner
      if is_wanted
          or partner_count > 0
          or @baskets.best_sellers[basket] & wanted_best_sellers != 0 {
        @by_shard[shard_of(owner)].push(Purchase {
          owner,
          basket: u32(basket),
          first_partner,
          partner_count,
        })
      }

      @partners[kept_end] = owner
      @partners[wanted_end] = owner
      kept_end += 1
      wanted_end += u32(Int(is_wanted))
    }

    start += size
  }
}
