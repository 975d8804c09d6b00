// Deals a batch of baskets out to the shards that count their pairs.
//
// Threads can't share a table that they all write to. So each pair has one product that *owns* it,
// and each product belongs to one shard. A shard goes through the purchases of its own products,
// and writes only to its own counters. The owner is the product with the higher id, which is
// usually the rarer one, so the popular products' pairs are spread over all the shards. Nothing
// here lists the pairs, so a huge basket takes no more room than its products.
import ./baskets { Baskets }
import ./catalog { ProductId }
import ./lines { Lines }

const shard_bits = 3
pub const shard_count = 1 << shard_bits

// The partners are read this many at a time.
pub const lanes = 16

pub inline fn shard_of(product: ProductId) -> Int { Int(product) & (shard_count - 1) }

// Numbers a shard's products from 0.
pub inline fn row_of(product: ProductId) -> Int { Int(product) >> shard_bits }

// A product in a basket. The other products of the pairs that it owns are in a piece's partners.
type Purchase { owner: ProductId, first_partner: u32, partner_count: u32 }

// Which of a product's pairs a pass counts: none, those with a `wanted` product, or all.
pub type Interest = ignored | partner | wanted

// One block's share of the batch. Its lists are used again for the next batch.
type Piece {
  baskets: Baskets = Baskets.new(),
  partners: List<ProductId> = [],
  by_shard: List<List<Purchase>> = List.filled(shard_count, List<Purchase>()),
}

pub type Purchases { pieces: List<Piece> = [] }

pub fn Purchases.new() -> Purchases { Purchases {} }

// Replaces the batch. If there are `interests`, one for each product, it has only the pairs that
// they ask for.
pub fn Purchases.read(edit self, blocks: [Lines], interests: [Interest]?) {
  @pieces.grow_to(blocks.size, Piece {})
  @pieces.truncate(blocks.size)
  @pieces.parallel_each((number, edit piece) => {
    piece.baskets.read(blocks[number])
    piece.deal(interests)
  })
}

pub fn Purchases.basket_count(self) -> Int { @pieces.sum(piece => piece.baskets.sizes.size) }

// Visits each purchase of one of the shard's products, as that product and its partners.
pub inline fn Purchases.each(self, shard: Int, visit: fn(ProductId, [ProductId])) {
  for piece in @pieces {
    for purchase in piece.by_shard[shard] {
      visit(purchase.owner, piece.partners[purchase.first_partner..][..purchase.partner_count])
    }
  }
}

// Like `each`, but gives the partners as the start of a longer list and their number. At least
// `lanes` more items follow them.
pub inline fn Purchases.each_with_padding(
  self,
  shard: Int,
  visit: fn(ProductId, [ProductId], Size),
) {
  for piece in @pieces {
    for purchase in piece.by_shard[shard] {
      visit(purchase.owner, piece.partners[purchase.first_partner..], purchase.partner_count)
    }
  }
}

fn Piece.deal(edit self, interests: [Interest]?) {
  for edit purchases in @by_shard { purchases.clear() }
  @partners.clear()
  if interests is some(some_interests) { @deal_some(some_interests) } else { @deal_all() }
  @partners.grow_by(lanes, 0)
}

fn Piece.deal_all(edit self) {
  @partners.extend(@baskets.products)
  var start: u32 = 0
  for size in @baskets.sizes {
    for at, owner in @partners[start..start + size] {
      @by_shard[shard_of(owner)].push(Purchase {
        owner,
        first_partner: start,
        partner_count: u32(at),
      })
    }

    start += size
  }
}

// The first half of the partners has each basket without its ignored products, and the second half
// has just the wanted ones.
fn Piece.deal_some(edit self, interests: [Interest]) {
  @partners.grow_to(2 * @baskets.products.size, 0)
  var start = 0, kept_end: u32 = 0, wanted_end = u32(@baskets.products.size)
  for size in @baskets.sizes {
    (kept_start, wanted_start) = (kept_end, wanted_end)
    for owner in @baskets.products[start..start + size] {
      if interests[owner] is :ignored { continue }
      is_wanted = interests[owner] is :wanted
      first_partner = if is_wanted { kept_start } else { wanted_start }
      partner_count = (if is_wanted { kept_end } else { wanted_end }) - first_partner
      if partner_count > 0 {
        @by_shard[shard_of(owner)].push(Purchase { owner, first_partner, partner_count })
      }

      @partners[kept_end] = owner
      @partners[wanted_end] = owner
      kept_end += 1
      wanted_end += u32(Int(is_wanted))
    }

    start += size
  }
}
