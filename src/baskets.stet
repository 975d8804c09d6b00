// Turns a block of lines into baskets, each with its products in ascending order and no repeats.
//
// Threads can't share a table that they all write to. So a block is parsed in pieces, and its pairs
// are then counted in shards. Each pair has one product that *owns* it, and each product belongs to
// one shard. A shard goes through the purchases of its own products, and writes only to its own
// counters. Nothing here lists the pairs, so a huge basket takes no more room than its products.
import ./catalog { ProductId, unknown }
import ./lines { Lines }

pub const max_shards = 16

pub type ShardCount = Int where 1 <= it <= max_shards and it.is_power_of_two()

// A product in a basket. These are positions in a piece's products.
type Purchase { basket_start: u32, at: u32, basket_end: u32 }

// The baskets of one block. Its lists are used again for each batch.
type Piece {
  products: List<ProductId> = [],
  basket_count: Size = 0,
  by_shard: List<List<Purchase>>,
}

pub type Reader { shard_count: ShardCount, pieces: List<Piece> = [] }

pub inline fn shard_of(product: ProductId, shard_count: ShardCount) -> Int {
  Int(product) & (shard_count - 1)
}

pub fn Reader.new(shard_count: ShardCount) -> Reader { Reader { shard_count } }

// Reads the next batch of blocks, and leaves out the unknown products.
pub fn Reader.read(edit self, blocks: [Lines]) {
  shard_count = @shard_count
  @pieces.grow_to(blocks.size, Piece { by_shard: List.filled(shard_count, List<Purchase>()) })
  @pieces.truncate(blocks.size)
  @pieces.parallel_each((number, edit piece) => piece.arrange(blocks[number], shard_count))
}

// Returns how many of the latest batch's lines have a product.
pub fn Reader.basket_count(self) -> Int { @pieces.sum(piece => piece.basket_count) }

// Visits each of the shard's products in the latest batch, as a basket and a position in it.
pub inline fn Reader.each_purchase(self, shard: Int, visit: fn([ProductId], Int)) {
  for piece in @pieces {
    for purchase in piece.by_shard[shard] {
      basket = piece.products[purchase.basket_start..purchase.basket_end]
      visit(basket, purchase.at - purchase.basket_start)
    }
  }
}

// Puts each line's products in order, and files each purchase under its shard.
fn Piece.arrange(edit self, block: Lines, shard_count: ShardCount) {
  for edit purchases in @by_shard { purchases.clear() }
  @basket_count = 0
  @products.clear()
  @products.extend(block.products)
  var start = 0
  for line_end in block.ends {
    end = start + sort_distinct(edit @products[start..line_end])
    for at in start..end {
      purchase = Purchase { basket_start: u32(start), at: u32(at), basket_end: u32(end) }
      @by_shard[shard_of(@products[at], shard_count)].push(purchase)
    }

    @basket_count += Int(end > start)
    start = line_end
  }
}

// Moves one of each known product to the front, in ascending order, and returns how many there are.
fn sort_distinct(edit line: [ProductId]) -> Size {
  line.sort()
  var size = 0
  for at in 0..line.size {
    product = line[at]
    if product != unknown and (size == 0 or line[size - 1] != product) {
      line[size] = product
      size += 1
    }
  }

  size
}
