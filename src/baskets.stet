// Turns a block of lines into baskets, each with its products in ascending order and no repeats.
//
// Threads can't share a table that they all write to. So a block is parsed in pieces, and its pairs
// are then counted in shards. Each pair has one product that *owns* it, and each product belongs to
// one shard. A shard goes through the purchases of its own products, and writes only to its own
// counters. Nothing here lists the pairs, so a huge basket takes no more room than its products.
import ./catalog { Catalog, ProductId, unknown }
import ./lines { Lines, Separator }

pub const max_shards = 16
const piece_count = 16

pub type ShardCount = Int where 1 <= it <= max_shards and it.is_power_of_two()

// A product in a basket. These are positions in a piece's products.
type Purchase { basket_start: u32, at: u32, basket_end: u32 }

// Some whole lines of a block. Its lists are used again for each block.
type Piece {
  lines: Lines = lines.parse("", 0, Catalog.new()),
  products: List<ProductId> = [],
  basket_count: Size = 0,
  by_shard: List<List<Purchase>>,
}

pub type Reader {
  separator: Separator,
  shard_count: ShardCount,
  pieces: List<Piece>,
  lines_read: Size = 0,
}

pub inline fn shard_of(product: ProductId, shard_count: ShardCount) -> Int {
  Int(product) & (shard_count - 1)
}

pub fn Reader.new(separator: Separator, shard_count: ShardCount) -> Reader {
  piece = Piece { by_shard: List.filled(shard_count, List<Purchase>()) }
  Reader { separator, shard_count, pieces: List.filled(piece_count, piece) }
}

// Reads the next block, and adds its new products to the catalog.
pub fn Reader.read_all_products(edit self, block: [u8], edit catalog: Catalog) {
  @parse(block, catalog)
  for edit piece in @pieces {
    piece.lines.add_new_products(@lines_read, edit catalog)
    @lines_read += piece.lines.ends.size
  }

  @arrange()
}

// Reads the next block, and leaves out the products that aren't in the catalog.
pub fn Reader.read_known_products(edit self, block: [u8], catalog: Catalog) {
  @parse(block, catalog)
  @arrange()
}

// Returns how many of the latest block's lines have a product.
pub fn Reader.basket_count(self) -> Int { @pieces.sum(piece => piece.basket_count) }

// Visits each of the shard's products in the latest block, as a basket and a position in it.
pub inline fn Reader.each_purchase(self, shard: Int, visit: fn([ProductId], Int)) {
  for piece in @pieces {
    for purchase in piece.by_shard[shard] {
      basket = piece.products[purchase.basket_start..purchase.basket_end]
      visit(basket, purchase.at - purchase.basket_start)
    }
  }
}

fn Reader.parse(edit self, block: [u8], catalog: Catalog) {
  var bounds: List<Size> = [0]
  for number in 1..=piece_count {
    bounds.push(next_line_start(block, max(bounds[number - 1], block.size * number / piece_count)))
  }

  separator = @separator.byte
  @pieces.parallel_each((number, edit piece) => {
    piece.lines = lines.parse(block[bounds[number]..bounds[number + 1]], separator, catalog)
  })
}

// Returns the first position from `at` on where a line starts, or else the end of the block.
fn next_line_start(block: [u8], at: Size) -> Size {
  if at == 0 { return 0 }
  line_break = block[at - 1..].find('\n') else return block.size
  at + line_break
}

fn Reader.arrange(edit self) {
  shard_count = @shard_count
  @pieces.parallel_each((_, edit piece) => piece.arrange(shard_count))
}

// Puts each line's products in order, and files each purchase under its shard.
fn Piece.arrange(edit self, shard_count: ShardCount) {
  for edit purchases in @by_shard { purchases.clear() }
  @basket_count = 0
  @products.clear()
  @products.extend(@lines.products)
  var start = 0
  for line_end in @lines.ends {
    end = start + sort_distinct(edit @products[start..line_end])
    for at in start..end {
      purchase = Purchase { basket_start: u32(start), at: u32(at), basket_end: u32(end) }
      @by_shard[shard_of(@products[at], shard_count)].push(purchase)
    }

    @basket_count += Int(end > start)
    start = line_end
  }
}

// Moves one of each known product to the front, in ascending order, and returns how many there are.
fn sort_distinct(edit line: [ProductId]) -> Size {
  line.sort()
  var size = 0
  for at in 0..line.size {
    product = line[at]
    if product != unknown and (size == 0 or line[size - 1] != product) {
      line[size] = product
      size += 1
    }
  }

  size
}
