// Turns a block of lines into baskets, each with its products in ascending order and no repeats.
//
// Threads can't share a table that they all write to. So a block is parsed in pieces, and its pairs
// are then counted in shards. Each pair has one product that *owns* it, and each product belongs to
// one shard. A shard goes through the purchases of its own products, and writes only to its own
// counters. Nothing here lists the pairs, so a huge basket takes no more room than its products.
import masks
import ./catalog { BadName, Catalog, ProductId, Span, unknown }

pub const max_shards = 16
const piece_count = 16

pub type ShardCount = Int where 1 <= it <= max_shards and it.is_power_of_two()

pub table Separator | byte: u8 {
  comma             | ','
  semicolon         | ';'
  tab               | '\t'
  space             | ' '
}

// The number counts from 1.
pub data BadLine { number: Int, problem: BadName }

// A product in a basket. These are positions in a piece's products.
type Purchase { basket_start: u32, at: u32, basket_end: u32 }

// Some whole lines of a block. Its lists are used again for each block.
type Piece {
  text_start: Size = 0,
  names: List<Span> = [],
  products: List<ProductId> = [],  // One for each name.
  line_ends: List<Size> = [],      // For each line, where its names end.
  basket_count: Size = 0,
  by_shard: List<List<Purchase>>,
}

pub type Reader {
  separator: Separator,
  shard_count: ShardCount,
  pieces: List<Piece>,
  lines_read: Size = 0,
}

pub inline fn shard_of(product: ProductId, shard_count: ShardCount) -> Int {
  Int(product) & (shard_count - 1)
}

pub fn Reader.new(separator: Separator, shard_count: ShardCount) -> Reader {
  piece = Piece { by_shard: List.filled(shard_count, List<Purchase>()) }
  Reader { separator, shard_count, pieces: List.filled(piece_count, piece) }
}

// Reads the next block, and adds its new products to the catalog.
pub fn Reader.read_all_products(edit self, block: [u8], edit catalog: Catalog) {
  @parse(block, catalog)
  for edit piece in @pieces {
    piece.add_unknown_names(block[piece.text_start..], @lines_read, edit catalog)
    @lines_read += piece.line_ends.size
  }

  @arrange()
}

// Reads the next block, and leaves out the products that aren't in the catalog.
pub fn Reader.read_known_products(edit self, block: [u8], catalog: Catalog) {
  @parse(block, catalog)
  @arrange()
}

// Returns how many of the latest block's lines have a product.
pub fn Reader.basket_count(self) -> Int { @pieces.sum(piece => piece.basket_count) }

// Visits each of the shard's products in the latest block, as a basket and a position in it.
pub inline fn Reader.each_purchase(self, shard: Int, visit: fn([ProductId], Int)) {
  for piece in @pieces {
    for purchase in piece.by_shard[shard] {
      basket = piece.products[purchase.basket_start..purchase.basket_end]
      visit(basket, purchase.at - purchase.basket_start)
    }
  }
}

fn Reader.parse(edit self, block: [u8], catalog: Catalog) {
  var bounds: List<Size> = [0]
  for number in 1..=piece_count {
    bounds.push(next_line_start(block, max(bounds[number - 1], block.size * number / piece_count)))
  }

  separator = @separator.byte
  @pieces.parallel_each((number, edit piece) => {
    piece.text_start = bounds[number]
    piece.parse(block[bounds[number]..bounds[number + 1]], separator, catalog)
  })
}

// Returns the first position from `at` on where a line starts, or else the end of the block.
fn next_line_start(block: [u8], at: Size) -> Size {
  if at == 0 { return 0 }
  line_break = block[at - 1..].find('\n') else return block.size
  at + line_break
}

fn Reader.arrange(edit self) {
  shard_count = @shard_count
  @pieces.parallel_each((_, edit piece) => piece.arrange(shard_count))
}

fn Piece.parse(edit self, text: [u8], separator: u8, catalog: Catalog) {
  @split(text, separator)
  @products.clear()
  catalog.find_all(text, @names, edit @products)
}

// Finds the names and the lines, by testing 64 bytes at a time for the ends of both.
simd fn Piece.split(edit self, text: [u8], separator: u8) {
  @names.clear()
  @line_ends.clear()
  var start = 0, padded = [u8(0); 64]
  for at in 0..text.size by 64 {
    rest = text[at..]
    var ends = if rest.size >= 64 {
      field_ends(rest, separator)
    } else {
      padded[..rest.size].copy_from(rest)
      field_ends(padded, separator)
    }

    while ends != 0 {
      end = at + masks.first_set_bit(ends)
      ends = masks.clear_first_set_bit(ends)
      @add_name(text, start, end)
      if text[end] == '\n' { @line_ends.push(@names.size) }
      start = end + 1
    }
  }

  if text.last() is some(byte) and byte != '\n' {
    @add_name(text, start, text.size)
    @line_ends.push(@names.size)
  }
}

inline fn field_ends(text: [u8], separator: u8) -> u64 {
  require text.size >= 64

  masks.bitmask_x64(k => (text[k] == separator) | (text[k] == '\n'))
}

// Adds the field without the blanks around it, unless that leaves nothing.
inline fn Piece.add_name(edit self, text: [u8], field_start: Size, field_end: Size) {
  var start = field_start, end = field_end
  while start < end and is_blank(text[start]) { start += 1 }
  while start < end and is_blank(text[end - 1]) { end -= 1 }
  if start < end { @names.push(Span { start: u32(start), end: u32(end) }) }
}

inline fn is_blank(byte: u8) -> Bool { byte is ' ' | '\t' | '\r' }

// The pieces take turns at this, so the ids don't depend on which thread was first.
fn Piece.add_unknown_names(edit self, text: [u8], lines_before: Size, edit catalog: Catalog) {
  var at = 0
  while @products[at..].find(unknown) is some(known) {
    at += known
    name = @names[at]
    @products[at] = catalog.find_or_add(text[name.start..name.end]) catch problem {
      line = @line_ends.partition_point(end => end <= at)
      fail BadLine { number: lines_before + line + 1, problem }
    }
  }
}

// Puts each line's products in order, and files each purchase under its shard.
fn Piece.arrange(edit self, shard_count: ShardCount) {
  for edit purchases in @by_shard { purchases.clear() }
  @basket_count = 0
  var start = 0
  for line_end in @line_ends {
    end = start + sort_distinct(edit @products[start..line_end])
    for at in start..end {
      purchase = Purchase { basket_start: u32(start), at: u32(at), basket_end: u32(end) }
      @by_shard[shard_of(@products[at], shard_count)].push(purchase)
    }

    @basket_count += Int(end > start)
    start = line_end
  }
}

// Moves one of each known product to the front, in ascending order, and returns how many there are.
fn sort_distinct(edit line: [ProductId]) -> Size {
  line.sort()
  var size = 0
  for at in 0..line.size {
    product = line[at]
    if product != unknown and (size == 0 or line[size - 1] != product) {
      line[size] = product
      size += 1
    }
  }

  size
}
