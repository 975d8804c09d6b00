// Turns parsed lines into baskets, each with its products in ascending order and no repeats.
import ./catalog { ProductId, unknown }
import ./lines { Lines }

// The baskets of one block. Its lists are used again for the next.
pub type Baskets {
  pub readonly sizes: List<u32> = [],
  pub readonly products: List<ProductId> = [],  // One basket's after another.
}

pub fn Baskets.new() -> Baskets { Baskets {} }

// Replaces the baskets with these lines', and leaves out the unknown products.
pub fn Baskets.read(edit self, block: Lines) {
  @sizes.clear()
  @products.clear()
  var start = 0
  for end in block.ends {
    first = @products.size
    @products.extend(block.products[start..end])
    size = sort_distinct(edit @products[first..])
    @products.truncate(first + size)
    if size > 0 { @sizes.push(u32(size)) }
    start = end
  }
}

// Moves one of each known product to the front, in ascending order, and returns how many there are.
fn sort_distinct(edit line: [ProductId]) -> Size {
  line.sort()
  var size = 0
  for at in 0..line.size {
    product = line[at]
    if product != unknown and (size == 0 or line[size - 1] != product) {
      line[size] = product
      size += 1
    }
  }

  size
}
