// Turns parsed lines into baskets. A basket's best sellers are the bits of a word, and its other
// products are a list in ascending order, with no repeats.
import masks
import cpu/simd512
import ./catalog { ProductId, unknown }
import ./lines { Lines }

// The products with the lowest ids are the best sellers.
pub const best_seller_count = 64

// Products are compared this many at a time.
const lanes = 16

// Sorting by comparing each product with all the others is slower for a longer list than this.
const longest_to_rank = 63

// The baskets of one block. Its lists are used again for the next.
pub type Baskets {
  pub readonly best_sellers: List<u64> = [],
  pub readonly sizes: List<u32> = [],           // How many other products each basket has.
  pub readonly products: List<ProductId> = [],  // Those products, one basket's after another.
  unsorted: List<ProductId> = [],
}

// A copy of some baskets, in less memory.
pub type Packed { best_sellers: List<u64>, sizes: Numbers, products: Numbers }

type Numbers = narrow(List<u16>) | wide(List<u32>)

// What a Packed and its allocations take, even if it has no baskets.
const packed_overhead = 160

pub fn Baskets.new() -> Baskets { Baskets {} }

// Replaces the baskets with these lines', and leaves out the unknown products.
pub simd fn Baskets.read(edit self, block: Lines) {
  simd512.enable()
  @best_sellers.clear()
  @sizes.clear()
  @unsorted.grow_to(block.products.size + lanes, 0)
  var start = 0, size = 0
  for end in block.ends {
    (bits, others) = split(block.products[start..end], edit @unsorted[size..])
    if bits != 0 or others > 0 {
      @best_sellers.push(bits)
      @sizes.push(u32(others))
    }

    start = end
    size += others
  }

  @products.grow_to(size, 0)
  var from = 0, to = 0
  for edit count in @sizes {
    distinct = sort_distinct(@unsorted[from..], edit @products[to..to + count])
    from += count
    to += distinct
    count = u32(distinct)
  }

  @products.truncate(to)
}

// Returns the line's best sellers, and how many other products it has put in `others`.
inline fn split(line: [ProductId], edit others: [ProductId]) -> (u64, Size) {
  var bits: u64 = 0, size = 0
  for product in line {
    is_best_seller = product < best_seller_count
    bits |= u64(Int(is_best_seller)) << Int(product % best_seller_count)
    others[size] = product
    size += Int((not is_best_seller) & (product != unknown))
  }

  (bits, size)
}

// Sorts the first `sorted.size` products, which some padding has to follow. It leaves out the
// repeats, and returns how many that leaves.
inline fn sort_distinct(products: [ProductId], edit sorted: [ProductId]) -> Size {
  size = sorted.size
  if size <= longest_to_rank {
    // A product's position is the number of lower ones. If it's repeated, a position stays empty.
    all = (u64(1) << size) - 1
    var filled: u64 = 0
    first = products[..lanes]
    for product in products[..size] {
      var lower = u64(masks.bitmask_x16(k => first[k] < product))
      for at in lanes..size by lanes {
        more = products[at..at + lanes]
        lower |= u64(masks.bitmask_x16(k => more[k] < product)) <<% at
      }

      position = (lower & all).count_ones()
      sorted[position] = product
      filled |= u64(1) << position
    }

    if filled == all { return size }
  }

  sorted.copy_from(products[..size])
  plain_sort_distinct(edit sorted)
}

// Moves one of each product to the front, in ascending order, and returns how many there are.
fn plain_sort_distinct(edit products: [ProductId]) -> Size {
  products.sort()
  var size = 0
  for at in 0..products.size {
    if size == 0 or products[size - 1] != products[at] {
      products[size] = products[at]
      size += 1
    }
  }

  size
}

pub simd fn Baskets.packed(self) -> Packed {
  Packed { best_sellers: @best_sellers, sizes: Numbers.of(@sizes), products: Numbers.of(@products) }
}

pub simd fn Baskets.unpack(edit self, packed: Packed) {
  @best_sellers.clear()
  @best_sellers.extend(packed.best_sellers)
  packed.sizes.copy_to(edit @sizes)
  packed.products.copy_to(edit @products)
}

pub fn Packed.bytes(self) -> Size {
  packed_overhead + 8 * @best_sellers.size + @sizes.bytes() + @products.bytes()
}

inline fn Numbers.of(numbers: [u32]) -> Numbers {
  var all_bits: u32 = 0
  for number in numbers { all_bits |= number }
  if all_bits > 0xffff { :wide(copy numbers) } else { :narrow(numbers.map(n => u16.wrap(n))) }
}

inline fn Numbers.copy_to(self, edit numbers: List<u32>) {
  numbers.clear()
  match self {
    :narrow(items) => for item in items { numbers.push(item) }
    :wide(items) => numbers.extend(items)
  }
}

fn Numbers.bytes(self) -> Size {
  match self {
    :narrow(items) => 2 * items.size
    :wide(items) => 4 * items.size
  }
}
