// Sorts a basket's products and leaves out the repeats, so that each counts once.
import masks
import ./bits { low_bits, set_before, set_before_within_word }
import ./catalog { ProductId }

// Products are compared this many at a time.
pub const lanes = 16

// Sorting by comparing each product with all the others is slower for a longer list than this.
const longest_to_rank = 63

pub spec fn is_ascending(ids: [ProductId]) -> Bool {
  every later in 0..ids.size {
    every earlier in 0..later { ids[earlier] < ids[later] }
  }
}

// Whether `set` has each of the products just once, in ascending order, and has no others.
pub spec fn is_set_of(set: [ProductId], products: [ProductId]) -> Bool {
  is_ascending(set) and every id: ProductId { set.has(id) == products.has(id) }
}

// Sorts the first `sorted.size` products, which some padding has to follow. It leaves out the
// repeats, and returns how many that leaves.
pub inline fn sort_distinct(products: [ProductId], edit sorted: [ProductId]) -> Size {
  claim result <= sorted.size <= products.size
    and is_set_of(sorted[..result], products[..sorted.size])

  size = sorted.size
  if size <= longest_to_rank {
    // A product's position is the number of lower ones. If it's repeated, a position stays empty.
    own = products[..size]
    var filled: u64 = 0
    for product in own {
      invariant every k in 0..size {
        if has_bit(filled, k) { own.has(sorted[k]) and lower_than(sorted[k], own) == k }
      }

      position = count_lower(product, products, size)
      sorted[position] = product
      filled |= u64(1) << position
    }

    if filled == low_bits(size) {
      proof ranks_sort(own, sorted)
      return size
    }
  }

  sorted.copy_from(products[..size])
  plain_sort_distinct(edit sorted)
}

spec fn lower_than(product: ProductId, products: [ProductId]) -> Int {
  products.count(other => other < product)
}

proof fn ranks_rise(products: [ProductId], low: ProductId, high: ProductId) {
  claim if low < high {
    lower_than(low, products) + Int(products.has(low)) <= lower_than(high, products)
  }
}

proof fn ranks_sort(products: [ProductId], sorted: [ProductId]) {
  require sorted.size == products.size
  require every k in 0..sorted.size {
    products.has(sorted[k]) and lower_than(sorted[k], products) == k
  }

  claim is_set_of(sorted, products)

  prove every id in products { sorted.has(id) } by {
    ranks_rise(products, id, sorted[lower_than(id, products)])
  }
}

// Returns how many of the first `size` products are lower than this one.
inline fn count_lower(product: ProductId, products: [ProductId], size: Size) -> Int {
  require size <= longest_to_rank, size <= products.size
  claim result == lower_than(product, products[..size])

  first = products[..lanes]
  var lower = u64(masks.bitmask_x16(k => first[k] < product)), at = lanes
  while at < size {
    invariant every k in 0..size { has_bit(lower, k) == (k < at and products[k] < product) }

    more = products[at..at + lanes]
    lower |= u64(masks.bitmask_x16(k => more[k] < product)) <<% at
    at += lanes
  }

  proof set_before_within_word([lower], 0, size)
  prove every n in 0..size + 1 { set_before([lower], n) == lower_than(product, products[..n]) }
  (lower & low_bits(size)).count_ones()
}

// Moves one of each product to the front, in ascending order, and returns how many there are.
fn plain_sort_distinct(edit products: [ProductId]) -> Size {
  claim result <= products.size and is_set_of(products[..result], old products)

  products.sort()
  spec all = products
  var size = 0
  for at in 0..products.size {
    invariant 0 <= size <= at and is_set_of(products[..size], all[..at])
    invariant every n in at..products.size { products[n] == all[n] }
    invariant at == 0 or (size > 0 and products[size - 1] == all[at - 1])

    if size == 0 or products[size - 1] != products[at] {
      products[size] = products[at]
      size += 1
    }
  }

  size
}
