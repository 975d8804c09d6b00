// Turns parsed lines into baskets. A basket's best sellers are the bits of a word, and its other
// products are a list in ascending order, with no repeats.
import cpu/simd512
import ./bits { each_bit }
import ./catalog { ProductId, Span, unknown }
import ./distinct { lanes, sort_distinct }
import ./lines { Lines }

// The products with the lowest ids are the best sellers.
pub const best_seller_count = 64

// The baskets of one block. They're compact, since they go from core to core and may be kept.
pub type Baskets {
  // A word for each basket. Those that have no other products come last.
  pub readonly best_sellers: List<u64>,

  // The first `size` are the other products, one basket's after another. `starts` has a bit for
  // each of those, which is set where a basket starts.
  products: Ids,
  pub readonly size: Size,
  pub readonly starts: List<u64>,

  // A product's partners are those before it in its basket, unless this has a span for each.
  pub readonly chosen_partners: List<Span> = [],
}

type Ids = narrow(List<u16>) | wide(List<ProductId>)

// About what a Baskets and its allocations take, even if it has no baskets.
const overhead_bytes = 256

// Leaves out the unknown products.
pub simd fn Baskets.of(block: Lines) -> Baskets {
  simd512.enable()
  var unsorted = List.filled(block.products.size + lanes, ProductId(0))
  var sizes = List<u32>(), best_sellers = List<u64>(), without_others = List<u64>()
  sizes.reserve(block.ends.size)
  best_sellers.reserve_exact(block.ends.size)
  var start = 0, size = 0
  for end in block.ends {
    (bits, others) = split(block.products[start..end], edit unsorted[size..])
    if others > 0 {
      best_sellers.push(bits)
      sizes.push(u32(others))
    } else if bits != 0 {
      without_others.push(bits)
    }

    start = end
    size += others
  }

  best_sellers.extend(without_others)
  var sorted = List.filled(size, ProductId(0)), starts = List.filled(size.ceil_div(64), u64(0))
  var from = 0, to = 0
  for count in sizes {
    starts[to / 64] |= u64(1) << (to % 64)
    to += sort_distinct(unsorted[from..], edit sorted[to..to + count])
    from += count
  }

  starts.truncate(to.ceil_div(64))
  Baskets { best_sellers, products: Ids.of(sorted[..to]), size: to, starts }
}

spec fn others_in(line: [ProductId]) -> [ProductId] {
  line.filter(id => id >= best_seller_count and id != unknown)
}

// Returns the line's best sellers, and how many other products it has put in `others`.
inline fn split(line: [ProductId], edit others: [ProductId]) -> (u64, Size) {
  claim every k in 0..64 { has_bit(result.0, k) == line.has(u32(k)) }
  claim result.1 <= others.size and others[..result.1] == others_in(line)

  var bits: u64 = 0, size = 0
  for at, product in line {
    invariant every k in 0..64 { has_bit(bits, k) == line[..at].has(u32(k)) }
    invariant 0 <= size <= others.size and others[..size] == others_in(line[..at])

    is_best_seller = product < best_seller_count
    bits |= u64(Int(is_best_seller)) << Int(product % best_seller_count)
    others[size] = product
    size += Int((not is_best_seller) & (product != unknown))
  }

  (bits, size)
}

inline fn Ids.of(ids: [ProductId]) -> Ids {
  var all_bits: u32 = 0
  for id in ids { all_bits |= id }
  if all_bits > 0xffff { :wide(copy ids) } else { :narrow(ids.map(id => u16.wrap(id))) }
}

// Puts the products at the start of `out`, and leaves it at least `padding` more items.
pub inline fn Baskets.copy_products(self, edit out: List<ProductId>, padding: Size) {
  match @products {
    :narrow(ids) => {
      out.grow_to(ids.size + padding, 0)
      edit start = out[..ids.size]
      for n in 0..ids.size { start[n] = ids[n] }
    }
    :wide(ids) => {
      out.grow_to(ids.size + padding, 0)
      out[..ids.size].copy_from(ids)
    }
  }
}

// Fetches the products that one word of `starts` is for, and about their share of the rest.
pub inline fn Baskets.prefetch(self, word: Int) {
  if @products is :narrow(ids) {
    ids.prefetch(64 * word)
    ids.prefetch(64 * word + 32)
  }

  @starts.prefetch(word)
  @best_sellers.prefetch(12 * word)
  @best_sellers.prefetch(12 * word + 6)
}

pub fn Baskets.bytes(self) -> Size {
  product_bytes = match @products {
    :narrow(ids) => 2 * ids.size
    :wide(ids) => 4 * ids.size
  }

  words = @best_sellers.size + @starts.size + @chosen_partners.size

  // The allocator rounds the lists' sizes up, by about an eighth.
  overhead_bytes + (product_bytes + 8 * words) * 9 / 8
}

// Visits each basket, as its best sellers and its other products.
pub inline fn Baskets.each(self, visit: fn(u64, [ProductId])) {
  var products = List<ProductId>(), bounds = List<Int>()
  @copy_products(edit products, 0)
  for word, bits in @starts { each_bit(bits, k => bounds.push(64 * word + Int(k))) }
  bounds.grow_to(@best_sellers.size + 1, @size)
  for n, bits in @best_sellers { visit(bits, products[bounds[n]..bounds[n + 1]]) }
}

// Which of a product's pairs a pass counts: none, those with a `wanted` product, or all.
pub type Interest = ignored | partner | wanted

// Returns baskets that have all the pairs of interest, and no others but some with a best seller.
// There's an interest for each product.
pub fn Baskets.narrowed(self, interests: [Interest]) -> Baskets {
  var wanted_best_sellers: u64 = 0
  for id, interest in interests.first_items(best_seller_count) {
    wanted_best_sellers |= u64(Int(interest is :wanted)) << id
  }

  // A product that isn't wanted itself has its partners in `wanted`, which will follow `kept`.
  var kept = List<ProductId>(), wanted = List<ProductId>(), spans = List<Span>()
  var best_sellers = List<u64>(), without_others = List<u64>()
  var starts = List.filled(@starts.size, u64(0))
  @each((bits, products) => {
    if bits & wanted_best_sellers == 0 and not products.any(id => interests[id] is :wanted) {
      return
    }

    (start, wanted_start) = (kept.size, wanted.size)
    for id in products {
      match interests[id] {
        :ignored => continue
        :partner => spans.push(Span { start: u32(wanted_start), end: u32(wanted.size) })
        :wanted => {
          spans.push(Span { start: u32(start), end: u32(kept.size) })
          wanted.push(id)
        }
      }

      kept.push(id)
    }

    if kept.size > start {
      starts[start / 64] |= u64(1) << (start % 64)
      best_sellers.push(bits)
    } else {
      without_others.push(bits)
    }
  })

  size = kept.size
  for n, edit span in spans {
    offset = if interests[kept[n]] is :wanted { 0 } else { u32(size) }
    span = Span { start: span.start + offset, end: span.end + offset }
  }

  starts.truncate(size.ceil_div(64))
  Baskets {
    best_sellers: best_sellers + without_others,
    products: :wide(kept + wanted),
    size,
    starts,
    chosen_partners: spans,
  }
}
