// Turns parsed lines into baskets. A basket's best sellers are the bits of a word, and its other
// products are a list in ascending order, with no repeats.
import cpu/simd512
import ./bits { each_bit, is_set, next_set, set_before, set_bit }
import ./catalog { ProductId, Span, unknown }
import ./distinct { is_set_of, lanes, sort_distinct }
import ./entries {
  Entry, a_basket_has_each_pair_once, are_chosen, are_stored, dropping_unused_starts, entries_of,
  have_best_sellers, storing_a_basket, times_in,
}
import ./lines { Lines }
import ./purchases { OwnedPair }

// The products with the lowest ids are the best sellers.
pub const best_seller_count = 64

// The baskets of one block. They're compact, since they go from core to core and may be kept.
pub type Baskets {
  // A word for each basket. Those that have no other products come last.
  pub readonly best_sellers: List<u64>,

  // The first `size` are the other products, one basket's after another. `starts` has a bit for
  // each of those, which is set where a basket starts.
  products: Ids,
  pub readonly size: Size,
  pub readonly starts: List<u64>,

  // A product's partners are those before it in its basket, unless this has a span for each.
  pub readonly chosen_partners: List<Span> = [],

  pub readonly entries: ProofOnly<List<Entry>> = proof_only([]),
}
  claim @is_sound()

pub spec fn Baskets.ids(self) -> [ProductId] { @products.all() }

// Whether the lists hold just the entries.
pub spec fn Baskets.is_sound(self) -> Bool {
  @entries.size == @size
    and @ids().size >= @size
    and @starts.size == @size.ceil_div(64)
    and if @chosen_partners.size == 0 {
      are_stored(@entries, @ids(), @starts, @best_sellers)
    } else {
      are_chosen(@entries, @ids(), @chosen_partners)
        and have_best_sellers(@entries, @starts, @best_sellers)
    }
}

// How many of the baskets have the pair, or the product if it's paired with itself.
pub spec fn Baskets.times(self, pair: OwnedPair) -> Int {
  claim result >= 0

  having_both(@best_sellers, pair.owner, pair.partner) + times_in(@entries, pair)
}

// How many of all the blocks' baskets have the pair.
pub spec fn times_in_all(blocks: [Baskets], pair: OwnedPair) -> Int {
  claim result >= 0

  blocks.sum(block => block.times(pair))
}

// The same, but 0 for a pair of two best sellers.
pub spec fn times_in_entries(blocks: [Baskets], pair: OwnedPair) -> Int {
  claim result >= 0

  blocks.sum(block => times_in(block.entries, pair))
}

pub spec fn having_both(best_sellers: [u64], a: Int, b: Int) -> Int {
  best_sellers.count(bits => has_bit(bits, a) and has_bit(bits, b))
}

type Ids = narrow(List<u16>) | wide(List<ProductId>)

spec fn Ids.all(self) -> [ProductId] {
  match self {
    :narrow(ids) => ids.map(id => ProductId(id))
    :wide(ids) => ids
  }
}

// About what a Baskets and its allocations take, even if it has no baskets.
const overhead_bytes = 256

// How many of the lines name both products, however often.
spec fn naming(lines: [List<ProductId>], pair: OwnedPair) -> Int {
  lines.count(line => line.has(pair.owner) and line.has(pair.partner))
}

// Leaves out the unknown products.
pub simd fn Baskets.of(block: Lines) -> Baskets {
  // A product that's repeated on a line counts once, and so does each of its pairs.
  claim every pair: OwnedPair {
    if pair.partner <= pair.owner < unknown { result.times(pair) == naming(block.all(), pair) }
  }

  // Each line that names a product is one basket.
  claim result.best_sellers.size == block.all().count(line => line.any(id => id != unknown))

  simd512.enable()
  Unsorted.of(block).sorted()
}

// A line that has some products besides its best sellers.
spec data Line { best_sellers: u64, others: List<ProductId> }

spec fn Line.has(self, pair: OwnedPair) -> Bool {
  @others.has(pair.owner)
    and (has_bit(@best_sellers, pair.partner)
      or (pair.partner <= pair.owner and @others.has(pair.partner)))
}

// Baskets whose other products are still as their lines had them, and end at `ends`.
type Unsorted {
  best_sellers: List<u64>,
  others: List<ProductId>,
  ends: List<u32>,
  lines: ProofOnly<List<Line>>,
}
  claim @lines.size <= @best_sellers.size and are_listed(@lines, @best_sellers, @others, @ends)

spec fn are_listed(lines: [Line], best_sellers: [u64], others: [ProductId], ends: [u32]) -> Bool {
  lines.size == ends.size and every n in 0..lines.size {
    0 <= end_before(ends, n) < ends[n] <= others.size
      and others[end_before(ends, n)..ends[n]] == lines[n].others
      and best_sellers.get(n) == lines[n].best_sellers
      and every id in lines[n].others { id >= best_seller_count }
  }
}

spec fn end_before(ends: [u32], n: Int) -> Int { Int(ends.get(n - 1) else 0) }

inline fn Unsorted.of(block: Lines) -> Unsorted {
  claim every pair: OwnedPair {
    if pair.partner <= pair.owner < unknown {
      having_both(result.best_sellers, pair.owner, pair.partner)
          + result.lines.count(line => line.has(pair))
        == naming(block.all(), pair)
    }
  }

  claim result.best_sellers.size == block.all().count(line => line.any(id => id != unknown))

  var others = List.filled(block.products.size + lanes, ProductId(0))
  var ends = List<u32>(), best_sellers = List<u64>(), without_others = List<u64>()
  ends.reserve(block.ends.size)
  best_sellers.reserve_exact(block.ends.size)
  var start = 0, size = 0
  spec var lines: [Line] = []
  for n, end in block.ends {
    invariant start == end_before(block.ends, n)
      and size == end_before(ends, ends.size)
      and size <= others.size
    invariant best_sellers.size == lines.size
      and are_listed(lines, best_sellers, others[..size], ends)
    invariant best_sellers.size + without_others.size
      == block.all()[..n].count(line => line.any(id => id != unknown))
    invariant every pair: OwnedPair {
      if pair.partner <= pair.owner < unknown {
        having_both(best_sellers, pair.owner, pair.partner)
            + having_both(without_others, pair.owner, pair.partner)
            + lines.count(line => line.has(pair))
          == naming(block.all()[..n], pair)
      }
    }

    fields = block.products[start..end]
    prove block.all()[..n + 1] == block.all()[..n] + [fields]
    (bits, count) = split(fields, edit others[size..])
    proof a_line_is_split_whole(fields, bits)
    start = end
    size += count
    if count > 0 {
      best_sellers.push(bits)
      ends.push(u32(size))
      spec lines = lines + [Line { best_sellers: bits, others: others_in(fields) }]
    } else if bits != 0 {
      without_others.push(bits)
    }
  }

  best_sellers.extend(without_others)
  best_sellers.shrink_to_fit()
  Unsorted { best_sellers, others, ends, lines: proof_only(lines) }
}

proof fn a_line_is_split_whole(fields: [ProductId], bits: u64) {
  require every k in 0..64 { has_bit(bits, k) == fields.has(u32(k)) }
  claim every id: ProductId {
    has_bit(bits, id) == (id < best_seller_count and fields.has(id))
  }

  claim every id: ProductId {
    others_in(fields).has(id) == (best_seller_count <= id < unknown and fields.has(id))
  }

  claim fields.any(id => id != unknown) == (bits != 0 or others_in(fields).size > 0)
}

inline fn Unsorted.sorted(take self) -> Baskets {
  claim result.best_sellers == old @best_sellers
  claim every pair: OwnedPair {
    times_in(result.entries, pair) == (old @lines).count(line => line.has(pair))
  }

  size = Int(@ends.last() else 0)
  var sorted = List.filled(size, ProductId(0)), starts = List.filled(size.ceil_div(64), u64(0))
  var from = 0, to = 0
  spec var entries: [Entry] = []
  for n, end in @ends {
    invariant from == end_before(@ends, n)
      and to == entries.size
      and to <= sorted.size <= 64 * starts.size
    invariant set_before(starts, to) == n
      and every at in to..64 * starts.size { not is_set(starts, at) }
    invariant are_stored(entries, sorted[..to], starts, @best_sellers)

    spec (earlier, earlier_starts, line) = (sorted[..to], starts, @lines[n])
    set_bit(edit starts, to)
    count = sort_distinct(@others[from..], edit sorted[to..to + end - from])

    spec basket = sorted[to..to + count]
    prove is_set_of(basket, line.others) and basket.has(line.others[0])
    prove every id in basket { line.others.has(id) and id >= best_seller_count }
    proof storing_a_basket(entries, earlier, earlier_starts, starts, @best_sellers, n, basket)
    prove every pair: OwnedPair {
      times_in(entries_of(line.best_sellers, basket), pair) == Int(line.has(pair))
    } by {
      a_basket_has_each_pair_once(line.best_sellers, basket, pair)
    }

    spec entries = entries + entries_of(line.best_sellers, basket)
    (from, to) = (end, to + count)
  }

  proof dropping_unused_starts(entries, sorted[..to], starts, @best_sellers, to.ceil_div(64))
  starts.truncate(to.ceil_div(64))
  starts.shrink_to_fit()
  Baskets {
    best_sellers: take @best_sellers,
    products: Ids.of(sorted[..to]),
    size: to,
    starts,
    entries: proof_only(entries),
  }
}

spec fn others_in(line: [ProductId]) -> [ProductId] {
  line.filter(id => id >= best_seller_count and id != unknown)
}

// Returns the line's best sellers, and how many other products it has put in `others`.
inline fn split(line: [ProductId], edit others: [ProductId]) -> (u64, Size) {
  claim every k in 0..64 { has_bit(result.0, k) == line.has(u32(k)) }
  claim result.1 <= others.size and others[..result.1] == others_in(line)

  var bits: u64 = 0, size = 0
  for product in line {
    is_best_seller = product < best_seller_count
    bits |= u64(Int(is_best_seller)) << Int(product % best_seller_count)
    others[size] = product
    size += Int((not is_best_seller) & (product != unknown))
  }

  (bits, size)
}

inline fn Ids.of(ids: [ProductId]) -> Ids {
  claim result.all() == ids

  var all_bits: u32 = 0
  for at, id in ids {
    invariant all_bits > 0xffff or every n in 0..at { ids[n] <= 0xffff }

    all_bits |= id
  }

  if all_bits > 0xffff { :wide(copy ids) } else { :narrow(ids.map(id => u16.wrap(id))) }
}

// Puts the products at the start of `out`, and leaves it at least `padding` more items.
pub inline fn Baskets.copy_products(self, edit out: List<ProductId>, padding: Size) {
  claim out.size >= @ids().size + padding and out[..@ids().size] == @ids()

  match @products {
    :narrow(ids) => {
      out.grow_to(ids.size + padding, 0)
      edit start = out[..ids.size]
      for n in 0..ids.size { start[n] = ids[n] }
    }
    :wide(ids) => {
      out.grow_to(ids.size + padding, 0)
      out[..ids.size].copy_from(ids)
    }
  }
}

// Fetches the products that one word of `starts` is for, and about their share of the rest.
pub inline fn Baskets.prefetch(self, word: Int) {
  if @products is :narrow(ids) {
    ids.prefetch(64 * word)
    ids.prefetch(64 * word + 32)
  }

  @starts.prefetch(word)
  @best_sellers.prefetch(12 * word)
  @best_sellers.prefetch(12 * word + 6)
}

// It goes by the lists' sizes, so `Baskets.of` mustn't leave them any spare capacity.
pub fn Baskets.bytes(self) -> Size {
  product_bytes = match @products {
    :narrow(ids) => 2 * ids.size
    :wide(ids) => 4 * ids.size
  }

  words = @best_sellers.size + @starts.size + @chosen_partners.size

  // The allocator rounds the lists' sizes up, by about an eighth.
  overhead_bytes + (product_bytes + 8 * words) * 9 / 8
}

pub fn bytes_in(blocks: [Baskets]) -> Size { blocks.sum(block => block.bytes()) }

// Visits each basket, as its best sellers and its other products.
pub inline fn Baskets.each(self, visit: fn(u64, [ProductId])) {
  var products = List<ProductId>(), bounds = List<Int>()
  @copy_products(edit products, 0)
  for word, bits in @starts { each_bit(bits, k => bounds.push(64 * word + Int(k))) }
  bounds.grow_to(@best_sellers.size + 1, @size)
  for n, bits in @best_sellers { visit(bits, products[bounds[n]..bounds[n + 1]]) }
}

// Returns where the basket that starts at `start` ends.
pub inline fn Baskets.basket_end(self, start: Size) -> Size {
  require start <= @size
  claim min(start + 1, @size) <= result <= @size and (result == @size or is_set(@starts, result))
  claim every at in start + 1..result { not is_set(@starts, at) }

  next_set(@starts, start + 1, @size)
}

// Returns baskets whose products have these partners. The first `spans.size` ids are the products.
pub fn Baskets.with_partners(
  take best_sellers: List<u64>,
  take ids: List<ProductId>,
  take starts: List<u64>,
  take spans: List<Span>,
  entries: ProofOnly<List<Entry>>,
) -> Baskets {
  proved require starts.size == spans.size.ceil_div(64)
    and are_chosen(entries, ids, spans)
    and have_best_sellers(entries, starts, best_sellers)
  claim result.entries == entries and result.best_sellers == old best_sellers

  Baskets {
    best_sellers,
    products: :wide(ids),
    size: spans.size,
    starts,
    chosen_partners: spans,
    entries,
  }
}
