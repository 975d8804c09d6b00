// Leaves out of a block the pairs that a pass isn't counting, so that it needn't look at them.
import masks
import parallel
import ./baskets { Baskets, best_seller_count, having_both, times_in_all }
import ./bits { is_set, set_before, set_bit }
import ./catalog { ProductId, Span }
import ./distinct { is_ascending }
import ./entries {
  Entry, adding_best_sellers, entries_of, have_best_sellers, reading_a_basket, times_in,
}
import ./purchases { OwnedPair }

// Which of a product's pairs a pass counts: none, those with a `wanted` product, or all.
pub type Interest = ignored | partner | wanted

spec fn interest_in(id: ProductId, interests: [Interest]) -> Interest {
  interests.get(id) else :ignored
}

pub spec fn is_of_interest(pair: OwnedPair, interests: [Interest]) -> Bool {
  (a, b) = (interest_in(pair.owner, interests), interest_in(pair.partner, interests))
  pair.partner < pair.owner
    and a is not :ignored
    and b is not :ignored
    and (a is :wanted or b is :wanted)
}

pub fn narrow_all(blocks: [Baskets], interests: [Interest]) -> List<Baskets> {
  claim every pair: OwnedPair {
    if is_of_interest(pair, interests) { times_in_all(result, pair) == times_in_all(blocks, pair) }
  }

  parallel.map(blocks, block => narrowed(block, interests))
}

// Returns baskets that have no pairs but those of interest, and some with a best seller. There's an
// interest for each product.
pub fn narrowed(block: Baskets, interests: [Interest]) -> Baskets {
  require block.chosen_partners.is_empty()
  claim every pair: OwnedPair {
    if is_of_interest(pair, interests) { result.times(pair) == block.times(pair) }
  }

  wanted = wanted_best_sellers(interests)
  var ids = List<ProductId>(), narrow = Narrow.new(block.starts.size), start = 0
  block.copy_products(edit ids, 0)
  for n, bits in block.best_sellers {
    invariant 0 <= start <= block.size and narrow.has_spans(interests)
    invariant start == block.size
      or (is_set(block.starts, start) and set_before(block.starts, start) == n)
    invariant every pair: OwnedPair {
      if is_of_interest(pair, interests) {
        narrow.times(pair)
          == having_both(block.best_sellers[..n], pair.owner, pair.partner)
            + times_in(block.entries[..start], pair)
      }
    }

    end = block.basket_end(start)
    products = ids[start..end]
    proof if start < end {
      reading_a_basket(block.entries, block.ids(), block.starts, block.best_sellers, n, start, end)
    }

    prove block.entries[..end] == block.entries[..start] + entries_of(bits, products)
    if is_worth_keeping(bits, products, wanted, interests) { narrow.add(bits, products, interests) }
    start = end
  }

  prove start == block.size by {
    cases start < block.size
      and block.entries[start].is_stored(start, block.ids(), block.starts, block.best_sellers)
  }

  narrow.finish(interests)
}

spec fn marks_wanted(bits: u64, interests: [Interest]) -> Bool {
  every k in 0..64 { has_bit(bits, k) == (interests.get(k) is some(:wanted)) }
}

fn wanted_best_sellers(interests: [Interest]) -> u64 {
  claim marks_wanted(result, interests)

  masks.bitmask_x64(id => interests.get(id) is some(:wanted))
}

inline fn is_worth_keeping(
  bits: u64,
  products: [ProductId],
  wanted: u64,
  interests: [Interest],
) -> Bool {
  proved require marks_wanted(wanted, interests)
    and is_ascending(products)
    and every id in products { id >= best_seller_count }
  claim every pair: OwnedPair {
    if is_of_interest(pair, interests) and not result {
      times_in(entries_of(bits, products), pair) == 0
        and not (has_bit(bits, pair.owner) and has_bit(bits, pair.partner))
    }
  }

  bits & wanted != 0 or products.any(id => interests[id] is :wanted)
}

// A wanted product has its partners in `kept`, and any other has them in `wanted`.
type Chosen {
  kept: List<ProductId> = [],
  wanted: List<ProductId> = [],
  spans: List<Span> = [],
  entries: ProofOnly<List<Entry>> = proof_only([]),
}

spec fn Chosen.has_spans(self, interests: [Interest]) -> Bool {
  @entries.size == @kept.size and @spans.size == @kept.size and every at in 0..@kept.size {
    @entries[at].owner == @kept[at]
      and @entries[at].has_span(
        if interest_in(@kept[at], interests) is :wanted { @kept } else { @wanted },
        @spans[at],
      )
  }
}

inline fn Chosen.add(edit self, bits: u64, products: [ProductId], interests: [Interest]) {
  proved require @has_spans(interests)
    and is_ascending(products)
    and every id in products { id >= best_seller_count }
  claim @has_spans(interests) and has_grown(old @entries, @entries, bits, products, interests)

  (start, wanted_start) = (@kept.size, @wanted.size)
  for n, id in products {
    invariant @has_spans(interests)
      and has_grown(old @entries, @entries, bits, products[..n], interests)
    invariant start <= @kept.size
      and @kept[start..]
        == products[..n].filter(each => interest_in(each, interests) is not :ignored)
    invariant wanted_start <= @wanted.size
      and @wanted[wanted_start..]
        == products[..n].filter(each => interest_in(each, interests) is :wanted)

    spec whole = Entry { best_sellers: bits, owner: id, partners: products[..n] }
    prove entries_of(bits, products[..n + 1]) == entries_of(bits, products[..n]) + [whole]
    if interests[id] is :ignored { continue }
    spec entry = Entry {
      ..whole,
      partners: if interests[id] is :wanted { @kept[start..] } else { @wanted[wanted_start..] },
    }

    prove whole.is_tidy() and entry.is_tidy()
    prove every pair: OwnedPair {
      if is_of_interest(pair, interests) { entry.times(pair) == whole.times(pair) }
    }

    @entries = proof_only(@entries + [entry])
    if interests[id] is :wanted {
      @spans.push(Span { start: u32(start), end: u32(@kept.size) })
      @wanted.push(id)
    } else {
      @spans.push(Span { start: u32(wanted_start), end: u32(@wanted.size) })
    }

    @kept.push(id)
  }
}

// Whether the entries have grown by a basket's pairs of interest.
spec fn has_grown(
  before: [Entry],
  after: [Entry],
  bits: u64,
  products: [ProductId],
  interests: [Interest],
) -> Bool {
  before.is_prefix_of(after)
    and (every at in before.size..after.size { after[at].best_sellers == bits })
    and every pair: OwnedPair {
      if is_of_interest(pair, interests) {
        times_in(after, pair) == times_in(before, pair) + times_in(entries_of(bits, products), pair)
      }
    }
}

// The narrowed baskets so far.
type Narrow {
  chosen: Chosen = Chosen {},
  starts: List<u64>,
  best_sellers: List<u64> = [],
  without_others: List<u64> = [],
}
  claim have_best_sellers(@chosen.entries, @starts, @best_sellers)
  claim set_before(@starts, @chosen.entries.size) == @best_sellers.size
  claim every at in @chosen.entries.size..64 * @starts.size { not is_set(@starts, at) }

fn Narrow.new(words: Size) -> Narrow { Narrow { starts: List.filled(words, u64(0)) } }

spec fn Narrow.has_spans(self, interests: [Interest]) -> Bool { @chosen.has_spans(interests) }

spec fn Narrow.times(self, pair: OwnedPair) -> Int {
  having_both(@best_sellers, pair.owner, pair.partner)
    + having_both(@without_others, pair.owner, pair.partner)
    + times_in(@chosen.entries, pair)
}

inline fn Narrow.add(edit self, bits: u64, products: [ProductId], interests: [Interest]) {
  proved require @has_spans(interests)
    and is_ascending(products)
    and every id in products { id >= best_seller_count }
  claim @has_spans(interests)
  claim every pair: OwnedPair {
    if is_of_interest(pair, interests) {
      @times(pair)
        == (old self).times(pair)
          + Int(has_bit(bits, pair.owner) and has_bit(bits, pair.partner))
          + times_in(entries_of(bits, products), pair)
    }
  }

  start = @chosen.kept.size
  @chosen.add(bits, products, interests)
  if @chosen.kept.size > start {
    set_bit(edit @starts, start)
    proof adding_best_sellers(@chosen.entries, start, old @starts, @starts, @best_sellers, bits)
    @best_sellers.push(bits)
  } else {
    @without_others.push(bits)
  }
}

// Puts `wanted` after `kept`, in one list.
fn Narrow.finish(take self, interests: [Interest]) -> Baskets {
  proved require @has_spans(interests)
  require @chosen.kept.size <= 64 * @starts.size
  claim every pair: OwnedPair { result.times(pair) == (old self).times(pair) }

  kept = @chosen.kept
  var spans = take @chosen.spans, starts = take @starts
  for at, edit span in spans {
    offset = if interests[kept[at]] is :wanted { 0 } else { u32(kept.size) }
    span = Span { start: span.start + offset, end: span.end + offset }
  }

  starts.truncate(kept.size.ceil_div(64))
  Baskets.with_partners(
    @best_sellers + @without_others,
    kept + @chosen.wanted,
    starts,
    spans,
    @chosen.entries,
  )
}
