// What a block of baskets stands for, in the terms that the passes' claims use. It's all for
// proofs.
import ./baskets { best_seller_count }
import ./bits { is_set, set_before }
import ./catalog { ProductId, Span }
import ./distinct { is_ascending }
import ./purchases { OwnedPair }

// A product in a basket, with the basket's best sellers and the other products that it's paired
// with.
pub spec data Entry { best_sellers: u64, owner: ProductId, partners: List<ProductId> }

pub spec fn Entry.is_tidy(self) -> Bool {
  @owner >= best_seller_count
    and every partner in @partners { best_seller_count <= partner < @owner }
}

// How often the entries have the pair. A product's pair with itself stands for the product.
pub spec fn times_in(entries: [Entry], pair: OwnedPair) -> Int {
  claim result >= 0

  entries.sum(entry => entry.times(pair))
}

pub spec fn Entry.times(self, pair: OwnedPair) -> Int {
  claim result >= 0

  if @owner != pair.owner { return 0 }
  Int(has_bit(@best_sellers, pair.partner))
    + @partners.count_of(pair.partner)
    + Int(pair.partner == @owner)
}

// The entries of a basket whose other products are `ids`.
pub spec fn entries_of(best_sellers: u64, ids: [ProductId]) -> [Entry] {
  claim result.size == ids.size
  claim every n in 0..ids.size {
    result[n] == Entry { best_sellers, owner: ids[n], partners: ids[..n] }
  }

  owner = ids.last() else return []
  partners = ids[..ids.size - 1]
  entries_of(best_sellers, partners) + [Entry { best_sellers, owner, partners }]
}

pub proof fn a_basket_has_each_pair_once(best_sellers: u64, ids: [ProductId], pair: OwnedPair) {
  require is_ascending(ids), every id in ids { id >= best_seller_count }
  claim times_in(entries_of(best_sellers, ids), pair) == Int(
    ids.has(pair.owner)
      and (has_bit(best_sellers, pair.partner)
        or (pair.partner <= pair.owner and ids.has(pair.partner)))
  )

  if ids.size > 0 {
    spec earlier = ids[..ids.size - 1]
    a_basket_has_each_pair_once(best_sellers, earlier, pair)
    ascending_has_no_repeats(earlier, pair.partner)
  }
}

proof fn ascending_has_no_repeats(ids: [ProductId], id: ProductId) {
  require is_ascending(ids)
  claim ids.count_of(id) == Int(ids.has(id))

  if ids.size > 0 { ascending_has_no_repeats(ids[..ids.size - 1], id) }
}

// Whether the basket that has position `at` starts at `start`.
pub spec fn is_start_of(starts: [u64], start: Int, at: Int) -> Bool {
  start <= at
    and is_set(starts, start)
    and every later in start + 1..at + 1 { not is_set(starts, later) }
}

// Whether a block's compact lists have this entry at position `at`.
pub spec fn Entry.is_stored(
  self,
  at: Int,
  ids: [ProductId],
  starts: [u64],
  best_sellers: [u64],
) -> Bool {
  start = at - @partners.size
  0 <= start <= at < ids.size
    and ids[at] == @owner
    and ids[start..at] == @partners
    and is_start_of(starts, start, at)
    and best_sellers.get(set_before(starts, at + 1) - 1) == @best_sellers
}

pub spec fn are_stored(
  entries: [Entry],
  ids: [ProductId],
  starts: [u64],
  best_sellers: [u64],
) -> Bool {
  every at in 0..entries.size {
    entries[at].is_tidy() and entries[at].is_stored(at, ids, starts, best_sellers)
  }
}

// Whether `after` has the starts before `end`, and then just one more, at `end`.
pub spec fn has_new_start(before: [u64], after: [u64], end: Int) -> Bool {
  before.size == after.size and 0 <= end < 64 * after.size and every at in 0..64 * after.size {
    is_set(after, at) == (at == end or (at < end and is_set(before, at)))
  }
}

proof fn baskets_up_to(before: [u64], after: [u64], end: Int, at: Int) {
  require has_new_start(before, after, end)
  claim set_before(after, at)
    == if at <= end { set_before(before, at) } else { set_before(before, end) + 1 }

  if at > 0 { baskets_up_to(before, after, end, at - 1) }
}

pub proof fn storing_a_basket(
  entries: [Entry],
  ids: [ProductId],
  before: [u64],
  after: [u64],
  best_sellers: [u64],
  number: Int,
  basket: [ProductId],
) {
  require entries.size == ids.size, are_stored(entries, ids, before, best_sellers)
  require has_new_start(before, after, ids.size),
    number == set_before(before, ids.size),
    number < best_sellers.size
  require basket.size > 0, is_ascending(basket), every id in basket { id >= best_seller_count }
  claim are_stored(
    entries + entries_of(best_sellers[number], basket),
    ids + basket,
    after,
    best_sellers,
  )
  claim set_before(after, ids.size + basket.size) == number + 1

  // The new start adds one basket, and renumbers none of the earlier ones.
  baskets_up_to(before, after, ids.size, ids.size + basket.size)
}

pub proof fn dropping_unused_starts(
  entries: [Entry],
  ids: [ProductId],
  starts: [u64],
  best_sellers: [u64],
  words: Int,
) {
  require are_stored(entries, ids, starts, best_sellers),
    entries.size <= 64 * words <= 64 * starts.size
  claim are_stored(entries, ids, starts[..words], best_sellers)
}

pub spec fn have_best_sellers(entries: [Entry], starts: [u64], best_sellers: [u64]) -> Bool {
  every at in 0..entries.size {
    best_sellers.get(set_before(starts, at + 1) - 1) == entries[at].best_sellers
  }
}

pub spec fn Entry.has_span(self, ids: [ProductId], span: Span) -> Bool {
  @is_tidy() and span.start <= span.end <= ids.size and ids[span.start..span.end] == @partners
}

// Whether a narrowed block's lists have these entries' products and partners.
pub spec fn are_chosen(entries: [Entry], ids: [ProductId], spans: [Span]) -> Bool {
  entries.size == spans.size and spans.size <= ids.size and every at in 0..entries.size {
    entries[at].owner == ids[at] and entries[at].has_span(ids, spans[at])
  }
}

pub proof fn adding_best_sellers(
  entries: [Entry],
  end: Int,
  before: [u64],
  after: [u64],
  best_sellers: [u64],
  bits: u64,
) {
  require 0 <= end < entries.size, have_best_sellers(entries[..end], before, best_sellers)
  require has_new_start(before, after, end), set_before(before, end) == best_sellers.size
  require every at in end..entries.size { entries[at].best_sellers == bits }
  claim have_best_sellers(entries, after, best_sellers + [bits])
  claim set_before(after, entries.size) == best_sellers.size + 1
}

pub proof fn reading_a_basket(
  entries: [Entry],
  ids: [ProductId],
  starts: [u64],
  best_sellers: [u64],
  number: Int,
  start: Int,
  end: Int,
) {
  require are_stored(entries, ids, starts, best_sellers),
    0 <= start < end <= entries.size,
    end <= ids.size
  require is_start_of(starts, start, end - 1), set_before(starts, start) == number
  claim number < best_sellers.size and set_before(starts, end) == number + 1
  claim entries[start..end] == entries_of(best_sellers.get(number) else 0, ids[start..end])
  claim is_ascending(ids[start..end]) and every id in ids[start..end] { id >= best_seller_count }
}
