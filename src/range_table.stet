// An exact table for the pairs of a range of products, which shrinks whenever the table fills up.
//
// Products are given by their places here. A pair is *due* with its lower product, unless that one
// was dealt with in an earlier pass. So if a product is in the range, all its pairs are due in it,
// however much the range shrinks.
import ./packing { Pair, PlaceBits }
import ./pair_table { PairCounts, PairTable }
import ./product { no_place }
import ./purchases { OwnedPair }
import ./survey { Survey }

pub type RangeTable { pairs: PairTable, pub readonly first: Size, pub readonly end: Size }
  // Nothing is left of a pair that it has given up, whose count would be too low.
  claim every pair: Pair { is_due(pair, @first, @end) or @pairs.count_of(pair) == 0 }

// A product with no place is too rare to be in a frequent pair.
pub inline fn is_due(pair: Pair, first: Size, end: Size) -> Bool {
  first <= pair.due < end and pair.other != no_place
}

pub fn RangeTable.new(
  max_slots: Size,
  place_bits: PlaceBits,
  first: Size,
  end: Size,
) -> RangeTable {
  claim result.is_blank() and result.first == first and result.end == end
  claim result.max_slots() == max_slots

  RangeTable { pairs: PairTable.new(max_slots, place_bits), first, end }
}

pub spec fn RangeTable.max_slots(self) -> Int { @pairs.max_slots }

pub spec fn RangeTable.count_of(self, pair: Pair) -> Int { @pairs.count_of(pair) }

pub spec fn RangeTable.is_blank(self) -> Bool {
  every pair: Pair { @count_of(pair) == 0 }
}

pub spec fn RangeTable.wants(self, pair: Pair) -> Bool { is_due(pair, @first, @end) }

pub spec fn RangeTable.is_within(self, earlier: RangeTable) -> Bool {
  @first == earlier.first and @end <= earlier.end
}

pub fn RangeTable.size(self) -> Size { @pairs.size }

pub inline fn RangeTable.prefetch(self, pair: Pair) { @pairs.prefetch(pair) }

// Returns the pair's key, in a range that starts at `first`.
pub inline fn key_of(pair: OwnedPair, first: Size, survey: Survey) -> Pair {
  claim result == key(pair, first, survey)

  (a, b) = (survey.places[pair.owner], survey.places[pair.partner])
  (low, high) = (min(a, b), max(a, b))
  if low >= first { Pair { due: low, other: high } } else { Pair { due: high, other: low } }
}

pub spec fn key(pair: OwnedPair, first: Size, survey: Survey) -> Pair {
  opaque

  (a, b) = (survey.place_of(pair.owner), survey.place_of(pair.partner))
  if (a < b) == (a >= first and b >= first) {
    Pair { due: a, other: b }
  } else {
    Pair { due: b, other: a }
  }
}

pub proof fn a_product_in_the_range_has_all_its_pairs_due(
  pair: OwnedPair,
  first: Size,
  end: Size,
  survey: Survey,
) {
  spec (a, b) = (survey.place_of(pair.owner), survey.place_of(pair.partner))
  claim if a != no_place and b != no_place and (first <= a < end or first <= b < end) {
    is_due(key(pair, first, survey), first, end)
  }
}

pub proof fn no_two_pairs_share_a_key(a: OwnedPair, b: OwnedPair, first: Size, survey: Survey) {
  claim if survey.has_places(a) and a.partner < a.owner and b.partner < b.owner and a != b {
    key(a, first, survey) != key(b, first, survey)
  }
}

inline fn RangeTable.add(edit self, pair: Pair, amount: u32) {
  claim @is_within(old self)
  claim every other: Pair {
    if @wants(other) {
      @count_of(other) == (old self).count_of(other) + if other == pair { Int(amount) } else { 0 }
    }
  }

  if not is_due(pair, @first, @end) { return }
  @pairs.add(pair, amount)
  while @pairs.is_full() { @shrink_range(shorter_end(@first, @end)) }
}

// Whether the pair is of two frequent products, and is due in the range.
pub spec fn RangeTable.is_counting(self, pair: OwnedPair, survey: Survey) -> Bool {
  pair.partner < pair.owner and survey.has_places(pair) and @wants(key(pair, @first, survey))
}

pub spec fn RangeTable.count_for(self, pair: OwnedPair, survey: Survey) -> Int {
  @count_of(key(pair, @first, survey))
}

pub inline fn RangeTable.add_pair(edit self, pair: OwnedPair, amount: u32, survey: Survey) {
  require pair.partner < pair.owner
  claim @is_within(old self)
  claim every other: OwnedPair {
    if @is_counting(other, survey) {
      @count_for(other, survey)
        == (old self).count_for(other, survey) + if other == pair { Int(amount) } else { 0 }
    }
  } by {
    no_two_pairs_share_a_key(other, pair, @first, survey)
  }

  @add(key_of(pair, @first, survey), amount)
}

pub inline fn RangeTable.increment_each(edit self, pairs: [Pair]) {
  claim @is_within(old self)
  claim every pair: Pair {
    if @wants(pair) {
      @count_of(pair) == (old self).count_of(pair) + pairs.count_of(pair)
    }
  }

  for next in pairs { @add(next, 1) }
}

pub fn RangeTable.shrink_range(edit self, end: Size) {
  require end <= @end
  claim @first == old @first and @end == end
  claim every pair: Pair {
    if @wants(pair) { @count_of(pair) == (old self).count_of(pair) }
  }

  @end = end
  @pairs.keep_due_below(end)
}

// Gives up a quarter of the range. The plan has room for one product's pairs, so a table that's
// full has those of at least two.
fn shorter_end(first: Size, end: Size) -> Size {
  require end - first >= 2
  claim first < result < end

  first + (end - first) * 3 / 4
}

pub fn RangeTable.into_counts(take self, min_count: Int) -> PairCounts {
  (take @pairs).into_counts(min_count)
}
