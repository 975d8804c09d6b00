// Cuts one product's ranked companions down to those that the app can show.
import ./product_list { CategoryId, Listing, ProductList }
import ./ranking { Companion }

pub type Limit = Int where it >= 1, "has to be at least 1"

// Each rule that's none bars nothing.
pub data Rules { top: Limit? = none, products: ProductList? = none, per_category: Limit? = none }

// One product's companions, and the text that their names are in.
pub data Candidates { companions: [Companion], names: [u8] }

// Returns the positions in `order` that are shown.
pub fn Rules.pick(self, order: [u64], candidates: Candidates) -> List<u64> {
  claim result == @shortlist(order, candidates)

  var shown = List<u64>(), places_used = Map<CategoryId, Int>()
  for at, position in order {
    invariant shown == @shortlist(order[..at], candidates)
    invariant if @per_category is not none {
      every category: CategoryId {
        (places_used.get(category) else 0) == @count_in(category, shown, candidates)
      }
    }

    if @top is some(top) and shown.size >= top {
      proof a_full_shortlist_stays_as_it_is(self, order, at, candidates)
      break
    }

    listing = @look_up(position, candidates) else continue
    if @per_category is some(places) and listing.category is some(category) {
      if (places_used.get(category) else 0) >= places { continue }
      places_used.increment(category)
    }

    shown.push(position)
  }

  shown
}

inline fn Rules.look_up(self, position: u64, candidates: Candidates) -> Listing? {
  claim result == @listing(position, candidates)

  list = @products else return Listing {}
  product = candidates.companions[Int(position)].product
  list.listings.get(candidates.names[product.name_start..product.name_start + product.name_size])
}

// Going down the ranking, each companion is shown if it may follow those that already are.
pub spec fn Rules.shortlist(self, order: [u64], candidates: Candidates) -> [u64] {
  last = order.last() else return []
  earlier = @shortlist(order[..order.size - 1], candidates)
  if @may_follow(earlier, last, candidates) { earlier + [last] } else { earlier }
}

spec fn Rules.may_follow(self, shown: [u64], position: u64, candidates: Candidates) -> Bool {
  if @top is some(top) and shown.size >= top { return false }
  listing = @listing(position, candidates) else return false
  category = listing.category else return true
  places = @per_category else return true
  @count_in(category, shown, candidates) < places
}

spec fn Rules.count_in(self, category: CategoryId, shown: [u64], candidates: Candidates) -> Int {
  shown.count(position => @listing(position, candidates) == Listing { category })
}

spec fn Rules.listing(self, position: u64, candidates: Candidates) -> Listing? {
  list = @products else return Listing {}
  product = (try candidates.companions.get(position)).product
  list.listings.get(
    try candidates.names.slice(product.name_start, product.name_start + product.name_size)
  )
}

proof fn a_full_shortlist_stays_as_it_is(
  rules: Rules,
  order: [u64],
  at: Int,
  candidates: Candidates,
) {
  require 0 <= at <= order.size
  require rules.top is some(top) and rules.shortlist(order[..at], candidates).size >= top
  claim rules.shortlist(order, candidates) == rules.shortlist(order[..at], candidates)

  if at < order.size {
    a_full_shortlist_stays_as_it_is(rules, order[..order.size - 1], at, candidates)
  }
}

pub proof fn nothing_barred_is_shown(rules: Rules, order: [u64], candidates: Candidates) {
  spec shown = rules.shortlist(order, candidates)
  claim if rules.top is some(top) { shown.size <= top }
  claim every position in shown { rules.listing(position, candidates) is not none }
  claim if rules.per_category is some(places) {
    every category: CategoryId { rules.count_in(category, shown, candidates) <= places }
  }

  if order.size > 0 {
    nothing_barred_is_shown(rules, order[..order.size - 1], candidates)
  }
}

// Only better companions that are really shown can keep one out.
pub proof fn nothing_allowed_is_left_out(
  rules: Rules,
  order: [u64],
  at: Int,
  candidates: Candidates,
) {
  require 0 <= at < order.size

  spec shown = rules.shortlist(order, candidates)
  spec better = rules.shortlist(order[..at], candidates)
  claim better.size <= shown.size and shown[..better.size] == better
  claim if rules.may_follow(better, order[at], candidates) { shown.get(better.size) == order[at] }

  if at < order.size - 1 {
    nothing_allowed_is_left_out(rules, order[..order.size - 1], at, candidates)
  }
}

pub proof fn a_shortlist_keeps_the_full_order(rules: Rules, order: [u64], candidates: Candidates) {
  spec shown = rules.shortlist(order, candidates)
  claim is_subsequence(shown, order)
  claim if rules.top is none and rules.products is none { shown == order }

  if order.size > 0 {
    a_shortlist_keeps_the_full_order(rules, order[..order.size - 1], candidates)
  }
}

spec fn is_subsequence(part: [u64], whole: [u64]) -> Bool {
  last = whole.last() else return part.size == 0
  rest = whole[..whole.size - 1]
  is_subsequence(part, rest)
    or (part.last() == last and is_subsequence(part[..part.size - 1], rest))
}
