// Decides which of one product's companions are shown. `Rules.admits` goes by a companion's lift,
// before they're ranked, and `Rules.pick` then cuts the ranking down to what the app can show.
import ./lift { Counts, Threshold }
import ./product { Product }
import ./product_list { CategoryId, Listing, ProductList }
import ./ranking { Companion }

pub type Limit = Int where it >= 1, "has to be at least 1"

// `--all` accepts any lift.
pub type LiftRule = any_lift | above(Threshold)

// Each rule that's none bars nothing, so the defaults give the full list.
pub data Rules {
  lift: LiftRule = :above(Threshold {}),
  top: Limit? = none,
  products: ProductList? = none,
  per_category: Limit? = none,
  offer: List<u8>? = none,  // The name of the product that needs no place, and uses none.
}

// One product's companions, and the text that their names are in.
pub data Candidates { companions: [Companion], names: [u8] }

// How many of a shortlist's places have been given out, in all and in each category.
type Used { places: Int = 0, by_category: Map<CategoryId, Int> = Map() }

// Whether the companion's lift is high enough. The offer only has to beat its popularity.
pub inline fn Rules.admits(self, companion: Product, counts: Counts, names: [u8]) -> Bool {
  match @lift {
    :any_lift => true
    :above(threshold) =>
      counts.passes(threshold) or (@names_offer(companion, names) and counts.is_suggested())
  }
}

// Returns the positions in `order` that are shown.
pub fn Rules.pick(self, order: [u64], candidates: Candidates) -> List<u64> {
  claim result == @shortlist(order, candidates)

  var shown = List<u64>(), used = Used {}
  for at, position in order {
    invariant shown == @shortlist(order[..at], candidates)
    invariant used.places == @places_used(shown, candidates)
    invariant if @per_category is not none {
      every category: CategoryId {
        (used.by_category.get(category) else 0) == @count_in(category, shown, candidates)
      }
    }

    if @can_show_no_more(used) {
      proof a_full_shortlist_stays_as_it_is(self, order, at, candidates)
      break
    }

    companion = candidates.companions[Int(position)].product
    is_shown = if @names_offer(companion, candidates.names) {
      @look_up(companion, candidates.names) is not none
    } else {
      @give_place(companion, candidates.names, edit used)
    }

    if is_shown { shown.push(position) }
  }

  shown
}

// Gives the companion a place, unless it isn't in LIST or there's none left for it.
inline fn Rules.give_place(self, companion: Product, names: [u8], edit used: Used) -> Bool {
  if @is_full(used) { return false }
  listing = @look_up(companion, names) else return false
  if @per_category is some(places) and listing.category is some(category) {
    if (used.by_category.get(category) else 0) >= places { return false }
    used.by_category.increment(category)
  }

  used.places += 1
  true
}

inline fn Rules.is_full(self, used: Used) -> Bool { @top is some(top) and used.places >= top }

// Stopping early only saves time. An offer may be anywhere in the ranking, so it rules that out.
inline fn Rules.can_show_no_more(self, used: Used) -> Bool { @is_full(used) and @offer is none }

inline fn Rules.names_offer(self, product: Product, names: [u8]) -> Bool {
  claim result == @is_offer(product, names)

  @offer is some(offer) and product.name(names) == offer
}

// With no LIST, every product counts as listed, with no category.
inline fn Rules.look_up(self, product: Product, names: [u8]) -> Listing? {
  claim result == @listing_of(product, names)

  list = @products else return Listing {}
  list.listings.get(product.name(names))
}

// Going down the ranking, each companion is shown if it may follow those that already are.
pub spec fn Rules.shortlist(self, order: [u64], candidates: Candidates) -> [u64] {
  last = order.last() else return []
  earlier = @shortlist(order[..order.size - 1], candidates)
  if @may_follow(earlier, last, candidates) { earlier + [last] } else { earlier }
}

spec fn Rules.may_follow(self, shown: [u64], position: u64, candidates: Candidates) -> Bool {
  listing = @listing(position, candidates) else return false
  if @has_offer_at(position, candidates) { return true }
  if @top is some(top) and @places_used(shown, candidates) >= top { return false }
  category = listing.category else return true
  places = @per_category else return true
  @count_in(category, shown, candidates) < places
}

spec fn Rules.places_used(self, shown: [u64], candidates: Candidates) -> Int {
  shown.count(position => not @has_offer_at(position, candidates))
}

spec fn Rules.count_in(self, category: CategoryId, shown: [u64], candidates: Candidates) -> Int {
  shown.count(position => {
    not @has_offer_at(position, candidates)
      and @listing(position, candidates) == Listing { category }
  })
}

spec fn Rules.has_offer_at(self, position: u64, candidates: Candidates) -> Bool {
  companion = candidates.companions.get(position) else return false
  @is_offer(companion.product, candidates.names)
}

pub spec fn Rules.is_offer(self, product: Product, names: [u8]) -> Bool {
  offer = @offer else return false
  names.slice(product.name_start, product.name_start + product.name_size) == offer[..]
}

spec fn Rules.listing(self, position: u64, candidates: Candidates) -> Listing? {
  if @products is none { return Listing {} }
  @listing_of((try candidates.companions.get(position)).product, candidates.names)
}

spec fn Rules.listing_of(self, product: Product, names: [u8]) -> Listing? {
  list = @products else return Listing {}
  list.listings.get(try names.slice(product.name_start, product.name_start + product.name_size))
}

proof fn a_full_shortlist_stays_as_it_is(
  rules: Rules,
  order: [u64],
  at: Int,
  candidates: Candidates,
) {
  require 0 <= at <= order.size
  require rules.offer is none
  require rules.top is some(top)
    and rules.places_used(rules.shortlist(order[..at], candidates), candidates) >= top
  claim rules.shortlist(order, candidates) == rules.shortlist(order[..at], candidates)

  if at < order.size {
    a_full_shortlist_stays_as_it_is(rules, order[..order.size - 1], at, candidates)
  }
}

pub proof fn nothing_barred_is_shown(rules: Rules, order: [u64], candidates: Candidates) {
  spec shown = rules.shortlist(order, candidates)
  claim if rules.top is some(top) { rules.places_used(shown, candidates) <= top }
  claim if rules.offer is none { rules.places_used(shown, candidates) == shown.size }
  claim every position in shown { rules.listing(position, candidates) is not none }
  claim if rules.per_category is some(places) {
    every category: CategoryId { rules.count_in(category, shown, candidates) <= places }
  }

  if order.size > 0 {
    nothing_barred_is_shown(rules, order[..order.size - 1], candidates)
  }
}

// Only better companions that are really shown can keep one out.
pub proof fn nothing_allowed_is_left_out(
  rules: Rules,
  order: [u64],
  at: Int,
  candidates: Candidates,
) {
  require 0 <= at < order.size

  spec shown = rules.shortlist(order, candidates)
  spec better = rules.shortlist(order[..at], candidates)
  claim better.size <= shown.size and shown[..better.size] == better
  claim if rules.may_follow(better, order[at], candidates) { shown.get(better.size) == order[at] }

  if at < order.size - 1 {
    nothing_allowed_is_left_out(rules, order[..order.size - 1], at, candidates)
  }
}

pub proof fn a_shortlist_keeps_the_full_order(rules: Rules, order: [u64], candidates: Candidates) {
  spec shown = rules.shortlist(order, candidates)
  claim is_subsequence(shown, order)
  claim if rules.top is none and rules.products is none { shown == order }

  if order.size > 0 {
    a_shortlist_keeps_the_full_order(rules, order[..order.size - 1], candidates)
  }
}

// The offer stays if it's listed, and the others are picked as if it had never been ranked.
pub proof fn the_offer_is_kept_and_uses_no_place(
  rules: Rules,
  order: [u64],
  candidates: Candidates,
) {
  spec shown = rules.shortlist(order, candidates)
  claim every position in order {
    if rules.has_offer_at(position, candidates)
        and rules.listing(position, candidates) is not none {
      shown.has(position)
    }
  }

  claim rules.others(shown, candidates)
    == rules.without_offer().shortlist(rules.others(order, candidates), candidates)

  if order.last() is some(last) {
    rest = order[..order.size - 1]
    the_offer_is_kept_and_uses_no_place(rules, rest, candidates)
    only_the_others_use_places(rules, rules.shortlist(rest, candidates), candidates)
    prove rules.others(order, candidates)
      == rules.others(rest, candidates) + rules.others([last], candidates)
  }
}

proof fn only_the_others_use_places(rules: Rules, shown: [u64], candidates: Candidates) {
  spec plain = rules.without_offer()
  spec others = rules.others(shown, candidates)
  claim rules.places_used(shown, candidates) == plain.places_used(others, candidates)
  claim every category: CategoryId {
    rules.count_in(category, shown, candidates) == plain.count_in(category, others, candidates)
  }

  if shown.size > 0 {
    only_the_others_use_places(rules, shown[..shown.size - 1], candidates)
  }
}

// Whatever is shown with no offer is still shown with one.
pub proof fn the_offer_costs_no_line(rules: Rules, order: [u64], candidates: Candidates) {
  spec plain = rules.without_offer()
  spec shown = rules.shortlist(order, candidates)
  spec before = plain.shortlist(order, candidates)
  claim every position in before { shown.has(position) }

  // Until the plain shortlist is full, the two differ only by the places that the offer gave up.
  spec freed = plain.places_used(before, candidates) - rules.places_used(shown, candidates)
  claim freed >= 0
  claim (rules.top is some(top) and plain.places_used(before, candidates) >= top)
    or every category: CategoryId {
      0
        <= plain.count_in(category, before, candidates)
          - rules.count_in(category, shown, candidates)
        <= if rules.category_of_offer() == category { freed } else { 0 }
    }

  if order.size > 0 {
    the_offer_costs_no_line(rules, order[..order.size - 1], candidates)
  }
}

spec fn Rules.without_offer(self) -> Rules { Rules { ..self, offer: none } }

spec fn Rules.others(self, positions: [u64], candidates: Candidates) -> [u64] {
  positions.filter(position => not @has_offer_at(position, candidates))
}

spec fn Rules.category_of_offer(self) -> CategoryId? {
  list = try @products
  (try list.listings.get(try @offer)).category
}

spec fn is_subsequence(part: [u64], whole: [u64]) -> Bool {
  last = whole.last() else return part.size == 0
  rest = whole[..whole.size - 1]
  is_subsequence(part, rest)
    or (part.last() == last and is_subsequence(part[..part.size - 1], rest))
}
