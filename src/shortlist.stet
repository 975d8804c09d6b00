// Cuts one product's ranked companions down to those that the app can show.
import ./product_list { CategoryId, Listing, ProductList }
import ./ranking { Companion }

pub type Limit = Int where it >= 1, "has to be at least 1"

// Each rule that's none bars nothing.
pub data Rules { top: Limit? = none, products: ProductList? = none, per_category: Limit? = none }

// One product's companions, and the text that their names are in.
pub data Candidates { companions: [Companion], names: [u8] }

// Returns the positions in `order` that are shown.
pub fn Rules.pick(self, order: [u64], candidates: Candidates) -> List<u64> {
  claim result == @shortlist(order, candidates)

  var shown = List<u64>(), places_used = Map<CategoryId, Int>()
  for position in order {
    if @top == shown.size { break }
    listing = @look_up(position, candidates) else continue
    if @per_category is some(places) and listing.category is some(category) {
      if places_used.get(category) == places { continue }
      places_used.increment(category)
    }

    shown.push(position)
  }

  shown
}

inline fn Rules.look_up(self, position: u64, candidates: Candidates) -> Listing? {
  claim result == @listing(position, candidates)

  list = @products else return Listing {}
  product = candidates.companions[Int(position)].product
  list.listings.get(candidates.names[product.name_start..product.name_start + product.name_size])
}

// Going down the ranking, each companion is shown if it may follow those that already are.
pub spec fn Rules.shortlist(self, order: [u64], candidates: Candidates) -> [u64] {
  last = order.last() else return []
  earlier = @shortlist(order[..order.size - 1], candidates)
  if @may_follow(earlier, last, candidates) { earlier + [last] } else { earlier }
}

spec fn Rules.may_follow(self, shown: [u64], position: u64, candidates: Candidates) -> Bool {
  if @top is some(top) and shown.size >= top { return false }
  listing = @listing(position, candidates) else return false
  category = listing.category else return true
  places = @per_category else return true
  @count_in(category, shown, candidates) < places
}

spec fn Rules.count_in(self, category: CategoryId, shown: [u64], candidates: Candidates) -> Int {
  shown.count(position => @listing(position, candidates) == Listing { category })
}

spec fn Rules.listing(self, position: u64, candidates: Candidates) -> Listing? {
  list = @products else return Listing {}
  product = (try candidates.companions.get(position)).product
  list.listings.get(
    try candidates.names.slice(product.name_start, product.name_start + product.name_size)
  )
}
