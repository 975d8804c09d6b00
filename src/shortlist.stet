// Cuts one product's ranked companions down to those that the app can show.
import ./product_list { Listing, ProductList }
import ./ranking { Companion }

pub type Limit = Int where it >= 1, "has to be at least 1"

// Each rule that's none bars nothing.
pub data Rules { top: Limit? = none, products: ProductList? = none }

// One product's companions, and the text that their names are in.
pub data Candidates { companions: [Companion], names: [u8] }

// Returns the positions in `order` that are shown.
pub fn Rules.pick(self, order: [u64], candidates: Candidates) -> List<u64> {
  claim result == @shortlist(order, candidates)

  var shown = List<u64>()
  for position in order {
    if @top == shown.size { break }
    if @look_up(position, candidates) is not none { shown.push(position) }
  }

  shown
}

inline fn Rules.look_up(self, position: u64, candidates: Candidates) -> Listing? {
  claim result == @listing(position, candidates)

  list = @products else return Listing {}
  product = candidates.companions[Int(position)].product
  list.listings.get(candidates.names[product.name_start..product.name_start + product.name_size])
}

// Going down the ranking, each companion is shown if it may follow those that already are.
pub spec fn Rules.shortlist(self, order: [u64], candidates: Candidates) -> [u64] {
  last = order.last() else return []
  earlier = @shortlist(order[..order.size - 1], candidates)
  if @may_follow(earlier, last, candidates) { earlier + [last] } else { earlier }
}

spec fn Rules.may_follow(self, shown: [u64], position: u64, candidates: Candidates) -> Bool {
  if @top is some(top) and shown.size >= top { return false }
  @listing(position, candidates) is not none
}

spec fn Rules.listing(self, position: u64, candidates: Candidates) -> Listing? {
  list = @products else return Listing {}
  product = (try candidates.companions.get(position)).product
  list.listings.get(
    try candidates.names.slice(product.name_start, product.name_start + product.name_size)
  )
}
