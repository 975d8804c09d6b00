// Cuts one product's ranked companions down to those that the app can show.

pub type Limit = Int where it >= 1, "has to be at least 1"

// Each rule that's none bars nothing.
pub data Rules { top: Limit? = none }

// Returns the positions in `order` that are shown.
pub fn Rules.pick(self, order: [u64]) -> List<u64> {
  claim result == order[..min(@top else order.size, order.size)]

  copy order.first_items(min(@top else order.size, order.size))
}
