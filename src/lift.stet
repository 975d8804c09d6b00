// A pair's lift is how often it's bought, over how often it would be if its products had nothing to
// do with each other. All of this is in whole numbers, so rounding never decides a suggestion.

// Numbers of baskets: all of them, those with the product, with the companion, and with both.
pub data Counts { baskets: Size, product: Size, companion: Size, together: Size }

pub fn Counts.is_suggested(self) -> Bool {
  // The companion's share of the product's baskets is above its share of all baskets.
  claim result == (@together * @baskets > @companion * @product)

  // A carrier bag that's in every basket is never suggested, and nothing is suggested for it.
  claim if @companion == @baskets and @together <= @product { not result }
  claim if @product == @baskets and @together <= @companion { not result }

  // A product is never suggested for one that it wasn't bought with.
  claim if @together == 0 { not result }

  i128(@together) * i128(@baskets) > i128(@product) * i128(@companion)
}

// A half is rounded up.
pub fn Counts.lift_in_hundredths(self) -> Int {
  require @product > 0, @companion > 0

  by_chance = i128(@product) * i128(@companion)
  Int((200 * i128(@together) * i128(@baskets) + by_chance) / (2 * by_chance))
}

// Compares two companions of the same product.
pub fn Counts.has_more_lift_than(self, other: Counts) -> Bool {
  i128(@together) * i128(other.companion) > i128(other.together) * i128(@companion)
}
