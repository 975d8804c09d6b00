// A pair's lift is how often it's bought, over how often it would be if its products had nothing to
// do with each other. All of this is in whole numbers, so rounding never decides a suggestion.

// Numbers of baskets: all of them, those with the product, with the companion, and with both.
pub data Counts { baskets: Size, product: Size, companion: Size, together: Size }

pub fn Counts.is_suggested(self) -> Bool {
  // The companion's share of the product's baskets is above its share of all baskets.
  claim result == (@together * @baskets > @companion * @product)

  // A carrier bag that's in every basket is never suggested, and nothing is suggested for it.
  claim if @companion == @baskets and @together <= @product { not result }
  claim if @product == @baskets and @together <= @companion { not result }

  // A product is never suggested for one that it wasn't bought with.
  claim if @together == 0 { not result }

  i128(@together) * i128(@baskets) > i128(@product) * i128(@companion)
}

// A half is rounded up.
pub fn Counts.lift_in_hundredths(self) -> Int {
  require @product > 0, @companion > 0

  by_chance = i128(@product) * i128(@companion)
  (above, below) = (200 * i128(@together) * i128(@baskets) + by_chance, 2 * by_chance)

  // Dividing 64 bits is much faster than dividing 128.
  if above < 1 << 62 { Int(above) / Int(below) } else { Int(above / below) }
}
