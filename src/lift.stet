// A pair's lift is how often it's bought, over how often it would be if its products had nothing to
// do with each other. All of this is in whole numbers, so rounding never decides a suggestion.

// Numbers of baskets: all of them, those with the product, with the companion, and with both.
pub data Counts { baskets: Size, product: Size, companion: Size, together: Size }

pub fn Counts.is_suggested(self) -> Bool {
  // The companion's share of the product's baskets is above its share of all baskets.
  claim result == (@together * @baskets > @companion * @product)

  // A carrier bag that's in every basket is never suggested, and nothing is suggested for it.
  claim if @companion == @baskets and @together <= @product { not result }
  claim if @product == @baskets and @together <= @companion { not result }

  // A product is never suggested for one that it wasn't bought with.
  claim if @together == 0 { not result }

  i128(@together) * i128(@baskets) > i128(@product) * i128(@companion)
}

// A half is rounded up.
pub fn Counts.lift_in_hundredths(self) -> Int {
  require @product > 0, @companion > 0

  // 100 times the exact lift is at least `result` - 1/2, and below `result` + 1/2.
  claim (2 * result - 1) * (@product * @companion) <= 200 * @together * @baskets
  claim 200 * @together * @baskets < (2 * result + 1) * (@product * @companion)

  // A suggestion never shows a lift below 1.00.
  claim if @is_suggested() { result >= 100 }

  by_chance = i128(@product) * i128(@companion)
  (above, below) = (200 * i128(@together) * i128(@baskets) + by_chance, 2 * by_chance)

  // Dividing 64 bits is much faster than dividing 128.
  if above < 1 << 62 { Int(above) / Int(below) } else { Int(above / below) }
}
