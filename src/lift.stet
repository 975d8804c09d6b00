// A pair's lift is how often it's bought, over how often it would be if its products had nothing to
// do with each other. All of this is in whole numbers, so rounding never decides a suggestion.
import big

pub type Hundredths = Int where 100 <= it <= 100 * 1_000_000
pub type Margin = Int where 0 <= it <= 10, "has to be from 0 to 10"

// The lift has to be above this, even with `together` lowered by `margin` times its square root.
pub data Threshold { hundredths: Hundredths = 100, margin: Margin = 0 }

// Numbers of baskets: all of them, those with the product, with the companion, and with both.
pub data Counts { baskets: Size, product: Size, companion: Size, together: Size }

pub fn Counts.is_suggested(self) -> Bool {
  // The companion's share of the product's baskets is above its share of all baskets.
  claim result == (@together * @baskets > @companion * @product)

  // A carrier bag that's in every basket is never suggested, and nothing is suggested for it.
  claim if @companion == @baskets and @together <= @product { not result }
  claim if @product == @baskets and @together <= @companion { not result }

  // A product is never suggested for one that it wasn't bought with.
  claim if @together == 0 { not result }

  i128(@together) * i128(@baskets) > i128(@product) * i128(@companion)
}

// The rule is (together - margin * √together) * baskets / (product * companion) > hundredths / 100.
// That's excess > luck * √together, whose sides are squared to be rid of the root.
pub spec fn Counts.is_above(self, threshold: Threshold) -> Bool {
  excess = 100 * @together * @baskets - threshold.hundredths * @product * @companion
  luck = 100 * threshold.margin * @baskets
  excess > 0 and excess * excess > luck * luck * @together
}

// Where the root is whole, that can be checked against the rule itself.
pub proof fn squaring_keeps_the_rule(counts: Counts, threshold: Threshold, root: Size) {
  require root * root == counts.together

  spec lowered = counts.together - threshold.margin * root
  spec needed = threshold.hundredths * counts.product * counts.companion
  claim counts.is_above(threshold) == (100 * lowered * counts.baskets > needed)

  spec luck = 100 * threshold.margin * counts.baskets
  squares_keep_their_order(100 * counts.together * counts.baskets - needed, luck * root)
}

proof fn squares_keep_their_order(a: Int, b: Int) {
  require b >= 0
  claim (a > b) == (a > 0 and a * a > b * b)
}

pub inline fn Counts.passes(self, threshold: Threshold) -> Bool {
  claim result == @is_above(threshold)

  // No threshold adds a suggestion, or passes a count that its margin takes to zero or below.
  claim if result {
    @is_suggested() and @together > threshold.margin * threshold.margin
  }

  claim if threshold == Threshold {} { result == @is_suggested() }

  if threshold == Threshold {} { return @is_suggested() }

  // With larger counts, the squares might not fit in 128 bits.
  observed = i128(@together) * i128(@baskets)
  if observed >= 1 << 56 or max(@baskets, max(@product, @companion)) >= 1 << 48 {
    return @passes_at_any_size(threshold)
  }

  excess = 100 * observed - i128(threshold.hundredths) * i128(@product) * i128(@companion)
  luck = i128(100 * threshold.margin * @baskets)
  excess > 0 and excess * excess > luck * luck * i128(@together)
}

fn Counts.passes_at_any_size(self, threshold: Threshold) -> Bool {
  claim result == @is_above(threshold)

  baskets = big.Integer.from_int(@baskets)
  needed = big.Integer.from_int(threshold.hundredths).mul_int(@product).mul_int(@companion)
  excess = baskets.mul_int(100 * @together).sub(needed)
  luck = baskets.mul_int(100 * threshold.margin)
  excess.sign() > 0 and excess.mul(excess).compare(luck.mul(luck).mul_int(@together)) > 0
}

// A half is rounded up.
pub fn Counts.lift_in_hundredths(self) -> Int {
  require @product > 0, @companion > 0

  // 100 times the exact lift is at least `result` - 1/2, and below `result` + 1/2.
  claim (2 * result - 1) * (@product * @companion) <= 200 * @together * @baskets
  claim 200 * @together * @baskets < (2 * result + 1) * (@product * @companion)

  // A suggestion never shows a lift below 1.00.
  claim if @is_suggested() { result >= 100 }

  by_chance = i128(@product) * i128(@companion)
  (above, below) = (200 * i128(@together) * i128(@baskets) + by_chance, 2 * by_chance)

  // Dividing 64 bits is much faster than dividing 128.
  if above < 1 << 62 { Int(above) / Int(below) } else { Int(above / below) }
}
