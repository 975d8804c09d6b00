// Puts one product's companions in order, with the highest lift first.
import sorted/numbers
import ./first_pass { Product }

// `together` is how many baskets have both it and the product that it's a companion of.
pub data Companion { together: Size, product: Product }

// Companions with the same lift go by `together` and then by name, as their standings do.
fn goes_before(a: Companion, b: Companion) -> Bool {
  (of_a, of_b) =
    (i128(a.together) * i128(b.product.count), i128(b.together) * i128(a.product.count))
  of_a > of_b or (of_a == of_b and a.product.standing < b.product.standing)
}

// Sets `order` to the companions' positions, with the first to print first. No standing may need
// more than `standing_bits`.
//
// It sorts plain numbers, which is far faster than comparing lifts. From the top, each has a rough
// lift, the standing and the position. The exact lifts settle any rough ones that are equal.
pub fn rank(companions: [Companion], standing_bits: Int, edit order: List<u64>) {
  require 0 <= standing_bits <= 32, companions.size < 1 << 31

  position_bits = companions.size.bit_width()
  low_bits = standing_bits + position_bits
  order.clear()
  for position, companion in companions {
    rough = falling_lift(companion) >> low_bits << low_bits
    order.push(rough | (u64(companion.product.standing) << position_bits) | u64(position))
  }

  numbers.sort_u64s(edit order)
  positions = (u64(1) << position_bits) - 1
  var start = 0, is_in_order = true
  for at in 1..=order.size {
    if at < order.size and (order[at - 1] ^ order[at]) >> low_bits == 0 {
      is_in_order &= goes_before(
        companions[Int(order[at - 1] & positions)],
        companions[Int(order[at] & positions)],
      )
      continue
    }

    if not is_in_order {
      order[start..at].sort_with((a, b) => {
        goes_before(companions[Int(a & positions)], companions[Int(b & positions)])
      })
    }

    (start, is_in_order) = (at, true)
  }

  for edit key in order { key &= positions }
}

// Returns a number that never rises as the lift does. The share is at most 1 and at least 2^-56, so
// six bits hold its exponent. Rounding can't swap two shares, since a float holds a count exactly
// in any file of less than 16 petabytes.
inline fn falling_lift(companion: Companion) -> u64 {
  share = F64(companion.together) / F64(companion.product.count)
  (F64(1.0).bits() - share.bits()) << 6
}
