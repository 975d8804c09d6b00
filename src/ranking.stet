// Puts one product's companions in order, with the highest lift first.
import sorted/numbers
import ./product { Product }

// `together` is how many baskets have both it and the product that it's a companion of.
pub data Companion { together: Size, product: Product }

// Among one product's companions, lift is in proportion to `together` over the companion's count.
// Those with the same lift go by `together` and then by name, as their standings do.
spec fn outranks(a: Companion, b: Companion) -> Bool {
  excess = a.together * b.product.count - b.together * a.product.count
  excess > 0 or (excess == 0 and a.product.standing < b.product.standing)
}

spec fn are_consistent(a: Companion, b: Companion, c: Companion) -> Bool {
  if a.product.count == 0 or b.product.count == 0 or c.product.count == 0 { return true }
  outranks(a, b) != outranks(b, c) or outranks(a, c) == outranks(a, b)
}

// Whether `order` has each companion's position once, and none outranks the one before it.
pub spec fn is_ranking(order: [u64], companions: [Companion]) -> Bool {
  has_each_position(order, companions.size) and every at in 1..order.size {
    not outranks(companions[order[at]], companions[order[at - 1]])
  }
}

spec fn has_each_position(order: [u64], size: Int) -> Bool {
  is_permutation(order.map(position => Int(position)), range_list(0, max(size, 0)))
    and every position in order { position < size }
}

fn goes_before(a: Companion, b: Companion) -> Bool {
  claim result == outranks(a, b)

  (of_a, of_b) =
    (i128(a.together) * i128(b.product.count), i128(b.together) * i128(a.product.count))
  of_a > of_b or (of_a == of_b and a.product.standing < b.product.standing)
}

// Sets `order` to the companions' positions, with the first to print first. No standing may need
// more than `standing_bits`.
pub fn rank(companions: [Companion], standing_bits: Int, edit order: List<u64>) {
  claim if every companion in companions { companion.product.count > 0 } {
    is_ranking(order, companions)
  }

  // The quick order goes through floats, so it's only trusted once whole numbers confirm it.
  rank_quickly(companions, standing_bits, edit order)
  if not is_in_order(companions, order) { rank_slowly(companions, edit order) }
}

fn is_in_order(companions: [Companion], order: [u64]) -> Bool {
  every at in 1..order.size {
    not goes_before(companions[Int(order[at])], companions[Int(order[at - 1])])
  }
}

fn rank_slowly(companions: [Companion], edit order: [u64]) {
  proved require has_each_position(order, companions.size)
  claim if every companion in companions { companion.product.count > 0 } {
    is_ranking(order, companions)
  }

  prove every a in companions {
    every b in companions {
      every c in companions { are_consistent(a, b, c) }
    }
  }

  order.sort_with((a, b) => goes_before(companions[Int(a)], companions[Int(b)]))
}

// It sorts plain numbers, which is far faster than comparing lifts. From the top, each has a rough
// lift, the standing and the position. The exact lifts settle any rough ones that are equal.
fn rank_quickly(companions: [Companion], standing_bits: Int, edit order: List<u64>) {
  require 0 <= standing_bits <= 32, companions.size < 1 << 31
  claim has_each_position(order, companions.size)

  position_bits = companions.size.bit_width()
  low_bits = standing_bits + position_bits
  positions = (u64(1) << position_bits) - 1
  order.clear()
  for position, companion in companions {
    invariant order.map(key => Int(key & positions)) == range_list(0, position)

    rough = falling_lift(companion) >> low_bits << standing_bits
    order.push(with_position(rough | u64(companion.product.standing), u64(position), position_bits))
  }

  spec keys = order
  numbers.sort_u64s(edit order)
  var start = 0, is_sorted = true
  for at in 1..order.size + 1 {
    invariant is_permutation(order, keys)

    if at < order.size and (order[at - 1] ^ order[at]) >> low_bits == 0 {
      is_sorted &= goes_before(
        companions[Int(order[at - 1] & positions)],
        companions[Int(order[at] & positions)],
      )
      continue
    }

    if not is_sorted {
      order[start..at].sort_with((a, b) => {
        goes_before(companions[Int(a & positions)], companions[Int(b & positions)])
      })
    }

    (start, is_sorted) = (at, true)
  }

  spec sorted = order
  proof permutation_map(sorted, keys, key => Int(key & positions))
  for edit key in order { key &= positions }
  prove order.map(position => Int(position)) == sorted.map(key => Int(key & positions))
}

inline fn with_position(key: u64, position: u64, bits: Int) -> u64 {
  require 0 <= bits < 32, position >> bits == 0
  claim result & ((u64(1) << bits) - 1) == position

  (key << bits) | position
}

// Returns a number that never rises as the lift does. The share is at most 1 and at least 2^-56, so
// six bits hold its exponent. Rounding can't swap two shares, since a float holds a count exactly
// in any file of less than 16 petabytes.
inline fn falling_lift(companion: Companion) -> u64 {
  share = F64(companion.together) / F64(companion.product.count)
  (F64(1.0).bits() - share.bits()) << 6
}
