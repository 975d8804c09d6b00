// Transposes a square of 64 by 64 bits.

// Swaps ever smaller blocks across the diagonal.
pub inline fn transpose(edit bits: [u64; 64]) {
  claim every row in 0..64 {
    every column in 0..64 {
      has_bit(bits[row], column) == has_bit((old bits)[column], row)
    }
  }

  swap_blocks(edit bits, 32)
  swap_blocks(edit bits, 16)
  swap_blocks(edit bits, 8)
  swap_blocks(edit bits, 4)
  swap_blocks(edit bits, 2)
  spec after_2 = bits
  swap_blocks(edit bits, 1)
  proof trades_add_up(old bits, after_2, bits, 62, 1)
}

// The index `own`, with the binary digits in `digits` taken from `other`.
spec fn traded(own: Int, other: Int, digits: Int) -> Int {
  claim 0 <= result < 64

  Int((u8.wrap(own) & ~u8.wrap(digits) | u8.wrap(other) & u8.wrap(digits)) & 63)
}

// Whether each bit's row and column have traded these binary digits.
spec fn has_traded(before: [u64; 64], after: [u64; 64], digits: Int) -> Bool {
  every row in 0..64 {
    every column in 0..64 {
      has_bit(after[row], column)
        == has_bit(before[traded(row, column, digits)], traded(column, row, digits))
    }
  }
}

proof fn trades_add_up(
  first: [u64; 64],
  second: [u64; 64],
  third: [u64; 64],
  digits: Int,
  side: Int,
) {
  require is_side(side),
    digits == 64 - 2 * side,
    has_traded(first, second, digits),
    has_traded(second, third, side)
  claim has_traded(first, third, digits + side)

  prove every row in 0..64 {
    every column in 0..64 {
      traded(traded(row, column, side), traded(column, row, side), digits)
        == traded(row, column, digits + side)
    }
  }
}

spec fn is_side(side: Int) -> Bool { side is 1 | 2 | 4 | 8 | 16 | 32 }

// Returns the columns of every other block, starting with the first.
inline fn low_blocks(side: Int) -> u64 {
  match side {
    32 => 0x0000_0000_ffff_ffff
    16 => 0x0000_ffff_0000_ffff
    8 => 0x00ff_00ff_00ff_00ff
    4 => 0x0f0f_0f0f_0f0f_0f0f
    2 => 0x3333_3333_3333_3333
    else => 0x5555_5555_5555_5555
  }
}

// Returns two rows that are `side` apart, with their blocks swapped.
inline fn swapped(upper: u64, lower: u64, side: Int) -> (u64, u64) {
  require side is 1 | 2 | 4 | 8 | 16 | 32
  claim every k in 0..64 {
    has_bit(result.0, k) == if k & side == 0 { has_bit(upper, k) } else { has_bit(lower, k - side) }
  }

  claim every k in 0..64 {
    has_bit(result.1, k) == if k & side == 0 { has_bit(upper, k + side) } else { has_bit(lower, k) }
  }

  differing = ((upper >> side) ^ lower) & low_blocks(side)
  (upper ^ (differing <<% side), lower ^ differing)
}

spec fn swapped_row(bits: [u64; 64], row: Int, side: Int) -> u64 {
  if not (is_side(side) and 0 <= row < 64) { return 0 }
  if row & side == 0 {
    swapped(bits[row], bits[row + side], side).0
  } else {
    swapped(bits[row - side], bits[row], side).1
  }
}

inline fn swap_blocks(edit bits: [u64; 64], side: Int) {
  require side is 1 | 2 | 4 | 8 | 16 | 32
  claim has_traded(old bits, bits, side)

  for block in 0..32 / side {
    invariant every row in 0..64 {
      bits[row]
        == if row < 2 * side * block { swapped_row(old bits, row, side) } else { (old bits)[row] }
    }

    first = 2 * side * block
    for k in first..first + side {
      invariant every row in 0..64 {
        bits[row]
          == if row < k or first + side <= row < k + side {
            swapped_row(old bits, row, side)
          } else {
            (old bits)[row]
          }
      }

      prove k & side == 0 and (k + side) & side != 0
      (bits[k], bits[k + side]) = swapped(bits[k], bits[k + side], side)
    }
  }

  proof swapping_trades(old bits, bits, side)
}

proof fn swapping_trades(before: [u64; 64], after: [u64; 64], side: Int) {
  require is_side(side), every row in 0..64 { after[row] == swapped_row(before, row, side) }
  claim has_traded(before, after, side)

  prove every own in 0..64 {
    every other in 0..64 {
      traded(own, other, side)
        == own
          - (if own & side == 0 { 0 } else { side })
          + (if other & side == 0 { 0 } else { side })
    }
  }
}
