// Ways to go through the set bits of a word.
import masks

pub inline fn each_bit(bits: u64, visit: fn(u32)) {
  var left = bits
  while left != 0 {
    visit(u32(masks.first_set_bit(left)))
    left = masks.clear_first_set_bit(left)
  }
}

// Lists `offset` plus the position of each set bit, and returns how many there are. It always
// writes the `usual` number, since a loop that stopped exactly would be mispredicted.
pub inline fn list_bits(bits: u64, offset: Int, usual: Int, edit out: [u32]) -> Int {
  require 0 <= offset < (1 << 32) - 64, 0 <= usual <= 64, out.size == 64

  var left = bits
  for k in 0..usual {
    out[k] = u32(offset + masks.first_set_bit(left))
    left = masks.clear_first_set_bit(left)
  }

  count = bits.count_ones()
  for k in usual..count {
    out[k] = u32(offset + masks.first_set_bit(left))
    left = masks.clear_first_set_bit(left)
  }

  count
}

// Returns a word whose lowest `count` bits are set.
pub inline fn low_bits(count: Int) -> u64 {
  require count >= 0

  if count >= 64 { u64.max_value() } else { (u64(1) << count) - 1 }
}
