// Ways to go through the set bits of a word.
import masks

pub inline fn each_bit(bits: u64, visit: fn(u32)) {
  var left = bits
  while left != 0 {
    visit(u32(masks.first_set_bit(left)))
    left = masks.clear_first_set_bit(left)
  }
}

// Lists `offset` plus the position of each set bit, and returns how many there are. It always
// writes the `usual` number, since a loop that stopped exactly would be mispredicted.
pub inline fn list_bits(bits: u64, offset: Int, usual: Int, edit out: [u32]) -> Int {
  require 0 <= offset < (1 << 32) - 64, 0 <= usual <= 64, out.size == 64
  claim 0 <= result <= 64
    and out[..result].map(at => Int(at)) == picked(range_list(offset, offset + 64), bits)

  var left = bits
  for k in 0..usual {
    invariant left == without_first(bits, k) and every n in 0..k {
      out[n] == offset + masks.first_set_bit(without_first(bits, n))
    }

    out[k] = u32(offset + masks.first_set_bit(left))
    left = masks.clear_first_set_bit(left)
  }

  count = bits.count_ones()
  for k in usual..count {
    invariant left == without_first(bits, k) and every n in 0..k {
      out[n] == offset + masks.first_set_bit(without_first(bits, n))
    }

    out[k] = u32(offset + masks.first_set_bit(left))
    left = masks.clear_first_set_bit(left)
  }

  proof picked_one_by_one(range_list(offset, offset + 64), bits, 0)
  count
}

// Clears the lowest `count` set bits.
spec fn without_first(bits: u64, count: Int) -> u64 {
  if count <= 0 { bits } else { masks.clear_first_set_bit(without_first(bits, count - 1)) }
}

proof fn picked_one_by_one(items: [Int], bits: u64, done: Int) {
  require items.size == 64, done >= 0

  spec left = without_first(bits, done)
  claim picked(items, left).size == left.count_ones()
  claim every n in done..done + left.count_ones() {
    items.get(masks.first_set_bit(without_first(bits, n))) == picked(items, left)[n - done]
  }

  decreases without_first(bits, done)

  if left != 0 {
    prove masks.clear_first_set_bit(left).count_ones() == left.count_ones() - 1
    picked_one_by_one(items, bits, done + 1)
  }
}

// Returns a word whose lowest `count` bits are set.
pub inline fn low_bits(count: Int) -> u64 {
  require count >= 0
  claim every k in 0..64 { has_bit(result, k) == (k < count) }

  if count >= 64 { u64.max_value() } else { (u64(1) << count) - 1 }
}

// Whether a row of bits has this one set. Each word holds 64, from its lowest.
pub spec fn is_set(words: [u64], at: Int) -> Bool {
  0 <= at < 64 * words.size and has_bit(words[at / 64], at % 64)
}

pub inline fn set_bit(edit words: [u64], at: Size) {
  claim at < 64 * words.size
  claim every n in 0..64 * words.size { is_set(words, n) == (n == at or is_set(old words, n)) }

  words[at / 64] |= u64(1) << (at % 64)
}

// Returns the first set bit in from..end, or else `end`.
pub inline fn next_set(words: [u64], from: Size, end: Size) -> Size {
  claim min(from, end) <= result <= end and (result == end or is_set(words, result))
  claim every n in from..result { not is_set(words, n) }

  var at = from
  while at < end {
    first = at / 64 * 64
    later = words[at / 64] & ~low_bits(at % 64)

    if later != 0 { return min(first + masks.first_set_bit(later), end) }
    at = first + 64
  }

  end
}

// How many of the bits before this one are set.
pub spec fn set_before(words: [u64], at: Int) -> Int {
  claim 0 <= result <= max(at, 0)

  if at <= 0 { 0 } else { set_before(words, at - 1) + Int(is_set(words, at - 1)) }
}

pub proof fn set_before_within_word(words: [u64], word: Int, count: Int) {
  require 0 <= word < words.size, 0 <= count <= 64
  claim set_before(words, 64 * word + count)
    == set_before(words, 64 * word) + (words[word] & low_bits(count)).count_ones()

  if count > 0 {
    set_before_within_word(words, word, count - 1)
    one_more_bit(words[word], count - 1)
  }
}

proof fn one_more_bit(bits: u64, k: Int) {
  require 0 <= k < 64
  claim (bits & low_bits(k + 1)).count_ones()
    == (bits & low_bits(k)).count_ones() + Int(has_bit(bits, k))
}

// The items whose bits are set, in the order that a loop over those bits comes to them.
pub spec fn picked<T: Exact>(items: [T], bits: u64) -> [T] {
  decreases bits

  if bits == 0 or masks.first_set_bit(bits) >= items.size { return [] }
  [items[masks.first_set_bit(bits)]] + picked(items, masks.clear_first_set_bit(bits))
}

pub proof fn picking_is_filtering<T: Exact>(
  items: [T],
  bits: u64,
  from: Int,
  is_chosen: fn(T) -> Bool,
) {
  require 0 <= from <= items.size <= 64
  require every k in 0..64 {
    has_bit(bits, k) == (from <= k < items.size and is_chosen(items[k]))
  }

  claim identical(picked(items, bits), items[from..].filter(is_chosen))
  decreases items.size - from

  if from < items.size {
    if is_chosen(items[from]) {
      picking_is_filtering(items, masks.clear_first_set_bit(bits), from + 1, is_chosen)
    } else {
      picking_is_filtering(items, bits, from + 1, is_chosen)
    }
  }
}
