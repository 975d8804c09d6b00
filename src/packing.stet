// How a slot of the exact table holds a pair and its count in one word. From the top, it has the
// pair's two places, and then as much of the count as there's room for.
import ./product { Place }

// Two different products. `due` is the one that a pass has to have in its range to count the pair.
pub data Pair { due: Place, other: Place }

pub type PlaceBits = Int where 1 <= it <= 32

pub data Packing { place_bits: PlaceBits }

inline fn Packing.count_bits(self) -> Int { 64 - 2 * @place_bits }

inline fn Packing.count_mask(self) -> u64 { (u64(1) << @count_bits()) - 1 }

// Returns the part of the count that's in the word.
pub inline fn Packing.count_in(self, word: u64) -> Int { Int(word & @count_mask()) }

pub inline fn Packing.key_in(self, word: u64) -> u64 { word & ~@count_mask() }

pub inline fn Packing.pair_in(self, word: u64) -> Pair {
  claim never panics

  Pair {
    due: u32(word >> (64 - @place_bits)),
    other: u32((word <<% @place_bits) >> (64 - @place_bits)),
  }
}

pub inline fn Packing.key_of(self, pair: Pair) -> u64 {
  require u64(pair.due | pair.other) >> @place_bits == 0

  // No other pair has the same key.
  claim every word: u64 { (@key_in(word) == result) == (@pair_in(word) == pair) } by {
    keys_match(self, pair, word)
  }

  ((u64(pair.due) << @place_bits) | u64(pair.other)) << @count_bits()
}

proof fn keys_match(packing: Packing, pair: Pair, word: u64) {
  require u64(pair.due | pair.other) >> packing.place_bits == 0
  claim (packing.key_in(word)
      == ((u64(pair.due) <<% packing.place_bits) | u64(pair.other)) <<% packing.count_bits())
    == (packing.pair_in(word) == pair) by bits
}

// Adds to the count in the pair's word, or in an empty one. Returns the new word, and the part of
// the count that it has no room for.
pub inline fn Packing.added(self, word: u64, pair: Pair, amount: u32) -> (u64, Int) {
  require pair.due != pair.other

  // The count never spills into the places, and only an empty slot is 0.
  claim result.0 != 0 and @pair_in(result.0) == pair
  claim @count_in(result.0) + result.1 == @count_in(word) + amount and result.1 >= 0

  sum = (word & @count_mask()) + u64(amount)
  (@key_of(pair) | (sum & @count_mask()), Int(sum & ~@count_mask()))
}
