// The exact table: a hash table of pairs and their counts, with open addressing and a limit on its
// size.
import ./packing { Packing, Pair, PlaceBits }

pub const slot_bytes = 8
const initial_slots = 64

// The last step of growth is by at least this factor, which limits the memory that the old slots
// take beside the new ones.
pub const last_growth = 4

// An empty slot is 0.
type Slots {
  words: List<u64>,
  packing: Packing,
  high: Map<Pair, Size> = Map(),  // What a count has above its slot's bits, if it has anything.
}

pub type PairTable { slots: Slots, pub readonly size: Size = 0, max_slots: Size }
  // It stays in its room.
  claim @slots.words.size <= @max_slots

// The pairs that a table ended with, in no particular order.
pub type PairCounts { slots: Slots }

// Returns how many pairs fit in this many slots. The rest stay empty, so that a search soon ends.
pub fn capacity(slots: Size) -> Size { slots * 3 / 4 }

// No place may need more than `place_bits`.
pub fn PairTable.new(max_slots: Size, place_bits: PlaceBits) -> PairTable {
  words = List.filled(size_within(initial_slots, max_slots), u64(0))
  PairTable { slots: Slots { words, packing: Packing { place_bits } }, max_slots }
}

fn size_within(wanted: Size, max_slots: Size) -> Size {
  claim result == max_slots or result * last_growth <= max_slots

  if wanted <= max_slots / last_growth { wanted } else { max_slots }
}

pub inline fn PairTable.is_full(self) -> Bool { @size == capacity(@max_slots) }

pub inline fn PairTable.prefetch(self, pair: Pair) {
  @slots.words.prefetch(home_slot(pair, @slots.words.size))
}

pub inline fn PairTable.add(edit self, pair: Pair, amount: u32) {
  require not @is_full(), pair.due != pair.other

  at = @slots.find(pair)
  word = @slots.words[at]
  (updated, carried) = @slots.packing.added(word, pair, amount)
  @slots.words[at] = updated
  if carried > 0 { @slots.high.get_or_insert(pair, 0) += carried }
  if word == 0 {
    @size += 1
    if @size == capacity(@slots.words.size) and not @is_full() { @grow() }
  }
}

fn PairTable.grow(edit self) {
  size = size_within(2 * @slots.words.size, @max_slots)
  for word in replace(edit @slots.words, List.filled(size, u64(0))) {
    if word != 0 { @slots.put_back(word) }
  }
}

// Removes the pairs whose `due` is `end` or above, without a second table.
pub fn PairTable.keep_due_below(edit self, end: Int) {
  // A gap could hide the entries after it, so each one is taken out and put back. The sweep starts
  // at an empty slot, so that it never begins in the middle of a run.
  var at = @slots.words.find(0) else panic("some slots are always empty")
  for _ in 1..@slots.words.size {
    at = next_slot(at, @slots.words.size)
    if @slots.words[at] == 0 { continue }
    word = replace(edit @slots.words[at], 0)
    if @slots.packing.pair_in(word).due < end { @slots.put_back(word) } else { @size -= 1 }
  }

  @slots.high.retain((pair, _) => pair.due < end)
}

// Keeps the pairs that reach the minimum count. They stay in the table's memory.
pub fn PairTable.into_counts(take self, min_count: Int) -> PairCounts {
  var slots = take @slots
  slots.words =
    slots.words.take().into_filtered(word => word != 0 and slots.count_in(word) >= min_count)
  PairCounts { slots }
}

pub fn PairCounts.size(self) -> Size { @slots.words.size }

pub inline fn PairCounts.each(self, visit: fn(Pair, Size)) {
  for word in @slots.words { visit(@slots.packing.pair_in(word), @slots.count_in(word)) }
}

inline fn Slots.count_in(self, word: u64) -> Size {
  high = if @high.is_empty() { 0 } else { @high.get(@packing.pair_in(word)) else 0 }
  high + @packing.count_in(word)
}

inline fn Slots.put_back(edit self, word: u64) { @words[@find(@packing.pair_in(word))] = word }

// Returns the slot that holds the pair, or else the empty one where it belongs.
inline fn Slots.find(self, pair: Pair) -> Int {
  key = @packing.key_of(pair)
  var at = home_slot(pair, @words.size)
  while (@packing.key_in(@words[at]) != key) & (@words[at] != 0) { at = next_slot(at, @words.size) }
  at
}

inline fn next_slot(at: Size, slot_count: Size) -> Int {
  if at + 1 == slot_count { 0 } else { at + 1 }
}

// This mustn't be the buckets' hash, or the survivors would bunch up where the buckets were busy.
inline fn home_slot(pair: Pair, slot_count: Size) -> Int {
  mixed = ((u64(pair.other) << 32) | u64(pair.due)) *% 0xbf58_476d_1ce4_e5b9
  hash = (mixed ^ (mixed >> 32)) *% 0x94d0_49bb_1331_11eb
  Int(hash.mul_high(u64(slot_count)))
}
