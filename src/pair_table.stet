// The exact table: a hash table of pairs and their counts, with open addressing and a limit on its
// size.
import ./packing { Packing, Pair, PlaceBits }

part probing

pub const slot_bytes = 8
const initial_slots = 64

// The last step of growth is by at least this factor, which limits the memory that the old slots
// take beside the new ones.
pub const last_growth = 4

// An empty slot is 0.
type Slots {
  words: List<u64>,
  packing: Packing,
  high: Map<Pair, Size> = Map(),  // What a count has above its slot's bits, if it has anything.
}

pub type PairTable { slots: Slots, pub readonly size: Size = 0, pub readonly max_slots: Size }
  // It stays in its room.
  claim @slots.words.size <= @max_slots
  // No pair has two slots, and a search finds each one.
  claim is_searchable(@slots.words, @slots.packing)
  claim every pair, _ in @slots.high { word_of(@slots.words, @slots.packing, pair) != 0 }

// The pairs that a table ended with, in no particular order.
pub type PairCounts { slots: Slots }

// All that has been added for the pair since it was last removed.
pub spec fn PairTable.count_of(self, pair: Pair) -> Int {
  (@slots.high.get(pair) else 0)
    + @slots.packing.count_in(word_of(@slots.words, @slots.packing, pair))
}

// Returns how many pairs fit in this many slots. The rest stay empty, so that a search soon ends.
pub fn capacity(slots: Size) -> Size { slots * 3 / 4 }

// No place may need more than `place_bits`.
pub fn PairTable.new(max_slots: Size, place_bits: PlaceBits) -> PairTable {
  claim every pair: Pair { result.count_of(pair) == 0 }
  claim result.max_slots == max_slots

  words = List.filled(size_within(initial_slots, max_slots), u64(0))
  PairTable { slots: Slots { words, packing: Packing { place_bits } }, max_slots }
}

fn size_within(wanted: Size, max_slots: Size) -> Size {
  claim result == max_slots or result * last_growth <= max_slots

  if wanted <= max_slots / last_growth { wanted } else { max_slots }
}

pub inline fn PairTable.is_full(self) -> Bool { @size == capacity(@max_slots) }

pub inline fn PairTable.prefetch(self, pair: Pair) {
  @slots.words.prefetch(home_slot(pair, @slots.words.size))
}

pub inline fn PairTable.add(edit self, pair: Pair, amount: u32) {
  require not @is_full(), pair.due != pair.other
  claim every other: Pair {
    @count_of(other) == (old self).count_of(other) + if other == pair { Int(amount) } else { 0 }
  }

  at = @slots.find(pair)
  word = @slots.words[at]
  (updated, carried) = @slots.packing.added(word, pair, amount)
  proof writing_where_found(@slots.words, @slots.packing, at, updated)
  @slots.words[at] = updated
  if carried > 0 { @slots.high.get_or_insert(pair, 0) += carried }
  if word == 0 {
    @size += 1
    if @size == capacity(@slots.words.size) and not @is_full() { @grow() }
  }
}

fn PairTable.grow(edit self) {
  claim every pair: Pair { @count_of(pair) == (old self).count_of(pair) }

  size = size_within(2 * @slots.words.size, @max_slots)
  words = replace(edit @slots.words, List.filled(size, u64(0)))
  for at, word in words {
    invariant @slots.words.size == size and is_searchable(@slots.words, @slots.packing)
    invariant every other: u64 {
      other == 0 or @slots.words.has(other) == words[..at].has(other)
    }

    if word != 0 { @slots.put_back(word) }
  }

  proof same_words(words, @slots.words, @slots.packing, 1 << 32)
}

// Removes the pairs whose `due` is `end` or above, without a second table.
pub fn PairTable.keep_due_below(edit self, end: Int) {
  claim every pair: Pair {
    @count_of(pair) == if pair.due < end { (old self).count_of(pair) } else { 0 }
  }

  spec before = @slots.words

  // A gap could hide the entries after it, so each one is taken out and put back. The sweep starts
  // at an empty slot, so that it never begins in the middle of a run.
  gap = @slots.words.find(0) else panic("some slots are always empty")
  var at = gap
  proof sweep_starts(before, @slots.packing, gap, end)
  for step in 1..@slots.words.size {
    invariant @slots.words.size == before.size and 0 <= at < before.size
    invariant at == gap + step - 1 or at == gap + step - 1 - before.size
    invariant is_swept(@slots.words, @slots.packing, gap, at, end)
    invariant keeps_due(before, @slots.words, @slots.packing, end)

    spec (last, words) = (at, @slots.words)
    at = next_slot(at, @slots.words.size)
    word = replace(edit @slots.words[at], 0)
    proof sweep_takes_out(words, @slots.packing, gap, last, at, end)
    if word == 0 { continue }
    if @slots.packing.pair_in(word).due < end {
      slot = @slots.find(@slots.packing.pair_in(word))
      proof sweep_puts_back(@slots.words, @slots.packing, gap, at, end, slot, word)
      @slots.words[slot] = word
    } else {
      @size -= 1
    }
  }

  proof sweep_ends(@slots.words, @slots.packing, gap, at, end)
  proof same_words(before, @slots.words, @slots.packing, end)
  @slots.high.retain((pair, _) => pair.due < end)
}

// Keeps the pairs that reach the minimum count. They stay in the table's memory.
pub fn PairTable.into_counts(take self, min_count: Int) -> PairCounts {
  // Each pair that has reached it is listed once, with its whole count, and no other pair is.
  claim has_no_pair_twice(result.slots.words, result.slots.packing)
  claim every pair: Pair {
    if (old self).count_of(pair) >= max(min_count, 1) {
      not lacks(result.slots.words, result.slots.packing, pair)
    }
  }

  claim every word in result.slots.words {
    word != 0
      and result.slots.whole_count(word) == (old self).count_of(result.slots.packing.pair_in(word))
      and result.slots.whole_count(word) >= min_count
  }

  var slots = take @slots
  slots.words =
    slots.words.take().into_filtered(word => word != 0 and slots.count_in(word) >= min_count)
  PairCounts { slots }
}

pub fn PairCounts.size(self) -> Size { @slots.words.size }

pub inline fn PairCounts.each(self, visit: fn(Pair, Size)) {
  for word in @slots.words { visit(@slots.packing.pair_in(word), @slots.count_in(word)) }
}

spec fn Slots.whole_count(self, word: u64) -> Int {
  (@high.get(@packing.pair_in(word)) else 0) + @packing.count_in(word)
}

inline fn Slots.count_in(self, word: u64) -> Size {
  claim result == @whole_count(word)

  high = if @high.is_empty() { 0 } else { @high.get(@packing.pair_in(word)) else 0 }
  high + @packing.count_in(word)
}

inline fn Slots.put_back(edit self, word: u64) {
  proved require word != 0
    and is_searchable(@words, @packing)
    and lacks(@words, @packing, @packing.pair_in(word))
  claim is_searchable(@words, @packing) and @words.size == old @words.size
  claim every other: u64 {
    other == 0 or @words.has(other) == (other == word or (old @words).has(other))
  }

  at = @find(@packing.pair_in(word))
  @words[at] = word
}

// Returns the slot that holds the pair, or else the empty one where it belongs.
inline fn Slots.find(self, pair: Pair) -> Int {
  claim search_ends_at(@words, @packing, pair, result)

  key = @packing.key_of(pair)
  var at = home_slot(pair, @words.size)
  while (@packing.key_in(@words[at]) != key) & (@words[at] != 0) {
    invariant search_reaches(@words, @packing, pair, at)

    at = next_slot(at, @words.size)
  }

  at
}

inline fn next_slot(at: Size, slot_count: Size) -> Int {
  if at + 1 == slot_count { 0 } else { at + 1 }
}

// This mustn't be the buckets' hash, or the survivors would bunch up where the buckets were busy.
inline fn home_slot(pair: Pair, slot_count: Size) -> Int {
  claim 0 <= result < max(slot_count, 1)

  mixed = ((u64(pair.other) << 32) | u64(pair.due)) *% 0xbf58_476d_1ce4_e5b9
  hash = (mixed ^ (mixed >> 32)) *% 0x94d0_49bb_1331_11eb
  Int(hash.mul_high(u64(slot_count)))
}
