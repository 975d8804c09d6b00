// The exact table: a hash table of pairs and their counts, with open addressing and a limit on its
// size.
import ./first_pass { Place }

pub const slot_bytes = 16
const initial_slots = 64

// The last step of growth is by at least this factor, which limits the memory that the old slots
// take beside the new ones.
pub const last_growth = 4

// Two different products. `due` is the one that a pass has to have in its range to count the pair.
pub data Pair { due: Place, other: Place }

// A slot is empty if its count is 0.
pub data PairCount { pair: Pair, count: Size }

const empty = PairCount { pair: Pair { due: 0, other: 0 }, count: 0 }

pub type PairTable { slots: List<PairCount>, pub readonly size: Size = 0, max_slots: Size }

// Returns how many pairs fit in this many slots. The rest stay empty, so that a search soon ends.
pub fn capacity(slots: Size) -> Size { slots * 3 / 4 }

pub fn PairTable.new(max_slots: Size) -> PairTable {
  PairTable { slots: List.filled(size_within(initial_slots, max_slots), empty), max_slots }
}

fn size_within(wanted: Size, max_slots: Size) -> Size {
  claim result == max_slots or result * last_growth <= max_slots

  if wanted <= max_slots / last_growth { wanted } else { max_slots }
}

pub inline fn PairTable.is_full(self) -> Bool { @size == capacity(@max_slots) }

pub inline fn PairTable.prefetch(self, pair: Pair) { @slots.prefetch(home_slot(pair, @slots.size)) }

pub inline fn PairTable.add(edit self, pair: Pair, amount: u32) {
  require not @is_full(), amount > 0

  edit slot = @slots[find_slot(@slots, pair)]
  slot.count += amount
  if slot.count == amount {
    slot.pair = pair
    @size += 1
    if @size == capacity(@slots.size) and not @is_full() { @grow() }
  }
}

fn PairTable.grow(edit self) {
  var larger = List.filled(size_within(2 * @slots.size, @max_slots), empty)
  for entry in @slots {
    if entry.count > 0 { larger[find_slot(larger, entry.pair)] = entry }
  }

  @slots = larger
}

// Removes the pairs whose `due` is `end` or above, without a second table.
pub fn PairTable.keep_due_below(edit self, end: Int) {
  // A gap could hide the entries after it, so each one is taken out and put back. The sweep starts
  // at an empty slot, so that it never begins in the middle of a run.
  var at = @slots.find_where(entry => entry.count == 0) else panic("some slots are always empty")
  for _ in 1..@slots.size {
    at = next_slot(at, @slots.size)
    if @slots[at].count == 0 { continue }
    entry = replace(edit @slots[at], empty)
    if entry.pair.due < end { @slots[find_slot(@slots, entry.pair)] = entry } else { @size -= 1 }
  }
}

// Returns the pairs that pass the test, in no particular order. They stay in the table's memory.
pub fn PairTable.into_counts(take self, keep: fn(PairCount) -> Bool) -> List<PairCount> {
  (take @slots).into_filtered(entry => entry.count > 0 and keep(entry))
}

// Returns the slot that holds the pair, or else the empty one where it belongs.
inline fn find_slot(slots: [PairCount], pair: Pair) -> Int {
  var at = home_slot(pair, slots.size)
  while slots[at].pair != pair and slots[at].count > 0 { at = next_slot(at, slots.size) }
  at
}

inline fn next_slot(at: Size, slot_count: Size) -> Int {
  if at + 1 == slot_count { 0 } else { at + 1 }
}

// This mustn't be the buckets' hash, or the survivors would bunch up where the buckets were busy.
inline fn home_slot(pair: Pair, slot_count: Size) -> Int {
  mixed = ((u64(pair.other) << 32) | u64(pair.due)) *% 0xbf58_476d_1ce4_e5b9
  hash = (mixed ^ (mixed >> 32)) *% 0x94d0_49bb_1331_11eb
  Int(hash.mul_high(u64(slot_count)))
}
