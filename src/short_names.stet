// A shortcut to the ids of the first products whose names are short. A lookup makes one guess and
// tests it without a branch. If that guess and a second are wrong, the caller has to ask the
// catalog.
import ./bits { low_bits }

pub const key_bytes = 32

// The ids fit in a u16, which keeps the table in the cache.
const max_products = 1 << 16

const slots_per_product = 4
const initial_slots = 16

// A name's first bytes, each XORed with a line break, and then zeros. A name has no line break, so
// if it's shorter than a key, no other name has the same key.
pub type Key = [u64; 4]

const line_breaks: u64 = 0x0a0a_0a0a_0a0a_0a0a

// No name has this key, since its zeros aren't all at the end.
const no_key: Key = [0, 1, 0, 0]

// For each size, the bits of a key that a name of that size fills.
const filled_bits: List<Key> = List.filled_by(key_bytes + 1, size => {
  [low_bytes(size), low_bytes(size - 8), low_bytes(size - 16), low_bytes(size - 24)]
})

fn low_bytes(count: Int) -> u64 { low_bits(8 * max(count, 0)) }

// Product 0 is the guess of an empty slot, so it always has a key.
pub type ShortNames {
  keys: List<Key> = [no_key],
  slots: List<u16> = List.filled(initial_slots, u16(0)),  // A power of two.
}

pub fn ShortNames.new() -> ShortNames { ShortNames {} }

// Returns the key of the name that's in the first `size` bytes of the text.
pub inline fn key_of(text: [u8], size: Size) -> Key {
  require text.size >= key_bytes

  filled = filled_bits[min(size, key_bytes)]
  var key = [u64(0); 4]
  for k in 0..4 { key[k] = (text.load_le64(8 * k) ^ line_breaks) & filled[k] }
  key
}

// The products have to be added in order of id.
pub fn ShortNames.add(edit self, id: u32, name: [u8]) {
  if id >= max_products { return }
  @keys.grow_to(id + 1, no_key)
  if name.size < key_bytes {
    var padded = [u8(0); key_bytes]
    padded[..name.size].copy_from(name)
    @keys[id] = key_of(padded, name.size)
  }

  if @keys.size * slots_per_product > @slots.size {
    @slots = List.filled(2 * @slots.size, u16(0))
    for earlier in 0..id { @offer_slot(u16(earlier)) }
  }

  @offer_slot(u16(id))
}

// A slot stays with the first product that wanted it, which is likely to be the more popular. One
// that finds its slot taken tries the slot beside it.
fn ShortNames.offer_slot(edit self, id: u16) {
  if @keys[id] == no_key { return }
  home = @slot_of(@keys[id])
  for slot in [home, home ^ 1] {
    if @slots[slot] == 0 and slot != @slot_of(@keys[0]) {
      @slots[slot] = id
      return
    }
  }
}

inline fn ShortNames.slot_of(self, key: Key) -> Int {
  hash = (key[0] *% 0x9e37_79b9_7f4a_7c15)
    +% (key[1] *% 0xd6e8_feb8_6659_fd93)
    +% (key[2] *% 0xbf58_476d_1ce4_e5b9)
    +% (key[3] *% 0x94d0_49bb_1331_11eb)
  Int(hash.mul_high(u64(@slots.size)))
}

// Returns the key's slot, and starts to fetch it.
pub inline fn ShortNames.fetch_slot(self, key: Key) -> u32 {
  slot = @slot_of(key)
  @slots.prefetch(slot)
  u32(slot)
}

pub inline fn ShortNames.guess(self, slot: u32) -> u16 { @slots[slot] }

pub inline fn ShortNames.second_guess(self, key: Key) -> u16 { @slots[@slot_of(key) ^ 1] }

pub inline fn ShortNames.prefetch(self, id: u32) { @keys.prefetch(id) }

pub inline fn ShortNames.is_right(self, guess: u32, key: Key) -> Bool {
  known = @keys[guess]
  (known[0] ^ key[0]) | (known[1] ^ key[1]) | (known[2] ^ key[2]) | (known[3] ^ key[3]) == 0
}
