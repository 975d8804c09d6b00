// Gives each product's name a small number, so that a pair of products fits in one word.
import ./line_rules { checked_name }
import ./short_names { ShortNames }

pub type ProductId = u32

// It stands for a name that isn't in the catalog, and sorts after every real product.
pub const unknown: ProductId = 0xffff_ffff

// Where a name is in some text.
pub data Span { start: u32, end: u32 }

const initial_slots = 16

// A lookup reads three lists in turn, so each list is fetched for this many names before the next.
const group_size = 64

// The tag is part of the name's hash, which spares most comparisons. It's 0 in an empty slot.
type Slot { tag: u32, id: ProductId }

const empty = Slot { tag: 0, id: 0 }

// The ids count up from 0, in the order that the names were added. Every pass looks up every name
// in the file, so this isn't a Map, but a compact hash table that takes unchecked bytes.
pub type Catalog {
  slots: List<Slot> = List.filled(initial_slots, empty),  // A power of two, and at most half full.
  names: Text = "",
  starts: List<Size> = [0],  // A product's name is names[starts[id]..starts[id + 1]].
  pub readonly short_names: ShortNames = ShortNames.new(),
}

pub fn Catalog.new() -> Catalog { Catalog {} }

pub fn Catalog.size(self) -> Size { @starts.size - 1 }

pub inline fn Catalog.name(self, id: ProductId) -> Str { @names[@starts[id]..@starts[id + 1]] }

pub fn Catalog.name_start(self, id: ProductId) -> Size { @starts[id] }

// Every name, one after another.
pub inline fn Catalog.all_names(self) -> [u8] { @names.bytes }

pub fn Catalog.find(self, name: [u8]) -> ProductId? { @find_hashed(name, hash_of(name)) }

// Appends each name's id, or else `unknown`. It's faster than finding them one by one.
pub fn Catalog.find_all(self, text: [u8], names: [Span], edit ids: List<ProductId>) {
  var hashes = [u64(0); group_size]
  for group in names.chunks(group_size) {
    for i, name in group {
      hashes[i] = hash_of(text[name.start..name.end])
      @slots.prefetch(@home_slot(hashes[i]))
    }

    for hash in hashes[..group.size] { @starts.prefetch(@slots[@home_slot(hash)].id) }
    for hash in hashes[..group.size] { @names.bytes.prefetch(@starts[@slots[@home_slot(hash)].id]) }
    for i, name in group {
      ids.push(@find_hashed(text[name.start..name.end], hashes[i]) else unknown)
    }
  }
}

inline fn Catalog.find_hashed(self, name: [u8], hash: u64) -> ProductId? {
  var at = @home_slot(hash)
  while @slots[at].tag != 0 {
    id = @slots[at].id
    if @slots[at].tag == tag_of(hash) and @names.bytes[@starts[id]..@starts[id + 1]] == name {
      return id
    }

    at = @next_slot(at)
  }

  none
}

// Returns the name's id, which is a new one if the name is new. It fails if that's a bad name.
pub fn Catalog.find_or_add(edit self, name: [u8]) -> ProductId {
  @find(name) else @add(checked_name(name))
}

// Returns a catalog of just these products, numbered in the order given. None may be repeated.
pub fn Catalog.subset(self, ids: [ProductId]) -> Catalog {
  var subset = Catalog.new()
  for id in ids { _ = subset.add(@name(id)) }
  subset
}

// The name has to be new.
fn Catalog.add(edit self, name: Str) -> ProductId {
  id = ProductId(@size())
  @names.add(name)
  @starts.push(@names.size)
  @short_names.add(id, name)
  if 2 * @size() > @slots.size {
    @slots = List.filled(2 * @slots.size, empty)
    for earlier in 0..id { @fill_slot(ProductId(earlier)) }
  }

  @fill_slot(id)
  id
}

fn Catalog.fill_slot(edit self, id: ProductId) {
  hash = hash_of(@name(id))
  var at = @home_slot(hash)
  while @slots[at].tag != 0 { at = @next_slot(at) }
  @slots[at] = Slot { tag: tag_of(hash), id }
}

inline fn Catalog.home_slot(self, hash: u64) -> Int { Int.wrap(hash) & (@slots.size - 1) }

inline fn Catalog.next_slot(self, at: Int) -> Int { (at + 1) & (@slots.size - 1) }

inline fn tag_of(hash: u64) -> u32 { u32(hash >> 32) | 1 }

// The last eight bytes may overlap the ones before them.
inline fn hash_of(name: [u8]) -> u64 {
  var hash = u64(name.size) *% 0xd6e8_feb8_6659_fd93, at = 0
  if name.size < 8 { return mixed(hash ^ name.load_le64_padded()) }
  while at + 8 < name.size {
    hash = mixed(hash ^ name.load_le64(at))
    at += 8
  }

  mixed(hash ^ name.load_le64(name.size - 8))
}

inline fn mixed(word: u64) -> u64 {
  (word *% 0x9e37_79b9_7f4a_7c15) ^ word.mul_high(0x9e37_79b9_7f4a_7c15)
}
