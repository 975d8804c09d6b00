// Exact counts of any size, which take two bytes each until they outgrow them.
import masks

pub type ExactCounts {
  low: List<u16>,
  high: Map<Int, Size> = Map(),  // What a count has above its low 16 bits, if it has anything.
  last_high: Int = -1,           // The popular pairs come first, so most counts are after this.
}
  claim every at, _ in @high { at <= @last_high }

pub const bytes_each = 2

// The count at a position, or 0 if there's no such position.
pub spec fn ExactCounts.value(self, at: Int) -> Int {
  if 0 <= at < @low.size { 0x1_0000 * (@high.get(at) else 0) + @low[at] } else { 0 }
}

pub fn ExactCounts.new(size: Size) -> ExactCounts {
  claim result.size() == size and every at in 0..size { result.value(at) == 0 }

  ExactCounts { low: List.filled(size, u16(0)) }
}

pub inline fn ExactCounts.size(self) -> Size { @low.size }

pub inline fn ExactCounts.prefetch(self, at: Int) { @low.prefetch(at) }

pub inline fn ExactCounts.get(self, at: Int) -> Size {
  claim result == @value(at)

  high = if at > @last_high { 0 } else { @high.get(at) else 0 }
  (high << 16) + Int(@low[at])
}

// Returns a word whose bit k is set if count `first + k` isn't 0.
pub inline fn ExactCounts.above_zero(self, first: Int) -> u64 {
  claim every k in 0..64 { has_bit(result, k) == (@value(first + k) > 0) }

  if first <= @last_high { return masks.bitmask_x64(k => @get(first + k) > 0) }
  low = @low[first..first + 64]
  masks.bitmask_x64(k => low[k] > 0)
}

pub inline fn ExactCounts.add(edit self, at: Int, amount: u32) {
  // It carries rightly, and changes no other count.
  claim @size() == (old self).size() and 0 <= at < @size()
  claim every n in 0..@size() {
    @value(n) == (old self).value(n) + if n == at { Int(amount) } else { 0 }
  }

  sum = Int(@low[at]) + Int(amount)
  @low[at] = u16.wrap(sum)
  if sum > 0xffff { @carry(at, sum >> 16) }
}

// Adds 1 to count `first + k` for each bit k that's set.
pub inline fn ExactCounts.add_bits(edit self, first: Int, bits: u64) {
  claim @size() == (old self).size() and 0 <= first <= @size() - 64
  claim every n in 0..@size() {
    @value(n) == (old self).value(n) + Int(has_bit(bits, n - first))
  }

  edit low = @low[first..first + 64]
  var wrapping = bits & masks.bitmask_x64(k => low[k] == 0xffff)
  for k in 0..64 {
    low[k] = if (bits >> k) & 1 == 1 { low[k] +% 1 } else { low[k] }
  }

  while wrapping != 0 {
    invariant every n in 0..@size() {
      @value(n) + 0x1_0000 * Int(has_bit(wrapping, n - first))
        == (old self).value(n) + Int(has_bit(bits, n - first))
    }

    @carry(first + masks.first_set_bit(wrapping), 1)
    wrapping = masks.clear_first_set_bit(wrapping)
  }
}

fn ExactCounts.carry(edit self, at: Int, amount: Size) {
  claim @low == old @low
  claim every n in 0..@size() {
    @value(n) == (old self).value(n) + if n == at { 0x1_0000 * amount } else { 0 }
  }

  @high.get_or_insert(at, 0) += amount
  @last_high = max(@last_high, at)
}
