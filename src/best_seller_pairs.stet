// Adds up a batch's pairs of two best sellers, so that their counters are updated only once for it.
import parallel
import cpu/simd512
import ./baskets { Baskets, best_seller_count, having_both, times_in_all, times_in_entries }
import ./bits { set_before, set_before_within_word }
import ./bit_square { transpose }
import ./purchases { OwnedPair, shard_count }

// Counts are added this many at a time.
const lanes = 16

const blocks_per_job = 6

// Item [a][b] is how many baskets have both, if b isn't above a. So [a][a] is how many have a.
pub type Together = List<[u32; best_seller_count]>

// How many baskets have the pair, if it's of two best sellers and the shard owns it.
pub spec fn owned(together: Together, shard: Int, owner: Int, partner: Int) -> Int {
  if 0 <= partner < owner < min(best_seller_count, together.size) and owner % shard_count == shard {
    Int(together[owner][partner])
  } else {
    0
  }
}

// For each best seller, a bit for each of 64 baskets, which is set if the basket has it.
type Columns = [u64; best_seller_count]

pub spec fn in_blocks(blocks: [Baskets], a: Int, b: Int) -> Int {
  blocks.sum(block => having_both(block.best_sellers, a, b))
}

pub spec fn is_count_of(together: Together, blocks: [Baskets]) -> Bool {
  together.size == best_seller_count and every a in 0..best_seller_count {
    every b in 0..a + 1 { together[a][b] == in_blocks(blocks, a, b) }
  }
}

// What's left of a pair's count after `together` is in the blocks' entries.
pub proof fn the_entries_have_the_rest(together: Together, blocks: [Baskets], pair: OwnedPair) {
  require is_count_of(together, blocks)
  claim if pair.partner <= pair.owner {
    times_in_all(blocks, pair) == of_pair(together, pair) + times_in_entries(blocks, pair)
  }

  prove times_in_all(blocks, pair)
    == in_blocks(blocks, pair.owner, pair.partner) + times_in_entries(blocks, pair)
}

pub spec fn of_pair(together: Together, pair: OwnedPair) -> Int {
  if pair.partner <= pair.owner < min(best_seller_count, together.size) {
    Int(together[pair.owner][pair.partner])
  } else {
    0
  }
}

pub fn count(blocks: [Baskets]) -> Together {
  claim is_count_of(result, blocks)

  parts = parallel.filled_by(
    blocks.size.ceil_div(blocks_per_job),
    job => count_some(blocks_of(job, blocks)),
  )
  var total: Together = List.filled(best_seller_count, [0; best_seller_count])
  for job, part in parts {
    invariant is_count_of(total, blocks.first_items(job * blocks_per_job))

    add(edit total, part)
  }

  total
}

fn blocks_of(job: Size, blocks: [Baskets]) -> [Baskets] {
  blocks[job * blocks_per_job..].first_items(blocks_per_job)
}

fn add(edit total: Together, part: Together) {
  require total.size == best_seller_count, part.size == best_seller_count
  claim total.size == best_seller_count
  claim every a in 0..best_seller_count {
    every b in 0..best_seller_count { total[a][b] == (old total)[a][b] + part[a][b] }
  }

  for a, edit row in total {
    for b in 0..best_seller_count { row[b] += part[a][b] }
  }
}

simd fn count_some(blocks: [Baskets]) -> Together {
  claim is_count_of(result, blocks)

  simd512.enable()
  all_columns = columns_in(blocks)
  var together: Together = List.filled(best_seller_count, [0; best_seller_count])
  for a in 0..best_seller_count { count_row(all_columns, a, edit together[a]) }

  together
}

spec fn in_columns(all_columns: [Columns], a: Int, b: Int) -> Int {
  all_columns.sum(columns => in_both(columns, a, b))
}

spec fn in_both(columns: Columns, a: Int, b: Int) -> Int {
  if 0 <= a < 64 and 0 <= b < 64 { (columns[a] & columns[b]).count_ones() } else { 0 }
}

inline fn count_row(all_columns: [Columns], a: Int, edit row: [u32; best_seller_count]) {
  require 0 <= a < best_seller_count
  claim every b in 0..a + 1 { row[b] == in_columns(all_columns, a, b) }

  for step in 0..a / lanes + 1 {
    var sums = [u64(0); lanes]
    for n, columns in all_columns {
      invariant every k in 0..lanes { sums[k] == in_columns(all_columns[..n], a, step * lanes + k) }

      for k in 0..lanes {
        sums[k] += u64((columns[a] & columns[step * lanes + k]).count_ones())
      }
    }

    for k in 0..lanes { row[step * lanes + k] = u32(sums[k]) }
  }
}

inline fn columns_in(blocks: [Baskets]) -> List<Columns> {
  claim every a in 0..64 {
    every b in 0..64 { in_columns(result, a, b) == in_blocks(blocks, a, b) }
  }

  var all_columns = List<Columns>()
  for n, block in blocks {
    invariant every a in 0..64 {
      every b in 0..64 {
        in_columns(all_columns, a, b) == in_blocks(blocks[..n], a, b)
      }
    }

    var at = 0
    while at < block.best_sellers.size {
      invariant every a in 0..64 {
        every b in 0..64 {
          in_columns(all_columns, a, b)
            == in_blocks(blocks[..n], a, b) + having_both(block.best_sellers[..at], a, b)
        }
      }

      end = min(at + 64, block.best_sellers.size)
      all_columns.push(columns_of(block.best_sellers[at..end]))
      at = end
    }
  }

  all_columns
}

inline fn columns_of(baskets: [u64]) -> Columns {
  claim every a in 0..64 {
    every b in 0..64 { in_both(result, a, b) == having_both(baskets, a, b) }
  }

  var bits = [u64(0); 64]
  bits[..baskets.size].copy_from(baskets)
  transpose(edit bits)
  prove every a in 0..64 {
    every b in 0..64 { in_both(bits, a, b) == having_both(baskets, a, b) }
  } by {
    bits_count_baskets(bits[a] & bits[b], baskets, a, b)
  }

  bits
}

proof fn bits_count_baskets(bits: u64, baskets: [u64], a: Int, b: Int) {
  require baskets.size <= 64
  require every k in 0..64 {
    has_bit(bits, k) == (k < baskets.size and has_bit(baskets[k], a) and has_bit(baskets[k], b))
  }

  claim bits.count_ones() == having_both(baskets, a, b)

  set_before_within_word([bits], 0, 64)
  prove every n in 0..65 {
    set_before([bits], n) == having_both(baskets[..min(n, baskets.size)], a, b)
  }
}
