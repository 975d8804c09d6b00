// Adds up a batch's pairs of two best sellers, so that their counters are updated only once for it.
import parallel
import cpu/simd512
import ./baskets { Baskets, best_seller_count }
import ./purchases { shard_count }

// Counts are added this many at a time.
const lanes = 16

const blocks_per_job = 6

// Item [a][b] is how many baskets have both, if b isn't above a. So [a][a] is how many have a.
pub type Together = List<[u32; best_seller_count]>

// How many baskets have the pair, if it's of two best sellers and the shard owns it.
pub spec fn owned(together: Together, shard: Int, owner: Int, partner: Int) -> Int {
  if 0 <= partner < owner < min(best_seller_count, together.size) and owner % shard_count == shard {
    Int(together[owner][partner])
  } else {
    0
  }
}

// For each best seller, a bit for each of 64 baskets, which is set if the basket has it.
type Columns = [u64; best_seller_count]

pub fn count(blocks: [Baskets]) -> Together {
  var total: Together = List.filled(best_seller_count, [0; best_seller_count])
  for part in parallel.map(blocks.chunks(blocks_per_job).list(), count_some) {
    for a in 0..best_seller_count {
      for b in 0..best_seller_count { total[a][b] += part[a][b] }
    }
  }

  total
}

simd fn count_some(blocks: [Baskets]) -> Together {
  simd512.enable()
  var all_columns = List<Columns>()
  for block in blocks {
    for baskets in block.best_sellers.chunks(64) { all_columns.push(columns_of(baskets)) }
  }

  var together: Together = List.filled(best_seller_count, [0; best_seller_count])
  for a in 0..best_seller_count {
    for step in 0..=a / lanes {
      var sums = [u64(0); lanes]
      for columns in all_columns {
        for k in 0..lanes {
          sums[k] += u64((columns[a] & columns[step * lanes + k]).count_ones())
        }
      }

      for k in 0..lanes { together[a][step * lanes + k] = u32(sums[k]) }
    }
  }

  together
}

// Transposes the square of bits, by swapping ever smaller blocks across its diagonal.
inline fn columns_of(baskets: [u64]) -> Columns {
  var bits = [u64(0); 64]
  bits[..baskets.size].copy_from(baskets)
  swap_blocks(edit bits, 32, 0x0000_0000_ffff_ffff)
  swap_blocks(edit bits, 16, 0x0000_ffff_0000_ffff)
  swap_blocks(edit bits, 8, 0x00ff_00ff_00ff_00ff)
  swap_blocks(edit bits, 4, 0x0f0f_0f0f_0f0f_0f0f)
  swap_blocks(edit bits, 2, 0x3333_3333_3333_3333)
  swap_blocks(edit bits, 1, 0x5555_5555_5555_5555)
  bits
}

inline fn swap_blocks(edit bits: [u64; 64], side: Int, low_blocks: u64) {
  for first in 0..64 by 2 * side {
    for k in first..first + side {
      differing = ((bits[k] >> side) ^ bits[k + side]) & low_blocks
      bits[k] ^= differing <<% side
      bits[k + side] ^= differing
    }
  }
}
