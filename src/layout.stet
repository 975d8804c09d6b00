// The hash that sends each pair without a best seller to one of its shard's buckets.
//
// Most of these pairs are of popular products. So each product has a *row* of buckets, one
// for each of the first few after the best sellers, as far as the sample says that they're worth
// it. The rows stay in the cache, and no rare pair shares their buckets. The other pairs are
// scattered over the buckets that follow the rows.
import cpu/simd512
import ./baskets { best_seller_count }
import ./catalog { ProductId }
import ./purchases { Purchases, lanes, row_of, shard_count, shard_of }

// Two of these can be added in a u32.
pub type BucketCount = Int where 2 <= it <= 1 << 31

// One shard's buckets. Its nth product after the best sellers has row_starts[n]..row_starts[n + 1].
pub type Layout { row_starts: List<u32>, pub readonly size: BucketCount }

// Returns each shard's layout. `widths` has the sizes of the rows, for the products after the best
// sellers. They take all the earlier products at first, and once one doesn't, they never widen
// again.
pub fn by_shard(widths: [u32], size: BucketCount) -> List<Layout> {
  require row_buckets(widths) + 2 <= size
  require every id in 0..widths.size {
    widths[id] == id or (id > 0 and widths[id] <= widths[id - 1])
  }

  require every id in 1..widths.size { widths[id] < id or widths[id - 1] == id - 1 }

  var layouts = List.filled(shard_count, Layout { row_starts: [0], size })
  for id, width in widths {
    edit starts = layouts[shard_of(u32(id))].row_starts
    starts.push(starts[starts.size - 1] + width)
  }

  layouts
}

// Returns the most buckets that these rows take in one shard.
pub fn row_buckets(widths: [u32]) -> Size {
  var totals = [0; shard_count]
  for id, width in widths { totals[shard_of(u32(id))] += width }
  totals.max() else 0
}

// Returns the first bucket of the product's row, and the row's width.
pub inline fn Layout.row(self, owner: ProductId) -> (u32, u32) {
  last = @row_starts.size - 1
  number = row_of(owner) - row_of(best_seller_count)
  start = @row_starts[number.clamp(0, last)]
  (start, @row_starts[(number + 1).clamp(0, last)] - start)
}

pub inline fn Layout.rows_end(self) -> Int { @row_starts[@row_starts.size - 1] }

// All that the hash of a pair needs to know about its owner.
type Hasher {
  row_start: u32,
  row_width: u32,
  scattered_start: u32,
  scattered_size: u32,
  rotation: u32,
  shift: Int where 0 <= it < 32,
}

inline fn Layout.hasher(self, owner: ProductId) -> Hasher {
  (row_start, row_width) = @row(owner)
  scattered_size = u32(@size - @rows_end())
  mixed = u64(owner) *% 0x9e37_79b9_7f4a_7c15
  Hasher {
    row_start,
    row_width,
    scattered_start: u32(@rows_end()),
    scattered_size,
    rotation: u32(((mixed ^ (mixed >> 32)) *% 0xd6e8_feb8_6659_fd93).mul_high(scattered_size)),
    shift: scattered_size.leading_zeros() + 1,
  }
}

// It's run on a vector of partners at once, some of them just padding, so nothing may overflow.
inline fn Hasher.bucket(self, partner: ProductId) -> u32 {
  rotated = ((partner *% 0x9e37_79b1) >> @shift) +% @rotation
  scattered = @scattered_start +% min(rotated, rotated -% @scattered_size)
  position = partner -% best_seller_count
  if position < @row_width { @row_start +% position } else { scattered }
}

pub fn Layout.bucket_of(self, owner: ProductId, partner: ProductId) -> u32 {
  @hasher(owner).bucket(partner)
}

// A loop over a batch fetches the counter that it will need this many pairs later.
pub const fetch_ahead = 40

pub const batch_size = 1024
pub const batch_room = batch_size + lanes + fetch_ahead

pub type BatchSize = Int where 0 <= it < batch_size + lanes

// Some pairs and their buckets, in flat lists, so that no loop over them depends on a basket's
// size.
pub data Batch {
  buckets: [u32; batch_room] = [0; batch_room],
  owners: [ProductId; batch_room] = [0; batch_room],
  partners: [ProductId; batch_room] = [0; batch_room],
}

// Visits all of the shard's pairs. The batches have only their buckets, unless `with_products`.
pub inline fn Layout.each_batch(
  self,
  purchases: Purchases,
  shard: Int,
  with_products: Bool,
  visit: fn(Batch, BatchSize),
) {
  simd512.enable()
  var batch = Batch {}, size = 0
  purchases.each_with_partners(shard, (owner, partners, count) => {
    hasher = @hasher(owner)
    var done = 0
    loop {
      step = partners[done..done + lanes]
      for k in 0..lanes { batch.buckets[size + k] = hasher.bucket(step[k]) }
      if with_products {
        for k in 0..lanes { batch.owners[size + k] = owner }
        for k in 0..lanes { batch.partners[size + k] = step[k] }
      }

      size += min(count - done, lanes)
      if size >= batch_size {
        visit(batch, size)
        size = 0
      }

      done += lanes
      if done >= count { break }
    }
  })

  visit(batch, size)
}
