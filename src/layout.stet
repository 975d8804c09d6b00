// The hash that sends each pair without a best seller to one of its shard's buckets.
//
// Most of these pairs are of popular products. So each product has a *row* of buckets, one for each
// of the first few products after the best sellers, as far as the sample says that they're worth
// it. The rows stay in the cache, and no rare pair shares their buckets. The other pairs are
// scattered over the buckets that follow the rows.
import cpu/simd512
import ./baskets { best_seller_count }
import ./catalog { ProductId }
import ./purchases { OwnedPair, Purchases, lanes, row_of, shard_count, shard_of }

// Two of these can be added in a u32.
pub type BucketCount = Int where 2 <= it <= 1 << 31

pub data Row { start: u32, width: u32 }

// One shard's buckets. The last row is empty, and stands for those of all the later products.
pub type Layout { pub readonly rows: List<Row>, pub readonly size: BucketCount }
  where rows.size >= 1
  // No two rows overlap, and the scattered buckets come after them all.
  claim are_apart(@rows) and @rows[@rows.size - 1].width == 0
  claim @rows[@rows.size - 1].start + 2 <= @size

spec fn are_apart(rows: [Row]) -> Bool {
  every later in 0..rows.size {
    every earlier in 0..later {
      rows[earlier].start + rows[earlier].width <= rows[later].start
    }
  }
}

// Returns each shard's layout. `widths` has the sizes of the rows, for the products after the best
// sellers. They take all the earlier products at first, and once one doesn't, they never widen
// again.
pub fn by_shard(widths: [u32], size: BucketCount) -> List<Layout> {
  require every id in 0..widths.size {
    widths[id] == id or (id > 0 and widths[id] <= widths[id - 1])
  }

  require every id in 1..widths.size { widths[id] < id or widths[id - 1] == id - 1 }

  List.filled_by(shard_count, shard => Layout.new(widths, shard, size))
}

fn Layout.new(widths: [u32], shard: Size, size: BucketCount) -> Layout {
  claim result.size == size

  var rows = List.filled(row_of(best_seller_count), Row { start: 0, width: 0 }), end: u32 = 0
  for id in shard..widths.size by shard_count {
    rows.push(Row { start: end, width: widths[id] })
    end += widths[id]
  }

  if Int(end) + 2 > size { panic("the rows leave some buckets for the other pairs") }
  Layout { rows: rows + [Row { start: end, width: 0 }], size }
}

// Has the same rows, and more scattered buckets.
pub fn Layout.widened(self, size: BucketCount) -> Layout {
  require size >= @size
  claim result.size == size

  Layout { rows: @rows, size }
}

// Returns the most buckets that these rows take in one shard.
pub fn row_buckets(widths: [u32]) -> Size {
  var totals = [0; shard_count]
  for id, width in widths { totals[shard_of(u32(id))] += width }
  totals.max() else 0
}

pub inline fn Layout.row(self, owner: ProductId) -> Row {
  @rows[min(row_of(owner), @rows.size - 1)]
}

pub inline fn Layout.rows_end(self) -> u32 { @rows[@rows.size - 1].start }

// The buckets after the rows. A partner is hashed to a number that `shift` keeps below their size,
// and its owner rotates that.
type Scattered { start: u32, size: u32, shift: Int where 0 <= it < 32 }

inline fn Layout.scattered(self) -> Scattered {
  claim result.start == @rows_end() and result.start + result.size == @size
  claim every hash: u32 { hash >> result.shift < result.size }

  size = u32(@size) - @rows_end()
  Scattered { start: @rows_end(), size, shift: size.leading_zeros() + 1 }
}

inline fn Scattered.rotation(self, owner: ProductId) -> u32 {
  claim result < max(@size, 1)

  hash = ((u64(owner) * u64(owner)) *% 0xd6e8_feb8_6659_fd93) >> 32
  u32((hash * u64(@size)) >> 32)
}

// It's run on a vector of partners at once, some of them just padding, so nothing may overflow.
inline fn bucket_in(row: Row, scattered: Scattered, rotation: u32, partner: ProductId) -> u32 {
  rotated = ((partner *% 0x9e37_79b1) >> scattered.shift) +% rotation
  elsewhere = scattered.start +% min(rotated, rotated -% scattered.size)
  position = partner -% best_seller_count
  if position < row.width { row.start +% position } else { elsewhere }
}

// The bucket that every pass uses for the pair.
pub fn Layout.bucket_of(self, owner: ProductId, partner: ProductId) -> u32 {
  claim never panics
  claim if 0 <= partner - best_seller_count < @row(owner).width {
    result == @row(owner).start + partner - best_seller_count and result < @rows_end()
  } else {
    @rows_end() <= result < @size
  }

  bucket_in(@row(owner), @scattered(), @scattered().rotation(owner), partner)
}

pub spec fn Layout.bucket(self, pair: OwnedPair) -> u32 {
  opaque

  claim result < @size

  @bucket_of(pair.owner, pair.partner)
}

// How many of these pairs are in the bucket.
pub spec fn Layout.load(self, bucket: Int, pairs: [OwnedPair]) -> Int {
  pairs.count(pair => @bucket(pair) == bucket)
}

// The rows' exact counts have no keys, so they'd add up any two of a shard's pairs that shared a
// bucket.
pub proof fn a_pair_in_a_row_has_its_bucket_to_itself(layout: Layout, a: OwnedPair, b: OwnedPair) {
  require shard_of(a.owner) == shard_of(b.owner), a != b
  require layout.bucket(a) < layout.rows_end()
  claim layout.bucket(a) != layout.bucket(b)
}

// A loop over a chunk fetches the counter that it will need this many pairs later.
pub const fetch_ahead = 40

pub const chunk_size = 1024
pub const chunk_room = chunk_size + 64

pub type ChunkSize = Int where 0 <= it < chunk_size + lanes

// Some pairs and their buckets, in flat lists, so that no loop over them depends on a basket's
// size.
pub data PairChunk {
  buckets: [u32; chunk_room] = [0; chunk_room],
  owners: [ProductId; chunk_room] = [0; chunk_room],
  partners: [ProductId; chunk_room] = [0; chunk_room],
  pairs: ProofOnly<List<OwnedPair>> = proof_only([]),
}

pub inline fn PairChunk.pair(self, n: Int) -> OwnedPair {
  OwnedPair { owner: @owners[n], partner: @partners[n] }
}

// How far the chunks have got: past this many purchases, and this many partners of the next.
pub data Progress { purchases: Size = 0, partners: Size = 0 }

pub spec fn Progress.pairs_done(self, purchases: Purchases) -> [OwnedPair] {
  next = purchases.list.get(@purchases) else return purchases.pairs()
  purchases.pairs_before(@purchases) + purchases.first_pairs(next, @partners)
}

// Whether the lists start with the buckets of the chunk's pairs, and perhaps with their products.
pub spec fn PairChunk.has_its_pairs(self, layout: Layout, with_products: Bool) -> Bool {
  @pairs.size <= chunk_room and every n in 0..@pairs.size {
    @buckets[n] == layout.bucket(@pairs[n]) and if with_products { @pair(n) == @pairs[n] }
  }
}

pub proof fn loads_are_listed(chunk: PairChunk, layout: Layout, with_products: Bool) {
  require chunk.has_its_pairs(layout, with_products)
  claim every bucket: u32 {
    chunk.buckets[..chunk.pairs.size].count_of(bucket) == layout.load(bucket, chunk.pairs)
  }
}

pub inline fn Layout.start(self, purchases: Purchases) -> Progress {
  claim result.pairs_done(purchases).size == 0

  for purchase in purchases.list { @rows.prefetch(row_of(purchase.owner)) }
  Progress {}
}

// Fills the chunk with the next pairs of these purchases, and returns how many there are. It has
// only their buckets, unless `with_products`. Both passes get their buckets from here.
pub inline fn Layout.next_chunk(
  self,
  purchases: Purchases,
  edit progress: Progress,
  edit chunk: PairChunk,
  with_products: Bool,
) -> ChunkSize {
  // No pair is skipped or repeated.
  claim progress.pairs_done(purchases) == (old progress).pairs_done(purchases) + chunk.pairs
  claim result == chunk.pairs.size and chunk.has_its_pairs(self, with_products)

  simd512.enable()
  spec earlier = progress.pairs_done(purchases)
  scattered = @scattered()
  var size = 0, number = progress.purchases, done = progress.partners
  chunk.pairs = proof_only([])
  while number < purchases.list.size {
    purchase = purchases.list[number]
    (row, rotation) = (@row(purchase.owner), scattered.rotation(purchase.owner))
    loop {
      invariant size == chunk.pairs.size
        and size < chunk_size
        and chunk.has_its_pairs(self, with_products)
      invariant purchases.pairs_before(number) + purchases.first_pairs(purchase, done)
        == earlier + chunk.pairs

      at = Int(purchase.first_partner) + done
      partners = purchases.partners[at..at + lanes]
      count = Size(min(Int(purchase.partner_count) - done, lanes))
      chunk.put_lanes(size, purchase.owner, partners, (row, scattered, rotation), with_products)

      spec more = partners[..count].map(partner => OwnedPair { owner: purchase.owner, partner })
      prove purchases.first_pairs(purchase, done + count)
        == purchases.first_pairs(purchase, done) + more
      chunk.pairs = proof_only(chunk.pairs + more)
      size += count
      done += count
      prove chunk.has_its_pairs(self, with_products)
      if size >= chunk_size {
        progress = Progress { purchases: number, partners: done }
        return size
      }

      if done == purchase.partner_count { break }
    }

    (number, done) = (number + 1, 0)
  }

  progress = Progress { purchases: number }
  size
}

// Writes a whole vector of pairs, even if the last are just padding.
inline fn PairChunk.put_lanes(
  edit self,
  at: Size,
  owner: ProductId,
  partners: [ProductId],
  hash: (Row, Scattered, u32),
  with_products: Bool,
) {
  require at < chunk_size, partners.size == lanes
  claim @pairs == old @pairs
  claim every n in 0..at {
    @buckets[n] == (old @buckets)[n]
      and @owners[n] == (old @owners)[n]
      and @partners[n] == (old @partners)[n]
  }

  claim every n in at..at + lanes {
    @buckets[n] == bucket_in(hash.0, hash.1, hash.2, partners[n - at])
      and if with_products { @owners[n] == owner and @partners[n] == partners[n - at] }
  }

  for k in 0..lanes {
    @buckets[at + k] = bucket_in(hash.0, hash.1, hash.2, partners[k])
  }

  if with_products {
    for k in 0..lanes { @owners[at + k] = owner }
    for k in 0..lanes { @partners[at + k] = partners[k] }
  }
}
