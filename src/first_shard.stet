// One shard's share of the first pass.
import ./baskets { Baskets, best_seller_count, times_in_all, times_in_entries }
import ./best_seller_pairs { Together, is_count_of, of_pair, the_entries_have_the_rest }
import ./best_sellers { Strips }
import ./buckets { Counters }
import ./layout { PairChunk }
import ./purchases { OwnedPair, Purchases, of_product, product_in, row_of, shard_count, shard_of }

// The product counts are by row.
pub data Shard { strips: Strips, counters: Counters, product_counts: List<Size> }

// What the shard has counted for one of its pairs, or for a product that's paired with itself.
spec fn Shard.count_of(self, pair: OwnedPair) -> Int {
  claim result >= 0

  if pair.partner == pair.owner {
    @product_counts.get(row_of(pair.owner)) else 0
  } else if pair.partner < best_seller_count {
    @strips.counter(pair)
  } else {
    @counters.added.count_of(pair)
  }
}

// A strip's counter may be shared or full.
spec fn Shard.has(self, pair: OwnedPair, count: Int) -> Bool {
  if pair.partner < min(pair.owner, best_seller_count) {
    @count_of(pair) >= min(count, 0xff)
  } else {
    @count_of(pair) == count
  }
}

spec fn owns(shard: Int, pair: OwnedPair) -> Bool {
  pair.partner <= pair.owner and shard_of(pair.owner) == shard
}

pub spec fn Shard.has_counted(self, blocks: [Baskets], shard: Int) -> Bool {
  every pair: OwnedPair {
    if owns(shard, pair) { @has(pair, times_in_all(blocks, pair)) }
  }
}

// `rows` is how many products the shard has by now.
pub fn Shard.add(
  edit self,
  blocks: [Baskets],
  together: Together,
  shard: Int,
  rows: Size,
  earlier: ProofOnly<List<Baskets>>,
) {
  proved require is_count_of(together, blocks) and @has_counted(earlier, shard)
  claim @has_counted(earlier + blocks, shard) and @counters.min_count == old @counters.min_count

  @product_counts.grow_to(rows, 0)
  @add_together(together, shard)
  var purchases = Purchases.new(), chunk = PairChunk {}
  for number in 0..blocks.size {
    invariant every pair: OwnedPair {
      if owns(shard, pair) {
        @has(
          pair,
          (old self).count_of(pair)
            + of_pair(together, pair)
            + times_in_entries(blocks[..number], pair),
        )
      }
    }

    purchases.pick(blocks, number, shard)
    @add_purchases(purchases, edit chunk)
  }

  prove every pair: OwnedPair {
    if owns(shard, pair) {
      @has(pair, (old self).count_of(pair) + times_in_all(blocks, pair))
    }
  } by {
    the_entries_have_the_rest(together, blocks, pair)
  }
}

fn Shard.add_together(edit self, together: Together, shard: Int) {
  require 0 <= shard < shard_count
  claim @counters.min_count == old @counters.min_count
  claim every pair: OwnedPair {
    if owns(shard, pair) {
      @has(pair, (old self).count_of(pair) + of_pair(together, pair))
    }
  }

  for row in 0..row_of(best_seller_count) {
    id = product_in(shard, row)
    @product_counts[row] += together[id][id]
  }

  @strips.add_together(together, shard)
}

inline fn Shard.add_purchases(edit self, purchases: Purchases, edit chunk: PairChunk) {
  claim @counters.min_count == old @counters.min_count
  claim every pair: OwnedPair {
    if pair.partner <= pair.owner and purchases.are_tidy_in(shard_of(pair.owner)) {
      @has(pair, (old self).count_of(pair) + purchases.times(pair))
    }
  }

  count_products(edit @product_counts, purchases)
  @strips.add(purchases)
  @counters.add_pairs(purchases, edit chunk)
}

inline fn count_products(edit counts: [Size], purchases: Purchases) {
  claim every id: u32 {
    if purchases.are_in(shard_of(id)) {
      (counts.get(row_of(id)) else 0)
        == ((old counts).get(row_of(id)) else 0) + of_product(purchases.list, id)
    }
  }

  for purchase in purchases.list { counts[row_of(purchase.owner)] += 1 }
}
