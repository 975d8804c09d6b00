// The first pass counts the baskets and each product exactly, and the pairs only by their buckets.
import ./baskets { Reader, max_shards }
import ./buckets { BucketsPerShard, BusyBuckets, Counters }
import ./catalog { Catalog, ProductId }
import ./lines { Lines }

pub type FirstPass {
  reader: Reader,
  pub readonly catalog: Catalog,
  line_count: Size = 0,
  basket_count: Size = 0,
  product_counts: List<List<Size>>,  // A list for each shard, indexed by id / max_shards.
  counters: Counters,
}

// What the later passes need to know. A product that's rarer than the minimum count can't be in a
// frequent pair, so only the frequent products are kept. They get new ids, in order of name.
pub type Survey {
  pub readonly min_count: Int,
  pub readonly basket_count: Size,
  pub readonly product_count: Size,
  pub readonly frequent: Catalog,
  pub readonly counts: List<Size>,          // How many baskets have each frequent product.
  pub readonly first_ids: List<ProductId>,  // The id that the buckets know each one by.
  pub readonly busy: BusyBuckets,
}

pub fn FirstPass.new(buckets_per_shard: BucketsPerShard) -> FirstPass {
  FirstPass {
    reader: Reader.new(max_shards),
    catalog: Catalog.new(),
    product_counts: List.filled(max_shards, List<Size>()),
    counters: Counters.new(buckets_per_shard),
  }
}

// The blocks have to have been parsed with this pass's catalog.
pub fn FirstPass.add(edit self, take blocks: List<Lines>) {
  // The blocks take turns at this, so the ids don't depend on which thread was first.
  for edit block in blocks {
    block.add_new_products(@line_count, edit @catalog)
    @line_count += block.ends.size
  }

  @reader.read(blocks)
  @basket_count += @reader.basket_count()
  @counters.add_pairs(@reader)
  @product_counts.parallel_each((shard, edit counts) => {
    counts.grow_to(@catalog.size().ceil_div(max_shards), 0)
    @reader.each_purchase(shard, (basket, at) => { counts[basket[at] / max_shards] += 1 })
  })
}

pub fn FirstPass.finish(take self, min_count: Int) -> Survey {
  first_ids = List
    .filled_by(@catalog.size(), id => ProductId(id))
    .filter(id => @count_of(id) >= min_count)
    .sorted_by(id => @catalog.name(id))
  Survey {
    min_count,
    basket_count: @basket_count,
    product_count: @catalog.size(),
    frequent: @catalog.subset(first_ids),
    counts: first_ids.map(id => @count_of(id)),
    first_ids,
    busy: (take @counters).into_busy(min_count),
  }
}

fn FirstPass.count_of(self, id: ProductId) -> Size {
  @product_counts[baskets.shard_of(id, max_shards)][id / max_shards]
}

pub fn Survey.summary(self) -> Text {
  baskets_read = @basket_count.with_noun("basket", "baskets")
  products = "{@frequent.size()} of {@product_count} products frequent"
  "{baskets_read}, {products}, {@busy.busy_count()} of {@busy.size()} buckets busy"
}
