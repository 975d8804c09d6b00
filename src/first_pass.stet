// The first pass counts the baskets and each product exactly, and the pairs only by their buckets.
import ./buckets { BucketsPerShard, BusyBuckets, Counters }
import ./catalog { Catalog, ProductId }
import ./lines { Lines }
import ./purchases { Purchases, row_of, shard_count, shard_of }
import ./sample { Sample }

pub type FirstPass {
  purchases: Purchases = Purchases.new(),
  pub readonly catalog: Catalog,
  line_count: Size = 0,
  basket_count: Size = 0,
  product_counts: List<List<Size>>,  // By shard, and then by row.
  counters: Counters,
}

// A frequent product's position among them all, in order of name.
pub type Place = u32

// It comes after every real place.
pub const no_place: Place = 0xffff_ffff

// What the later passes need to know. A product that's rarer than the minimum count can't be in a
// frequent pair, so only the frequent products have places.
pub type Survey {
  pub readonly min_count: Int,
  pub readonly basket_count: Size,
  pub readonly purchase_count: Size,
  pub readonly catalog: Catalog,
  pub readonly places: List<Place>,        // By id.
  pub readonly frequent: List<ProductId>,  // By place.
  pub readonly counts: List<Size>,         // By place: how many baskets have the product.
  pub readonly busy: BusyBuckets,
}

pub fn FirstPass.new(take sample: Sample, buckets_per_shard: BucketsPerShard) -> FirstPass {
  FirstPass {
    catalog: sample.catalog,
    product_counts: List.filled(shard_count, List<Size>()),
    counters: Counters.new(buckets_per_shard),
  }
}

// The blocks have to have been parsed with this pass's catalog.
pub fn FirstPass.add(edit self, take blocks: List<Lines>) {
  // The blocks take turns at this, so the ids don't depend on which thread was first.
  for edit block in blocks {
    block.add_new_products(@line_count, edit @catalog)
    @line_count += block.ends.size
  }

  @purchases.read(blocks, none)
  @basket_count += @purchases.basket_count()
  @counters.add_pairs(@purchases)
  @product_counts.parallel_each((shard, edit counts) => {
    counts.grow_to(@catalog.size().ceil_div(shard_count), 0)
    @purchases.each(shard, (owner, _) => { counts[row_of(owner)] += 1 })
  })
}

pub fn FirstPass.finish(take self, min_count: Int) -> Survey {
  frequent = List
    .filled_by(@catalog.size(), id => ProductId(id))
    .filter(id => @count_of(id) >= min_count)
    .sorted_by(id => @catalog.name(id))
  var places = List.filled(@catalog.size(), no_place)
  for place, id in frequent { places[id] = Place(place) }
  counts = frequent.map(id => @count_of(id))
  Survey {
    min_count,
    basket_count: @basket_count,
    purchase_count: @product_counts.sum(of_shard => of_shard.sum()),
    catalog: take @catalog,
    places,
    frequent,
    counts,
    busy: (take @counters).into_busy(min_count),
  }
}

fn FirstPass.count_of(self, id: ProductId) -> Size { @product_counts[shard_of(id)][row_of(id)] }

pub inline fn Survey.name(self, place: Place) -> Str { @catalog.name(@frequent[place]) }

pub fn Survey.summary(self) -> Text {
  baskets_read = @basket_count.with_noun("basket", "baskets")
  products = "{@frequent.size} of {@catalog.size()} products frequent"
  "{baskets_read}, {products}, {@busy.busy_count()} of {@busy.size()} buckets busy"
}
