// The first pass counts the baskets and each product exactly, and the pairs only by their buckets.
import parallel
import ./baskets { Baskets, best_seller_count, times_in_all }
import ./best_seller_pairs
import ./best_sellers { BusyStrips, Strips, strip_bytes }
import ./buckets { BusyBuckets, Counters, Width }
import ./catalog { Catalog, ProductId }
import ./first_shard { Shard }
import ./layout { Layout }
import ./lines { Lines }
import ./purchases { OwnedPair, row_of, shard_count, shard_of }

// A block is as far along as it can get before its new names are in the catalog, and before the
// lines ahead of it have been counted, to number a bad one.
pub type Parsed = ready(Baskets, line_count: Size) | waiting(Lines)

pub fn Parsed.of(take lines: Lines) -> Parsed {
  if lines.is_ready() { :ready(Baskets.of(lines), lines.ends.size) } else { :waiting(lines) }
}

pub type FirstPass {
  min_count: Int,
  pub readonly catalog: Catalog,
  line_count: Size = 0,
  basket_count: Size = 0,
  shards: List<Shard>,
  pub readonly seen: ProofOnly<List<Baskets>> = proof_only([]),
}
  claim @shards.size == shard_count and @basket_count == @seen.sum(block => block.best_sellers.size)
  claim every number, shard in @shards {
    shard.counters.min_count == @min_count and shard.has_counted(@seen, number)
  }

// A frequent product's position among them all, in order of name.
pub type Place = u32

// It comes after every real place.
pub const no_place: Place = 0xffff_ffff

// All that a line of output needs to know about a product, in one place. `count` is how many
// baskets have it, and `standing` is its order by falling count, and then by name.
pub data Product { count: Size, name_start: Size, name_size: u32, standing: u32 = 0 }

// What the later passes need to know. A product that's rarer than the minimum count can't be in a
// frequent pair, so only the frequent products have places.
pub type Survey {
  pub readonly min_count: Int,
  pub readonly basket_count: Size,
  pub readonly catalog: Catalog,
  pub readonly places: List<Place>,  // By id.
  pub readonly frequent: List<ProductId>,  // By place.
  pub readonly products: List<Product>,  // By id.
  pub readonly busy: List<BusyBuckets>,  // By shard.
  pub readonly busy_strips: List<BusyStrips>,  // By shard.
  pub readonly scattered_pairs: Size,  // How many went to the scattered buckets, with repeats.
  last_owners: List<u32>,  // By id: the last product whose row has it, or else itself.
}
  // No two products have the same place.
  claim every id, place in @places {
    place == no_place or (place < @frequent.size and @frequent[place] == id)
  }

pub spec fn Survey.place_of(self, product: ProductId) -> Place {
  @places.get(product) else no_place
}

// Whether the pair's bit is set. The first pass's claims and the later ones' meet here.
pub spec fn Survey.lets_through(self, pair: OwnedPair) -> Bool {
  if pair.partner < best_seller_count {
    @busy_strips.get(shard_of(pair.owner)) is some(busy) and busy.lets_through(pair)
  } else {
    @busy.get(shard_of(pair.owner)) is some(busy) and busy.lets_through(pair)
  }
}

pub spec fn Survey.has_places(self, pair: OwnedPair) -> Bool {
  @place_of(pair.owner) != no_place and @place_of(pair.partner) != no_place
}

// What the counters of a pass with this shape take, together with their bits.
pub spec fn bytes_for(layouts: [Layout], strips: Size, width: Width) -> Int {
  layouts.sum(layout => strips * strip_bytes + buckets.bytes_for(layout.size, width))
}

// The catalog has the products that the layouts were made for.
pub fn FirstPass.new(
  take catalog: Catalog,
  layouts: [Layout],
  strips: Size,
  min_count: Int,
) -> FirstPass {
  require layouts.size == shard_count
  claim result.seen.size == 0
  claim result.shards.sum(shard => shard.strips.peak_bytes() + shard.counters.peak_bytes())
    == bytes_for(layouts, strips, Width.for_count(min_count))

  shards = layouts.map(layout => Shard {
    strips: Strips.new(strips),
    counters: Counters.new(layout, min_count),
    product_counts: List.filled(rows_for(catalog), 0),
  })

  FirstPass { min_count, catalog, shards }
}

// Every best seller has a row, even if there are fewer products than that.
fn rows_for(catalog: Catalog) -> Size {
  max(catalog.size(), best_seller_count).ceil_div(shard_count)
}

// Gives the new names their ids. The blocks have to have been parsed with this pass's catalog.
pub fn FirstPass.baskets_of(edit self, take blocks: List<Parsed>) -> List<Baskets> {
  claim identical(@seen, old @seen) and if succeeds { result.size == old blocks.size }

  // The blocks take turns at this, so the ids don't depend on which thread was first.
  for edit block in blocks {
    if edit block is :waiting(lines) { lines.add_new_products(@line_count, edit @catalog) }
    @line_count += match block {
      :ready(_, line_count) => line_count
      :waiting(lines) => lines.ends.size
    }
  }

  blocks.parallel_each((_, edit block) => {
    if block is :waiting(lines) { block = :ready(Baskets.of(lines), lines.ends.size) }
  })

  var batch = List<Baskets>()
  for block in take blocks {
    :ready(baskets, _) = take block else panic("every block has been made ready")
    batch.push(baskets)
  }

  batch
}

pub fn FirstPass.add(edit self, batch: [Baskets]) {
  claim identical(@seen, old @seen + batch)

  together = best_seller_pairs.count(batch)
  @basket_count += batch.sum(block => block.best_sellers.size)
  @shards.parallel_each((number, edit shard) => {
    shard.add(batch, together, number, rows_for(@catalog), @seen)
  })

  @seen = proof_only(@seen + batch)
}

pub fn FirstPass.finish(take self) -> Survey {
  spec seen = (old self).seen

  // No pair that reaches the minimum count is filtered out.
  claim every pair: OwnedPair {
    if pair.partner < pair.owner and times_in_all(seen, pair) >= result.min_count {
      result.lets_through(pair)
    }
  }

  // The baskets and each product are counted exactly, and just the frequent products have places.
  claim result.basket_count == seen.sum(block => block.best_sellers.size)
    and result.min_count == (old self).min_count
  claim every id: ProductId {
    if id < result.catalog.size() {
      id < result.products.size
        and result.products[id].count == times_in_all(seen, OwnedPair { owner: id, partner: id })
        and (result.place_of(id) != no_place) == (result.products[id].count >= result.min_count)
    }
  }

  ids = List.filled_by(@catalog.size(), id => ProductId(id))
  var products = ids.map(id => Product {
    count: @shards[shard_of(id)].product_counts[row_of(id)],
    name_start: @catalog.name_start(id),
    name_size: u32(@catalog.name(id).size),
  })

  (frequent, places) = place_frequent(products, @catalog, @min_count)
  set_standings(edit products, frequent)
  busy = parallel.map(@shards, shard => shard.counters.busy())
  last_owners = last_owners_in(busy, products.size)
  Survey {
    min_count: @min_count,
    basket_count: @basket_count,
    catalog: take @catalog,
    places,
    frequent,
    products,
    busy,
    busy_strips: parallel.map(@shards, shard => shard.strips.busy(@min_count)),
    scattered_pairs: @shards.sum(shard => shard.counters.scattered_pairs),
    last_owners,
  }
}

pub fn Survey.into_catalog(take self) -> Catalog { take @catalog }

// Returns the frequent products in order of name, and each product's place among them.
fn place_frequent(
  products: [Product],
  catalog: Catalog,
  min_count: Int,
) -> (List<ProductId>, List<Place>) {
  require products.size < no_place
  claim result.1.size == products.size
  claim every id, place in result.1 {
    if products[id].count >= min_count {
      place != no_place and result.0.get(place) == ProductId(id)
    } else {
      place == no_place
    }
  }

  ids = List.filled_by(products.size, id => ProductId(id))
  var frequent = ids.filter(id => products[id].count >= min_count)
  parallel.sort_by(edit frequent, id => catalog.name(id))
  var places = List.filled(products.size, no_place)
  for place, product in frequent {
    invariant every id in 0..places.size {
      if frequent[..place].has(ids[id]) {
        frequent.get(places[id]) == ids[id]
      } else {
        places[id] == no_place
      }
    }

    places[product] = Place(place)
  }

  (frequent, places)
}

fn set_standings(edit products: [Product], frequent: [ProductId]) {
  claim every id, product in products { product.count == (old products)[id].count }

  var by_count = copy frequent
  by_count.sort_by_int(id => -products[id].count)
  for standing, id in by_count { products[id].standing = u32(standing) }
}

fn last_owners_in(busy: [BusyBuckets], product_count: Size) -> List<ProductId> {
  var last_owners = List.filled_by(product_count, id => ProductId(id))
  for owner in 0..last_owners.size {
    width = busy[shard_of(u32(owner))].layout.row(u32(owner)).width
    if width > 0 { last_owners[best_seller_count + width - 1] = u32(owner) }
  }

  for id in reverse best_seller_count + 1..last_owners.size {
    if last_owners[id] > id {
      last_owners[id - 1] = max(last_owners[id - 1], last_owners[id])
    }
  }

  last_owners
}

// The products between this one and the result have it in their rows, and no others do.
pub inline fn Survey.owners_end(self, product: ProductId) -> Int { Int(@last_owners[product]) + 1 }

// Returns how many of the product's pairs have buckets in the rows or the strips, at most.
pub fn Survey.most_outside_tables(self, product: ProductId) -> Int {
  if product < best_seller_count { return @frequent.size }
  best_seller_count
    + Int(@busy[shard_of(product)].layout.row(product).width)
    + Int(@last_owners[product] - product)
}

// Whether some basket has two different products. Each has at least one, and counts it once.
pub fn Survey.has_a_pair(self) -> Bool { @products.sum(product => product.count) > @basket_count }

pub fn Survey.was_bought(self, name: [u8]) -> Bool {
  @catalog.find(name) is some(id) and @products[id].count > 0
}

// Returns how many times the products with these places were bought.
pub fn Survey.purchases_in(self, first: Size, end: Size) -> Size {
  @frequent[first..end].sum(id => @products[id].count)
}

pub fn Survey.summary(self) -> Text {
  baskets_read = @basket_count.with_noun("basket", "baskets")
  products = "{@frequent.size} of {@catalog.size()} products frequent"
  busy_count = @busy.sum(busy => busy.count()) + @busy_strips.sum(busy => busy.count())
  "{baskets_read}, {products}, {busy_count} of {@bucket_count()} buckets busy"
}

pub fn Survey.busy_scattered(self) -> Size { @busy.sum(busy => busy.scattered_count()) }

fn Survey.bucket_count(self) -> Size {
  @busy.sum(busy => Int(busy.layout.size)) + @busy_strips.sum(busy => busy.size())
}

pub fn Survey.bit_bytes(self) -> Size {
  @busy.sum(busy => busy.bytes()) + @busy_strips.sum(busy => busy.bytes())
}
