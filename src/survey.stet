// What the first pass found out about the file, which is all that the later passes need to know.
import parallel
import ./baskets { best_seller_count }
import ./best_sellers { BusyStrips }
import ./buckets { BusyBuckets }
import ./catalog { Catalog, ProductId }
import ./product { Place, Product, no_place }
import ./purchases { OwnedPair, shard_of }

// A product that's rarer than the minimum count can't be in a frequent pair, so only the frequent
// products have places.
pub type Survey {
  pub readonly min_count: Int,
  pub readonly basket_count: Size,
  pub readonly catalog: Catalog,
  pub readonly places: List<Place>,  // By id.
  pub readonly frequent: List<ProductId>,  // By place.
  pub readonly products: List<Product>,  // By id.
  pub readonly busy: List<BusyBuckets>,  // By shard.
  pub readonly busy_strips: List<BusyStrips>,  // By shard.
  pub readonly scattered_pairs: Size,  // How many went to the scattered buckets, with repeats.
  last_owners: List<u32>,  // By id: the last product whose row has it, or else itself.
}
  // No two products have the same place.
  claim every id, place in @places {
    place == no_place or (place < @frequent.size and @frequent[place] == id)
  }

pub spec fn Survey.place_of(self, product: ProductId) -> Place {
  @places.get(product) else no_place
}

// Whether the pair's bit is set. The first pass's claims and the later ones' meet here.
pub spec fn Survey.lets_through(self, pair: OwnedPair) -> Bool {
  if pair.partner < best_seller_count {
    @busy_strips.get(shard_of(pair.owner)) is some(busy) and busy.lets_through(pair)
  } else {
    @busy.get(shard_of(pair.owner)) is some(busy) and busy.lets_through(pair)
  }
}

pub spec fn Survey.has_places(self, pair: OwnedPair) -> Bool {
  @place_of(pair.owner) != no_place and @place_of(pair.partner) != no_place
}

// What a survey is made from. Each field becomes the survey's, once the products have standings.
pub data Findings {
  basket_count: Size,
  products: List<Product>,
  busy: List<BusyBuckets>,
  busy_strips: List<BusyStrips>,
  scattered_pairs: Size,
}

pub fn Survey.new(take catalog: Catalog, take findings: Findings, min_count: Int) -> Survey {
  spec counted = (old findings).products

  // Nothing that was found is changed, and just the frequent products have places.
  claim result.min_count == min_count
    and result.basket_count == (old findings).basket_count
    and identical(result.catalog, old catalog)
    and identical(result.busy, (old findings).busy)
    and identical(result.busy_strips, (old findings).busy_strips)
  claim result.products.size == counted.size and every id, product in counted {
    result.products[id].count == product.count
      and (result.places.get(id) is some(place) and place != no_place)
        == (product.count >= min_count)
  }

  var products = take findings.products
  (frequent, places) = place_frequent(products, catalog, min_count)
  set_standings(edit products, frequent)
  last_owners = last_owners_in(findings.busy, products.size)
  Survey {
    min_count,
    basket_count: findings.basket_count,
    catalog,
    places,
    frequent,
    products,
    busy: take findings.busy,
    busy_strips: take findings.busy_strips,
    scattered_pairs: findings.scattered_pairs,
    last_owners,
  }
}

pub fn Survey.into_catalog(take self) -> Catalog { take @catalog }

// Returns the frequent products in order of name, and each product's place among them.
fn place_frequent(
  products: [Product],
  catalog: Catalog,
  min_count: Int,
) -> (List<ProductId>, List<Place>) {
  require products.size < no_place
  claim result.1.size == products.size
  claim every id, place in result.1 {
    if products[id].count >= min_count {
      place != no_place and result.0.get(place) == ProductId(id)
    } else {
      place == no_place
    }
  }

  ids = List.filled_by(products.size, id => ProductId(id))
  var frequent = ids.filter(id => products[id].count >= min_count)
  parallel.sort_by(edit frequent, id => catalog.name(id))
  var places = List.filled(products.size, no_place)
  for place, product in frequent {
    invariant every id in 0..places.size {
      if frequent[..place].has(ids[id]) {
        frequent.get(places[id]) == ids[id]
      } else {
        places[id] == no_place
      }
    }

    places[product] = Place(place)
  }

  (frequent, places)
}

fn set_standings(edit products: [Product], frequent: [ProductId]) {
  claim every id, product in products { product.count == (old products)[id].count }

  var by_count = copy frequent
  by_count.sort_by_int(id => -products[id].count)
  for standing, id in by_count { products[id].standing = u32(standing) }
}

fn last_owners_in(busy: [BusyBuckets], product_count: Size) -> List<ProductId> {
  var last_owners = List.filled_by(product_count, id => ProductId(id))
  for owner in 0..last_owners.size {
    width = busy[shard_of(u32(owner))].layout.row(u32(owner)).width
    if width > 0 { last_owners[best_seller_count + width - 1] = u32(owner) }
  }

  for id in reverse best_seller_count + 1..last_owners.size {
    if last_owners[id] > id {
      last_owners[id - 1] = max(last_owners[id - 1], last_owners[id])
    }
  }

  last_owners
}

// The products between this one and the result have it in their rows, and no others do.
pub inline fn Survey.owners_end(self, product: ProductId) -> Int { Int(@last_owners[product]) + 1 }

// Returns how many of the product's pairs have buckets in the rows or the strips, at most.
pub fn Survey.most_outside_tables(self, product: ProductId) -> Int {
  if product < best_seller_count { return @frequent.size }
  best_seller_count
    + Int(@busy[shard_of(product)].layout.row(product).width)
    + Int(@last_owners[product] - product)
}

// Whether some basket has two different products. Each has at least one, and counts it once.
pub fn Survey.has_a_pair(self) -> Bool { @products.sum(product => product.count) > @basket_count }

pub fn Survey.was_bought(self, name: [u8]) -> Bool {
  @catalog.find(name) is some(id) and @products[id].count > 0
}

// Returns how many times the products with these places were bought.
pub fn Survey.purchases_in(self, first: Size, end: Size) -> Size {
  @frequent[first..end].sum(id => @products[id].count)
}

pub fn Survey.summary(self) -> Text {
  baskets_read = @basket_count.with_noun("basket", "baskets")
  products = "{@frequent.size} of {@catalog.size()} products frequent"
  busy_count = @busy.sum(busy => busy.count()) + @busy_strips.sum(busy => busy.count())
  "{baskets_read}, {products}, {busy_count} of {@bucket_count()} buckets busy"
}

pub fn Survey.busy_scattered(self) -> Size { @busy.sum(busy => busy.scattered_count()) }

fn Survey.bucket_count(self) -> Size {
  @busy.sum(busy => Int(busy.layout.size)) + @busy_strips.sum(busy => busy.size())
}

pub fn Survey.bit_bytes(self) -> Size {
  @busy.sum(busy => busy.bytes()) + @busy_strips.sum(busy => busy.bytes())
}
