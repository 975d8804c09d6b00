// The first pass counts the baskets and each product exactly, and the pairs only by their buckets.
import parallel
import ./baskets { Baskets, best_seller_count, times_in_all }
import ./best_seller_pairs
import ./best_sellers { Strips, strip_bytes }
import ./buckets { Counters, Width }
import ./catalog { Catalog, ProductId }
import ./first_shard { Shard }
import ./layout { Layout }
import ./lines { Lines }
import ./product { Product, no_place }
import ./purchases { OwnedPair, row_of, shard_count, shard_of }
import ./survey { Findings, Survey }

// A block is as far along as it can get before its new names are in the catalog, and before the
// lines ahead of it have been counted, to number a bad one.
pub type Parsed = ready(Baskets, line_count: Size) | waiting(Lines)

pub fn Parsed.of(take lines: Lines) -> Parsed {
  if lines.is_ready() { :ready(Baskets.of(lines), lines.ends.size) } else { :waiting(lines) }
}

pub type FirstPass {
  min_count: Int,
  pub readonly catalog: Catalog,
  line_count: Size = 0,
  basket_count: Size = 0,
  shards: List<Shard>,
  pub readonly seen: ProofOnly<List<Baskets>> = proof_only([]),
}
  claim @shards.size == shard_count and @basket_count == @seen.sum(block => block.best_sellers.size)
  claim every number, shard in @shards {
    shard.counters.min_count == @min_count and shard.has_counted(@seen, number)
  }

// What the counters of a pass with this shape take, together with their bits.
pub spec fn bytes_for(layouts: [Layout], strips: Size, width: Width) -> Int {
  layouts.sum(layout => strips * strip_bytes + buckets.bytes_for(layout.size, width))
}

// The catalog has the products that the layouts were made for.
pub fn FirstPass.new(
  take catalog: Catalog,
  layouts: [Layout],
  strips: Size,
  min_count: Int,
) -> FirstPass {
  require layouts.size == shard_count
  claim result.seen.size == 0
  claim result.shards.sum(shard => shard.strips.peak_bytes() + shard.counters.peak_bytes())
    == bytes_for(layouts, strips, Width.for_count(min_count))

  shards = layouts.map(layout => Shard {
    strips: Strips.new(strips),
    counters: Counters.new(layout, min_count),
    product_counts: List.filled(rows_for(catalog), 0),
  })

  FirstPass { min_count, catalog, shards }
}

// Every best seller has a row, even if there are fewer products than that.
fn rows_for(catalog: Catalog) -> Size {
  max(catalog.size(), best_seller_count).ceil_div(shard_count)
}

// Gives the new names their ids. The blocks have to have been parsed with this pass's catalog.
pub fn FirstPass.baskets_of(edit self, take blocks: List<Parsed>) -> List<Baskets> {
  claim identical(@seen, old @seen) and if succeeds { result.size == old blocks.size }

  // The blocks take turns at this, so the ids don't depend on which thread was first.
  for edit block in blocks {
    if edit block is :waiting(lines) { lines.add_new_products(@line_count, edit @catalog) }
    @line_count += match block {
      :ready(_, line_count) => line_count
      :waiting(lines) => lines.ends.size
    }
  }

  blocks.parallel_each((_, edit block) => {
    if block is :waiting(lines) { block = :ready(Baskets.of(lines), lines.ends.size) }
  })

  var batch = List<Baskets>()
  for block in take blocks {
    :ready(baskets, _) = take block else panic("every block has been made ready")
    batch.push(baskets)
  }

  batch
}

pub fn FirstPass.add(edit self, batch: [Baskets]) {
  claim identical(@seen, old @seen + batch)

  together = best_seller_pairs.count(batch)
  @basket_count += batch.sum(block => block.best_sellers.size)
  @shards.parallel_each((number, edit shard) => {
    shard.add(batch, together, number, rows_for(@catalog), @seen)
  })

  @seen = proof_only(@seen + batch)
}

pub fn FirstPass.finish(take self) -> Survey {
  spec seen = (old self).seen

  // No pair that reaches the minimum count is filtered out.
  claim every pair: OwnedPair {
    if pair.partner < pair.owner and times_in_all(seen, pair) >= result.min_count {
      result.lets_through(pair)
    }
  }

  // The baskets and each product are counted exactly, and just the frequent products have places.
  claim result.basket_count == seen.sum(block => block.best_sellers.size)
    and result.min_count == (old self).min_count
  claim every id: ProductId {
    if id < result.catalog.size() {
      id < result.products.size
        and result.products[id].count == times_in_all(seen, OwnedPair { owner: id, partner: id })
        and (result.place_of(id) != no_place) == (result.products[id].count >= result.min_count)
    }
  }

  ids = List.filled_by(@catalog.size(), id => ProductId(id))
  products = ids.map(id => Product {
    count: @shards[shard_of(id)].product_counts[row_of(id)],
    name_start: @catalog.name_start(id),
    name_size: u32(@catalog.name(id).size),
  })

  findings = Findings {
    basket_count: @basket_count,
    products,
    busy: parallel.map(@shards, shard => shard.counters.busy()),
    busy_strips: parallel.map(@shards, shard => shard.strips.busy(@min_count)),
    scattered_pairs: @shards.sum(shard => shard.counters.scattered_pairs),
  }

  Survey.new(take @catalog, findings, @min_count)
}
