// What an exact pass has found. Its counts are complete for the pairs of the products whose places
// are in first..end.
import parallel
import ./baskets { best_seller_count }
import ./best_sellers { StripCounts }
import ./catalog { ProductId }
import ./pair_table { PairCounts }
import ./product { no_place }
import ./purchases { OwnedPair, product_in, row_of, rows_before, shard_count, shard_of }
import ./row_counts { RowCounts }
import ./survey { Survey }

// One shard's exact counts, apart from those in a table.
pub data ShardCounts { rows: RowCounts, strips: StripCounts }

// Returns each shard's counters for a pass.
pub fn new_counts(survey: Survey, room: Size) -> List<ShardCounts> {
  claim result.size == shard_count and every counts in result { counts.bytes() <= room }
  claim every shard, counts in result { counts.is_for(shard, survey) and counts.is_blank() }

  strip_count = row_of(survey.frequent.max() else 0) + 1
  parallel.filled_by(shard_count, shard => {
    rows = RowCounts.new(survey.busy[shard], room)
    strips = StripCounts.new(survey.busy_strips[shard], shard, strip_count, room - rows.bytes())
    ShardCounts { rows, strips }
  })
}

pub spec fn ShardCounts.is_for(self, shard: Int, survey: Survey) -> Bool {
  0 <= shard < survey.busy.size and @rows.is_for(survey.busy[shard])
}

pub spec fn ShardCounts.is_blank(self) -> Bool {
  (every counter: Int { @rows.value(counter) == 0 })
    and every pair: OwnedPair { @strips.count_of(pair) == 0 }
}

// The count of one of the shard's survivors, or none if it's left to the table.
pub spec fn ShardCounts.count_of(self, pair: OwnedPair, survey: Survey) -> Int? {
  if pair.partner < best_seller_count {
    return if @strips.covers(pair.owner) { @strips.count_of(pair) } else { none }
  }

  busy = survey.busy.get(shard_of(pair.owner)) else return none
  bucket = busy.layout.bucket(pair)
  if bucket < @rows.end { @rows.count_of(bucket, busy) } else { none }
}

pub fn ShardCounts.bytes(self) -> Size { @rows.bytes() + @strips.bytes() }

// Each frequent pair is in one of the `lists`, which come from the tables, or else in the counts of
// its owner's shard. `table_survivors` is how many pairs the tables had.
pub data Counted {
  first: Size,
  end: Size,
  lists: List<PairCounts>,
  table_survivors: Size,
  shards: List<ShardCounts>,
}

// Visits the product's survivors that aren't in the lists, as the other product and a count.
pub inline fn Counted.each_outside_tables(
  self,
  product: ProductId,
  survey: Survey,
  visit: fn(ProductId, Size),
) {
  (own, busy) = (@shards[shard_of(product)], survey.busy[shard_of(product)])
  own.strips.each_of(product, visit)
  row = busy.layout.row(product)
  own.rows.each_in(
    row.start,
    row.width,
    busy,
    (position, count) => visit(best_seller_count + position, count),
  )

  // Its other pairs are owned by later products, which are in every shard.
  if product >= best_seller_count and survey.owners_end(product) == Int(product) + 1 { return }
  for shard, counts in @shards {
    if product < best_seller_count {
      counts.strips.each_with(product, shard, survey.busy_strips[shard], visit)
      continue
    }

    (first, end) =
      (rows_before(Int(product) + 1, shard), rows_before(survey.owners_end(product), shard))
    if first == end { continue }
    owners = survey.busy[shard].layout.rows[first..end]
    counts.rows.each_in_column(
      owners,
      product - best_seller_count,
      survey.busy[shard],
      (n, count) => { visit(product_in(shard, first + n), count) },
    )
  }
}

pub fn Counted.summary(self, survey: Survey) -> Text {
  outside = parallel.filled_by(@end - @first, n => @totals_outside_tables(@first + n, survey))
  survivors = @table_survivors + outside.sum(totals => totals.0)
  frequent = @lists.sum(list => list.size()) + outside.sum(totals => totals.1)
  products = if @end - @first == 1 { "product {@end}" } else { "products {@first + 1} to {@end}" }
  "{products}, {frequent} of {survivors} surviving pairs frequent"
}

// Returns how many survivors outside the tables are due with this product, and how many of those
// are frequent.
fn Counted.totals_outside_tables(self, place: Size, survey: Survey) -> (Int, Int) {
  var survivors = 0, frequent = 0
  @each_outside_tables(survey.frequent[place], survey, (other, count) => {
    if survey.places[other] != no_place and not @first <= survey.places[other] < place {
      survivors += 1
      frequent += Int(count >= survey.min_count)
    }
  })

  (survivors, frequent)
}
