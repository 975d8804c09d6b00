// What an exact pass has found. Its counts are complete for the pairs of the products whose places
// are in first..end.
import parallel
import ./catalog { ProductId }
import ./first_pass { Survey, no_place }
import ./pair_table { PairCount }
import ./purchases { shard_of }
import ./row_counts { RowCounts }

// Each frequent pair is in one of the `lists`, which come from the tables, or else in the rows of
// its owner's shard. `table_survivors` is how many pairs the tables had.
pub data Counted {
  first: Size,
  end: Size,
  lists: List<List<PairCount>>,
  table_survivors: Size,
  rows: List<RowCounts>,
}

// Visits the product's survivors that aren't in the lists, as the other product and a count.
pub inline fn Counted.each_in_rows(
  self,
  product: ProductId,
  survey: Survey,
  visit: fn(ProductId, Size),
) {
  own = survey.busy[shard_of(product)]
  (start, width) = own.layout.row(product)
  @rows[shard_of(product)].each_in(start, width, own, visit)

  for id in Int(product) + 1..survey.owners_end(product) {
    owner = ProductId(id)
    busy = survey.busy[shard_of(owner)]
    bucket = busy.layout.row(owner).0 + product
    if @rows[shard_of(owner)].get(bucket, busy) is some(count) { visit(owner, count) }
  }
}

pub fn Counted.summary(self, survey: Survey) -> Text {
  in_rows = parallel.filled_by(@end - @first, n => @row_totals(@first + n, survey))
  survivors = @table_survivors + in_rows.sum(totals => totals.0)
  frequent = @lists.sum(list => list.size) + in_rows.sum(totals => totals.1)
  products = if @end - @first == 1 { "product {@end}" } else { "products {@first + 1} to {@end}" }
  "{products}, {frequent} of {survivors} surviving pairs frequent"
}

// Returns how many of the rows' pairs are due with this product, and how many of those are
// frequent.
fn Counted.row_totals(self, place: Size, survey: Survey) -> (Int, Int) {
  var survivors = 0, frequent = 0
  @each_in_rows(survey.frequent[place], survey, (other, count) => {
    if survey.places[other] != no_place and not @first <= survey.places[other] < place {
      survivors += 1
      frequent += Int(count >= survey.min_count)
    }
  })

  (survivors, frequent)
}
