// A pass that counts the surviving pairs exactly.
//
// It sets out to count every pair of the products from `first` on. Whenever a table fills up, it
// gives up on the last of those products, and leaves them for another pass. So it ends with all the
// pairs of a range of products, which can be printed and forgotten.
//
// Products are given by their places here. A pair is *due* with its lower product, unless that one
// was dealt with in an earlier pass. So if a product is in the range, all its pairs are due in it,
// however much the range shrinks.
import ./baskets { Packed }
import ./buckets { BusyBuckets }
import ./budget { Plan }
import ./catalog { ProductId }
import ./counted { Counted, ShardCounts }
import ./first_pass { Survey, no_place }
import ./layout { Batch, BatchSize, batch_room, fetch_ahead }
import ./lines { Lines }
import ./pair_table { Pair, PairCount, PairTable }
import ./purchases { Interest, Purchases, shard_count }

// It has every survivor so far that's due in first..end, of those that its shards leave to it.
type RangeTable { pairs: PairTable, first: Size, end: Size }

// The counts of some consecutive shards.
type Tally { shards: List<ShardCounts>, table: RangeTable }

pub type ExactPass {
  purchases: Purchases,
  interests: List<Interest>?,
  tallies: List<Tally>,
  first: Size,
  end: Size,
}

pub fn ExactPass.new(
  survey: Survey,
  take shards: List<ShardCounts>,
  plan: Plan,
  first: Size,
) -> ExactPass {
  end = survey.frequent.size
  var tallies = List<Tally>()
  for number in reverse 0..plan.table_count {
    own = shards.split_off(number * shard_count / plan.table_count)
    table = RangeTable { pairs: PairTable.new(plan.slots_per_table), first, end }
    tallies.insert(0, Tally { shards: own, table })
  }

  interests = interests_in(survey, first, end)
  ExactPass { purchases: Purchases.new(), interests, tallies, first, end }
}

// Returns none if nearly every purchase is wanted, when leaving out the rest would cost more than
// it saves.
fn interests_in(survey: Survey, first: Size, end: Size) -> List<Interest>? {
  all = survey.counts.sum()
  if survey.frequent[first..end].sum(id => survey.counts[id]) >= all - all / 16 { return none }

  survey.places.map(place => {
    if place == no_place {
      Interest.ignored
    } else if first <= place < end {
      :wanted
    } else {
      :partner
    }
  })
}

// The blocks have to have been parsed with the survey's catalog.
pub fn ExactPass.add(edit self, blocks: [Lines], survey: Survey) {
  @purchases.read(blocks, @interests)
  @count_batch(survey)
}

pub fn ExactPass.add_packed(edit self, blocks: [Packed], survey: Survey) {
  @purchases.unpack(blocks, @interests)
  @count_batch(survey)
}

fn ExactPass.count_batch(edit self, survey: Survey) {
  @tallies.parallel_each((number, edit tally) => {
    first_shard = number * tally.shards.size
    for n, edit counts in tally.shards {
      add_with_best_sellers(edit counts, edit tally.table, @purchases, first_shard + n, survey)
      add_others(edit counts, edit tally.table, @purchases, first_shard + n, survey)
    }
  })

  // The range is only complete as far as every table has kept up.
  if @tallies.any(tally => tally.table.end < @end) {
    for tally in @tallies { @end = min(@end, tally.table.end) }
    @tallies.parallel_each((_, edit tally) => if tally.table.end > @end {
      tally.table.shrink_range(@end)
    })

    @interests = interests_in(survey, @first, @end)
  }
}

pub fn ExactPass.finish(take self, min_count: Int) -> Counted {
  table_survivors = @tallies.sum(tally => Int(tally.table.pairs.size))
  var lists = List<List<PairCount>>(), shards = List<ShardCounts>()
  for tally in take @tallies {
    lists.push((take tally.table.pairs).into_counts(entry => entry.count >= min_count))
    shards.append(take tally.shards)
  }

  Counted { first: @first, end: @end, lists, table_survivors, shards }
}

simd fn add_with_best_sellers(
  edit counts: ShardCounts,
  edit table: RangeTable,
  purchases: Purchases,
  shard: Int,
  survey: Survey,
) {
  counts.strips.add(purchases, shard, survey.busy_strips[shard], (owner, partner, amount) => {
    table.add(table.pair_of(owner, partner, survey), amount)
  })
}

// Each loop fetches what the next one reads.
simd fn add_others(
  edit counts: ShardCounts,
  edit table: RangeTable,
  purchases: Purchases,
  shard: Int,
  survey: Survey,
) {
  busy = survey.busy[shard]
  rows_end = counts.rows.end
  var survivors = [u16(0); batch_room], for_table = [u16(0); batch_room]
  var for_rows = [u32(0); batch_room], pairs = [Pair { due: 0, other: 0 }; batch_room]
  busy.layout.each_batch(purchases, shard, true, (batch, size) => {
    // Where a pair goes is too hard to predict for a branch.
    var row_count = 0, table_count = 0
    survivor_count = list_survivors(batch, size, busy, edit survivors)
    for at in survivors[..survivor_count] {
      for_rows[row_count] = batch.buckets[at]
      for_table[table_count] = at
      is_in_rows = batch.buckets[at] < rows_end
      row_count += Int(is_in_rows)
      table_count += Int(not is_in_rows)
    }

    for n, at in for_table[..table_count] {
      pairs[n] = table.pair_of(batch.owners[at], batch.partners[at], survey)
      table.pairs.prefetch(pairs[n])
    }

    counts.rows.add(edit for_rows[..row_count], busy)
    for pair in pairs[..table_count] { table.add(pair, 1) }
  })
}

// Lists the positions of the pairs whose buckets were busy, and returns how many there are.
inline fn list_survivors(
  batch: Batch,
  size: BatchSize,
  busy: BusyBuckets,
  edit survivors: [u16; batch_room],
) -> Size {
  var count = 0
  for at in 0..size {
    busy.prefetch(batch.buckets[at + fetch_ahead])
    survivors[count] = u16(at)
    count += Int(busy.has(batch.buckets[at]))
  }

  count
}

inline fn RangeTable.pair_of(self, one: ProductId, other: ProductId, survey: Survey) -> Pair {
  (a, b) = (survey.places[one], survey.places[other])
  (low, high) = (min(a, b), max(a, b))
  if low >= @first { Pair { due: low, other: high } } else { Pair { due: high, other: low } }
}

inline fn RangeTable.add(edit self, pair: Pair, amount: u32) {
  if not @first <= pair.due < @end or pair.other == no_place { return }
  @pairs.add(pair, amount)
  while @pairs.is_full() { @shrink_range(shorter_end(@first, @end)) }
}

fn RangeTable.shrink_range(edit self, end: Size) {
  @end = end
  @pairs.keep_due_below(end)
}

// Gives up a quarter of the range. The plan has room for one product's pairs, so a table that's
// full has those of at least two.
fn shorter_end(first: Size, end: Size) -> Size {
  require end - first >= 2
  claim first < result < end

  first + (end - first) * 3 / 4
}
