// A pass that counts the surviving pairs exactly.
//
// It sets out to count every pair of the products from `first` on. Whenever a table fills up, it
// gives up on the last of those products, and leaves them for another pass. So it ends with all the
// pairs of a range of products, which can be printed and forgotten.
//
// Products are given by their places here. A pair is *due* with its lower product, unless that one
// was dealt with in an earlier pass. So if a product is in the range, all its pairs are due in it,
// however much the range shrinks.
import parallel
import ./buckets { BusyBuckets }
import ./budget { Plan }
import ./counted { Counted }
import ./first_pass { Place, Survey, no_place }
import ./layout { Batch, BatchSize, batch_room, fetch_ahead }
import ./lines { Lines }
import ./pair_table { Pair, PairCount, PairTable }
import ./purchases { Interest, Purchases, shard_count }
import ./row_counts { RowCounts }

// The counts of some consecutive shards. The table has every survivor so far that's due in
// first..end, unless its shard's rows cover it.
type Tally { rows: List<RowCounts>, table: PairTable, first: Size, end: Size }

pub type ExactPass {
  purchases: Purchases,
  interests: List<Interest>?,
  tallies: List<Tally>,
  first: Size,
  end: Size,
}

// Returns the counters that each shard's rows get in a pass, given `room` bytes each.
pub fn new_rows(survey: Survey, room: Size) -> List<RowCounts> {
  parallel.map(survey.busy, busy => RowCounts.new(busy, room))
}

pub fn ExactPass.new(
  survey: Survey,
  take rows: List<RowCounts>,
  plan: Plan,
  first: Size,
) -> ExactPass {
  end = survey.frequent.size
  var tallies = List<Tally>()
  for number in reverse 0..plan.table_count {
    own = rows.split_off(number * shard_count / plan.table_count)
    tallies.insert(0, Tally { rows: own, table: PairTable.new(plan.slots_per_table), first, end })
  }

  interests = interests_in(survey, first, end)
  ExactPass { purchases: Purchases.new(), interests, tallies, first, end }
}

// Returns none if nearly every purchase is wanted, when leaving out the rest would cost more than
// it saves.
fn interests_in(survey: Survey, first: Size, end: Size) -> List<Interest>? {
  all = survey.counts.sum()
  if survey.frequent[first..end].sum(id => survey.counts[id]) >= all - all / 16 { return none }

  survey.places.map(place => {
    if place == no_place {
      Interest.ignored
    } else if first <= place < end {
      :wanted
    } else {
      :partner
    }
  })
}

// The blocks have to have been parsed with the survey's catalog.
pub fn ExactPass.add(edit self, blocks: [Lines], survey: Survey) {
  @purchases.read(blocks, @interests)
  @tallies.parallel_each((number, edit tally) => {
    for own in 0..tally.rows.size {
      tally.add_survivors(@purchases, number * tally.rows.size + own, own, survey)
    }
  })

  // The range is only complete as far as every tally has kept up.
  if @tallies.any(tally => tally.end < @end) {
    for tally in @tallies { @end = min(@end, tally.end) }
    @tallies.parallel_each((_, edit tally) => if tally.end > @end { tally.shrink_range(@end) })
    @interests = interests_in(survey, @first, @end)
  }
}

pub fn ExactPass.finish(take self, min_count: Int) -> Counted {
  table_survivors = @tallies.sum(tally => Int(tally.table.size))
  var lists = List<List<PairCount>>(), rows = List<RowCounts>()
  for tally in take @tallies {
    lists.push((take tally.table).into_counts(entry => entry.count >= min_count))
    rows.append(take tally.rows)
  }

  Counted { first: @first, end: @end, lists, table_survivors, rows }
}

// The shard has the tally's rows number `own`. Each loop fetches what the next one reads.
simd fn Tally.add_survivors(edit self, purchases: Purchases, shard: Int, own: Int, survey: Survey) {
  busy = survey.busy[shard]
  rows_end = @rows[own].end
  var survivors = [u16(0); batch_room], for_table = [u16(0); batch_room]
  var for_rows = [u32(0); batch_room], pairs = [Pair { due: 0, other: 0 }; batch_room]
  busy.layout.each_batch(purchases, shard, true, (batch, size) => {
    // Where a pair goes is too hard to predict for a branch.
    var row_count = 0, table_count = 0
    survivor_count = list_survivors(batch, size, busy, edit survivors)
    for at in survivors[..survivor_count] {
      for_rows[row_count] = batch.buckets[at]
      for_table[table_count] = at
      is_in_rows = batch.buckets[at] < rows_end
      row_count += Int(is_in_rows)
      table_count += Int(not is_in_rows)
    }

    for n, at in for_table[..table_count] {
      pairs[n] = pair_of(survey.places[batch.owners[at]], survey.places[batch.partners[at]], @first)
      @table.prefetch(pairs[n])
    }

    @rows[own].add(edit for_rows[..row_count], busy)
    for pair in pairs[..table_count] { @count(pair) }
  })
}

// Lists the positions of the pairs whose buckets were busy, and returns how many there are.
inline fn list_survivors(
  batch: Batch,
  size: BatchSize,
  busy: BusyBuckets,
  edit survivors: [u16; batch_room],
) -> Size {
  var count = 0
  for at in 0..size {
    busy.prefetch(batch.buckets[at + fetch_ahead])
    survivors[count] = u16(at)
    count += Int(busy.has(batch.buckets[at]))
  }

  count
}

inline fn pair_of(a: Place, b: Place, first: Size) -> Pair {
  (low, high) = (min(a, b), max(a, b))
  if low >= first { Pair { due: low, other: high } } else { Pair { due: high, other: low } }
}

inline fn Tally.count(edit self, pair: Pair) {
  if not @first <= pair.due < @end or pair.other == no_place { return }
  @table.increment(pair)
  while @table.is_full() { @shrink_range(shorter_end(@first, @end)) }
}

fn Tally.shrink_range(edit self, end: Size) {
  @end = end
  @table.keep_due_below(end)
}

// Gives up a quarter of the range. The plan has room for one product's pairs, so a table that's
// full has those of at least two.
fn shorter_end(first: Size, end: Size) -> Size {
  require end - first >= 2
  claim first < result < end

  first + (end - first) * 3 / 4
}
