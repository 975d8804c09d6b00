// A pass that counts the surviving pairs exactly.
//
// It sets out to count every pair of the products in first..end. Whenever a table fills up, it
// gives up on the last of those products, and leaves them for another pass. So it ends with all the
// pairs of a range of products, which can be printed and forgotten.
import parallel
import ./baskets { Baskets, Interest }
import ./best_seller_pairs { Together }
import ./bits { each_bit, low_bits }
import ./buckets { BusyBuckets }
import ./budget { Plan }
import ./counted { Counted, ShardCounts }
import ./first_pass { Survey, no_place }
import ./layout { Batch, BatchSize, batch_room }
import ./packing { Pair }
import ./pair_table { PairCounts }
import ./purchases { OwnedPair, Purchases, shard_count }
import ./range_table { RangeTable, key_of }
import ./survivors { Survivors, count_together, count_with_best_sellers, count_with_partners }

// The counts of some consecutive shards.
type Tally { shards: List<ShardCounts>, table: RangeTable }

pub type ExactPass { interests: List<Interest>?, tallies: List<Tally>, first: Size, end: Size }

pub fn ExactPass.new(
  survey: Survey,
  take shards: List<ShardCounts>,
  plan: Plan,
  first: Size,
  end: Size,
) -> ExactPass {
  require shards.size == shard_count

  // Each shard's counts are in just one tally, and at the position that `count` works out.
  claim every number, tally in result.tallies {
    result.tallies.size * tally.shards.size == shard_count
      and identical(tally.shards, (old shards)[number * tally.shards.size..][..tally.shards.size])
  }

  place_bits = max(survey.frequent.size.bit_width(), 1)
  var tallies = List<Tally>()
  per_table = shard_count / plan.table_count
  for number in reverse 0..plan.table_count {
    invariant tallies.size == plan.table_count - number
    invariant identical(shards, (old shards)[..number * per_table])
    invariant every n, tally in tallies {
      identical(tally.shards, (old shards)[(number + n) * per_table..][..per_table])
    }

    own = shards.split_off(number * per_table)
    table = RangeTable.new(plan.slots_per_table, place_bits, first, end)
    tallies.insert(0, Tally { shards: own, table })
  }

  interests = interests_in(survey, first, end)
  ExactPass { interests, tallies, first, end }
}

// Returns where to end the range that comes after first..end. It has a few times as many purchases,
// since a pass wastes its work on any products that it has to give up on.
pub fn next_end(survey: Survey, first: Size, end: Size) -> Size {
  var left = 3 * survey.purchases_in(first, end), next = end
  while next < survey.frequent.size and left > 0 {
    left -= survey.purchases_in(next, next + 1)
    next += 1
  }

  next
}

// Returns none if nearly every purchase is wanted, when leaving out the rest would cost more than
// it saves.
fn interests_in(survey: Survey, first: Size, end: Size) -> List<Interest>? {
  all = survey.products.sum(product => product.count)
  if survey.purchases_in(first, end) >= all - all / 16 { return none }

  survey.places.map(place => {
    if place == no_place {
      Interest.ignored
    } else if first <= place < end {
      :wanted
    } else {
      :partner
    }
  })
}

pub fn ExactPass.add(edit self, batch: [Baskets], survey: Survey) {
  if @interests is none { return @count(batch, survey) }

  // Narrowed blocks are larger, so there are fewer at a time.
  for blocks in batch.chunks(32) {
    interests = @interests else panic("a range that has shrunk is still narrow")
    @count(parallel.map(blocks, block => block.narrowed(interests)), survey)
  }
}

fn ExactPass.count(edit self, batch: [Baskets], survey: Survey) {
  together = best_seller_pairs.count(batch)
  @tallies.parallel_each((number, edit tally) => {
    first_shard = number * tally.shards.size
    for n, edit counts in tally.shards {
      count_shard(edit counts, edit tally.table, batch, together, first_shard + n, survey)
    }
  })

  // The range is only complete as far as every table has kept up.
  if @tallies.any(tally => tally.table.end < @end) {
    for tally in @tallies { @end = min(@end, tally.table.end) }
    @tallies.parallel_each((_, edit tally) => if tally.table.end > @end {
      tally.table.shrink_range(@end)
    })

    @interests = interests_in(survey, @first, @end)
  }
}

pub fn ExactPass.finish(take self, min_count: Int) -> Counted {
  table_survivors = @tallies.sum(tally => tally.table.size())
  var lists = List<PairCounts>(), shards = List<ShardCounts>()
  for tally in take @tallies {
    lists.push((take tally.table).into_counts(min_count))
    shards.append(take tally.shards)
  }

  Counted { first: @first, end: @end, lists, table_survivors, shards }
}

simd fn count_shard(
  edit counts: ShardCounts,
  edit table: RangeTable,
  blocks: [Baskets],
  together: Together,
  shard: Int,
  survey: Survey,
) {
  (busy, busy_strips) = (survey.busy[shard], survey.busy_strips[shard])
  count_together(edit counts.strips, edit table, together, shard, busy_strips, survey)
  var purchases = Purchases.new(), batch = Batch {}, survivors = Survivors {}
  for number in 0..blocks.size {
    purchases.pick(blocks, number, shard)
    count_with_best_sellers(edit counts.strips, edit table, purchases, busy_strips, survey)
    count_with_partners(
      edit counts.rows,
      edit table,
      purchases,
      edit batch,
      edit survivors,
      busy,
      survey,
    )
  }
}
