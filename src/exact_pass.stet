// A pass that counts the surviving pairs exactly.
//
// It sets out to count every pair of the products in first..end. Whenever a table fills up, it
// gives up on the last of those products, and leaves them for another pass. So it ends with all the
// pairs of a range of products, which can be printed and forgotten.
import parallel
import ./baskets { Baskets, are_sound }
import ./best_seller_pairs { Together, is_count_of }
import ./budget { Plan }
import ./counted { Counted, ShardCounts }
import ./exact_shard { count_shard, is_exact, other_shards_stay_exact }
import ./first_pass { Survey, no_place }
import ./narrowing { Interest, is_of_interest, narrowed }
import ./pair_table { PairCounts }
import ./purchases { shard_count }
import ./range_table { RangeTable }

// The counts of some consecutive shards.
type Tally { shards: List<ShardCounts>, table: RangeTable }

// Tally number n has the nth run of shards.
spec fn Tally.is_exact(self, number: Int, blocks: [Baskets], survey: Survey) -> Bool {
  every n, counts in @shards {
    is_exact(counts, @table, blocks, number * @shards.size + n, survey)
  }
}

pub type ExactPass {
  interests: List<Interest>?,
  tallies: List<Tally>,
  first: Size,
  end: Size,
  seen: ProofOnly<List<Baskets>> = proof_only([]),
}

// Whether each survivor that's due in the range has its exact count, over the blocks so far.
pub spec fn ExactPass.is_exact(self, survey: Survey) -> Bool {
  @tallies.size > 0 and every number, tally in @tallies {
    @tallies.size * tally.shards.size == shard_count
      and tally.table.first == @first
      and tally.table.end == @end
      and tally.is_exact(number, @seen, survey)
  }
}

pub fn ExactPass.new(
  survey: Survey,
  take shards: List<ShardCounts>,
  plan: Plan,
  first: Size,
  end: Size,
) -> ExactPass {
  require shards.size == shard_count

  // Each shard's counts are in just one tally, and at the position that `count` works out.
  claim every number, tally in result.tallies {
    result.tallies.size * tally.shards.size == shard_count
      and identical(tally.shards, (old shards)[number * tally.shards.size..][..tally.shards.size])
  }

  claim if every shard, counts in old shards {
    counts.is_for(shard, survey) and counts.is_blank()
  } {
    result.is_exact(survey)
  }

  place_bits = max(survey.frequent.size.bit_width(), 1)
  var tallies = List<Tally>()
  per_table = shard_count / plan.table_count
  for number in reverse 0..plan.table_count {
    invariant tallies.size == plan.table_count - number
    invariant identical(shards, (old shards)[..number * per_table])
    invariant every n, tally in tallies {
      identical(tally.shards, (old shards)[(number + n) * per_table..][..per_table])
    }

    invariant every tally in tallies {
      tally.table.first == first and tally.table.end == end and tally.table.is_blank()
    }

    own = shards.split_off(number * per_table)
    table = RangeTable.new(plan.slots_per_table, place_bits, first, end)
    tallies.insert(0, Tally { shards: own, table })
  }

  interests = interests_in(survey, first, end)
  ExactPass { interests, tallies, first, end }
}

// Returns where to end the range that comes after first..end. It has a few times as many purchases,
// since a pass wastes its work on any products that it has to give up on.
pub fn next_end(survey: Survey, first: Size, end: Size) -> Size {
  var left = 3 * survey.purchases_in(first, end), next = end
  while next < survey.frequent.size and left > 0 {
    left -= survey.purchases_in(next, next + 1)
    next += 1
  }

  next
}

// Returns none if nearly every purchase is wanted, when leaving out the rest would cost more than
// it saves.
fn interests_in(survey: Survey, first: Size, end: Size) -> List<Interest>? {
  all = survey.products.sum(product => product.count)
  if survey.purchases_in(first, end) >= all - all / 16 { return none }

  survey.places.map(place => {
    if place == no_place {
      Interest.ignored
    } else if first <= place < end {
      :wanted
    } else {
      :partner
    }
  })
}

pub fn ExactPass.add(edit self, batch: [Baskets], survey: Survey) {
  proved require @is_exact(survey)
  claim @is_exact(survey)
  claim if old @interests is none { identical(@seen, old @seen + batch) }

  if @interests is none { return @count(batch, survey) }

  // Narrowed blocks are larger, so there are fewer at a time.
  for blocks in batch.chunks(32) {
    invariant @is_exact(survey)

    interests = @interests else panic("a range that has shrunk is still narrow")
    @count(parallel.map(blocks, block => narrowed(block, interests)), survey)
  }
}

fn ExactPass.count(edit self, batch: [Baskets], survey: Survey) {
  proved require @is_exact(survey)
  claim @is_exact(survey) and identical(@seen, old @seen + batch)

  together = best_seller_pairs.count(batch)
  @tallies.parallel_each((number, edit tally) => {
    invariant every n, each in @tallies {
      @tallies.size * each.shards.size == shard_count
        and each.table.first == @first
        and each.table.end <= @end
        and each.is_exact(n, if n < number { @seen + batch } else { @seen }, survey)
    }

    tally.count(number, batch, together, survey, @seen)
  })

  @seen = proof_only(@seen + batch)
  @settle_end(survey)
}

// The range is only complete as far as every table has kept up.
fn ExactPass.settle_end(edit self, survey: Survey) {
  proved require @tallies.size > 0 and every n, tally in @tallies {
    @tallies.size * tally.shards.size == shard_count
      and tally.table.first == @first
      and tally.table.end <= @end
      and tally.is_exact(n, @seen, survey)
  }

  claim @is_exact(survey) and identical(@seen, old @seen)

  end = @tallies.map(tally => tally.table.end).min() else @end
  if end < @end {
    @end = end
    @tallies.parallel_each((number, edit tally) => {
      invariant every n, each in @tallies {
        @tallies.size * each.shards.size == shard_count
          and each.table.first == @first
          and (n >= number or each.table.end == end)
          and each.is_exact(n, @seen, survey)
      }

      spec before = tally.table
      if tally.table.end > end { tally.table.shrink_range(end) }
      prove every n, counts in tally.shards {
        is_exact(counts, tally.table, @seen, number * tally.shards.size + n, survey)
      } by {
        other_shards_stay_exact(
          counts,
          before,
          tally.table,
          @seen,
          number * tally.shards.size + n,
          -1,
          survey,
        )
      }
    })

    @interests = interests_in(survey, @first, @end)
  }
}

fn Tally.count(
  edit self,
  number: Int,
  batch: [Baskets],
  together: Together,
  survey: Survey,
  seen: ProofOnly<List<Baskets>>,
) {
  proved require is_count_of(together, batch) and @is_exact(number, seen, survey)
  claim @is_exact(number, seen + batch, survey)
  claim @shards.size == old @shards.size and @table.is_within(old @table)

  first = number * @shards.size
  for n in 0..@shards.size {
    invariant @shards.size == old @shards.size and @table.is_within(old @table)
    invariant every k, counts in @shards { counts.is_for(first + k, survey) }
    invariant every k, counts in @shards {
      if are_sound(batch) {
        is_exact(counts, @table, if k < n { seen + batch } else { seen }, first + k, survey)
      }
    }

    spec before = @table
    count_shard(edit @shards[n], edit @table, batch, together, first + n, survey, seen)
    prove every k, counts in @shards {
      if are_sound(batch) {
        is_exact(counts, @table, if k <= n { seen + batch } else { seen }, first + k, survey)
      }
    } by {
      other_shards_stay_exact(
        counts,
        before,
        @table,
        if k <= n { seen + batch } else { seen },
        first + k,
        first + n,
        survey,
      )
    }
  }
}

pub fn ExactPass.finish(take self, min_count: Int) -> Counted {
  table_survivors = @tallies.sum(tally => tally.table.size())
  var lists = List<PairCounts>(), shards = List<ShardCounts>()
  for tally in take @tallies {
    lists.push((take tally.table).into_counts(min_count))
    shards.append(take tally.shards)
  }

  Counted { first: @first, end: @end, lists, table_survivors, shards }
}
