// A pass that counts the surviving pairs exactly.
//
// It sets out to count every pair of the products in first..end. Whenever a table fills up, it
// gives up on the last of those products, and leaves them for another pass. So it ends with all the
// pairs of a range of products, which can be printed and forgotten.
import ./baskets { Baskets, times_in_all }
import ./best_seller_pairs { Together, is_count_of }
import ./budget { Plan }
import ./counted { Counted, ShardCounts }
import ./exact_shard { count_shard, is_exact, other_shards_stay_exact }
import ./narrowing { Interest, is_of_interest, narrow_all }
import ./pair_table { PairCounts }
import ./product { no_place }
import ./purchases { OwnedPair, shard_count, shard_of }
import ./range_table { RangeTable }
import ./survey { Survey }

// The counts of some consecutive shards.
type Tally { shards: List<ShardCounts>, table: RangeTable }

// Tally number n has the nth run of shards.
spec fn Tally.is_exact(self, number: Int, blocks: [Baskets], survey: Survey) -> Bool {
  @has_only_its_own(number, survey) and every n, counts in @shards {
    is_exact(counts, @table, blocks, number * @shards.size + n, survey)
  }
}

spec fn Tally.has_only_its_own(self, number: Int, survey: Survey) -> Bool {
  every pair: OwnedPair {
    if @table.is_counting(pair, survey)
        and not 0 <= shard_of(pair.owner) - number * @shards.size < @shards.size {
      @table.count_for(pair, survey) == 0
    }
  }
}

// All that it has for the pair: in its table, and in a strip or a row if it has the owner's shard.
spec fn Tally.count_of(self, number: Int, pair: OwnedPair, survey: Survey) -> Int {
  in_table = @table.count_for(pair, survey)
  counts = @shards.get(shard_of(pair.owner) - number * @shards.size) else return in_table
  in_table + (counts.count_of(pair, survey) else 0)
}

pub type ExactPass {
  interests: List<Interest>?,
  tallies: List<Tally>,
  first: Size,
  end: Size,
  pub readonly given: ProofOnly<List<Baskets>> = proof_only([]),
  seen: ProofOnly<List<Baskets>> = proof_only([]),  // The same blocks, after any narrowing.
}

// What holds from `new` on. The lemma below says what that comes to.
pub spec fn ExactPass.is_exact(self, survey: Survey) -> Bool {
  @has_counted(survey) and have_the_same_pairs(@seen, @given, @first, @end, survey)
}

// A survivor with a product in the range is counted once for each basket that has it, in its
// owner's tally and no other.
pub proof fn every_survivor_has_its_exact_count(pass: ExactPass, pair: OwnedPair, survey: Survey) {
  require pass.is_exact(survey),
    survey.lets_through(pair),
    is_in_range(pair, pass.first, pass.end, survey)
  claim every number, tally in pass.tallies {
    tally.count_of(number, pair, survey)
      == if 0 <= shard_of(pair.owner) - number * tally.shards.size < tally.shards.size {
        times_in_all(pass.given, pair)
      } else {
        0
      }
  }

  range_table.a_product_in_the_range_has_all_its_pairs_due(pair, pass.first, pass.end, survey)
}

// Whether both products are frequent, and at least one has its place in first..end.
spec fn is_in_range(pair: OwnedPair, first: Size, end: Size, survey: Survey) -> Bool {
  pair.partner < pair.owner
    and survey.has_places(pair)
    and (first <= survey.place_of(pair.owner) < end or first <= survey.place_of(pair.partner) < end)
}

spec fn have_the_same_pairs(
  a: [Baskets],
  b: [Baskets],
  first: Size,
  end: Size,
  survey: Survey,
) -> Bool {
  every pair: OwnedPair {
    if is_in_range(pair, first, end, survey) { times_in_all(a, pair) == times_in_all(b, pair) }
  }
}

spec fn cover_range(interests: [Interest], first: Size, end: Size, survey: Survey) -> Bool {
  every pair: OwnedPair {
    if is_in_range(pair, first, end, survey) { is_of_interest(pair, interests) }
  }
}

spec fn ExactPass.has_interests(self, survey: Survey) -> Bool {
  if @interests is some(interests) { cover_range(interests, @first, @end, survey) }
}

spec fn ExactPass.follows(self, earlier: ExactPass) -> Bool {
  @first == earlier.first and @end <= earlier.end and identical(@given, earlier.given)
}

spec fn ExactPass.has_counted(self, survey: Survey) -> Bool {
  @has_interests(survey) and @tallies.size > 0 and every number, tally in @tallies {
    @tallies.size * tally.shards.size == shard_count
      and tally.table.first == @first
      and tally.table.end == @end
      and tally.is_exact(number, @seen, survey)
  }
}

pub fn ExactPass.new(
  survey: Survey,
  take shards: List<ShardCounts>,
  plan: Plan,
  first: Size,
  end: Size,
) -> ExactPass {
  require shards.size == shard_count

  // Each shard's counts are in just one tally, and at the position that `count` works out.
  claim every number, tally in result.tallies {
    result.tallies.size * tally.shards.size == shard_count
      and identical(tally.shards, (old shards)[number * tally.shards.size..][..tally.shards.size])
  }

  claim if every shard, counts in old shards {
    counts.is_for(shard, survey) and counts.is_blank()
  } {
    result.is_exact(survey) and result.given.size == 0
  }

  // The tables are as many and as large as the budget planned.
  claim result.tallies.size == plan.table_count
  claim every tally in result.tallies { tally.table.max_slots() == plan.slots_per_table }

  place_bits = max(survey.frequent.size.bit_width(), 1)
  var tallies = List<Tally>()
  per_table = shard_count / plan.table_count
  for number in reverse 0..plan.table_count {
    // The tallies are made from the last to the first.
    invariant tallies.size == plan.table_count - number
    invariant identical(shards, (old shards)[..number * per_table])
    invariant every n, tally in tallies {
      identical(tally.shards, (old shards)[(number + n) * per_table..][..per_table])
    }

    invariant every tally in tallies {
      tally.table.first == first and tally.table.end == end and tally.table.is_blank()
    }

    own = shards.split_off(number * per_table)
    table = RangeTable.new(plan.slots_per_table, place_bits, first, end)
    tallies.insert(0, Tally { shards: own, table })
  }

  interests = interests_in(survey, first, end)
  ExactPass { interests, tallies, first, end }
}

// Returns where to end the range that comes after first..end. It has a few times as many purchases,
// since a pass wastes its work on any products that it has to give up on.
pub fn next_end(survey: Survey, first: Size, end: Size) -> Size {
  var left = 3 * survey.purchases_in(first, end), next = end
  while next < survey.frequent.size and left > 0 {
    left -= survey.purchases_in(next, next + 1)
    next += 1
  }

  next
}

// Returns none if nearly every purchase is wanted, when leaving out the rest would cost more than
// it saves.
fn interests_in(survey: Survey, first: Size, end: Size) -> List<Interest>? {
  claim if result is some(interests) { cover_range(interests, first, end, survey) }

  all = survey.products.sum(product => product.count)
  if survey.purchases_in(first, end) >= all - all / 16 { return none }

  survey.places.map(place => {
    if place == no_place {
      Interest.ignored
    } else if first <= place < end {
      :wanted
    } else {
      :partner
    }
  })
}

pub fn ExactPass.add(edit self, batch: [Baskets], survey: Survey) {
  proved require @is_exact(survey)
  claim @is_exact(survey) and identical(@given, old @given + batch)

  if @interests is none { @count(batch, survey) } else { @count_narrowed(batch, survey) }
  @given = proof_only(@given + batch)
}

// Narrowed blocks are larger, so there are fewer at a time.
fn ExactPass.count_narrowed(edit self, batch: [Baskets], survey: Survey) {
  proved require @is_exact(survey)
  claim @has_counted(survey) and @follows(old self)
  claim have_the_same_pairs(@seen, @given + batch, @first, @end, survey)

  var done = 0
  while done < batch.size {
    invariant have_the_same_pairs(@seen, @given + batch[..done], @first, @end, survey)

    blocks = batch[done..min(done + 32, batch.size)]
    interests = @interests else panic("a range that has shrunk is still narrow")
    @count(narrow_all(blocks, interests), survey)
    done += blocks.size
  }
}

fn ExactPass.count(edit self, batch: [Baskets], survey: Survey) {
  proved require @has_counted(survey)
  claim @has_counted(survey) and @follows(old self) and identical(@seen, old @seen + batch)

  together = best_seller_pairs.count(batch)
  @tallies.parallel_each((number, edit tally) => {
    invariant every n, each in @tallies {
      @tallies.size * each.shards.size == shard_count
        and each.table.first == @first
        and each.table.end <= @end
        and each.is_exact(n, if n < number { @seen + batch } else { @seen }, survey)
    }

    tally.count(number, batch, together, survey, @seen)
  })

  @seen = proof_only(@seen + batch)
  @settle_end(survey)
}

// The range is only complete as far as every table has kept up.
fn ExactPass.settle_end(edit self, survey: Survey) {
  proved require @tallies.size > 0 and every n, tally in @tallies {
    @tallies.size * tally.shards.size == shard_count
      and tally.table.first == @first
      and tally.table.end <= @end
      and tally.is_exact(n, @seen, survey)
  }

  proved require @has_interests(survey)
  claim @has_counted(survey) and @follows(old self) and identical(@seen, old @seen)

  end = @tallies.map(tally => tally.table.end).min() else @end
  if end < @end {
    @end = end
    @tallies.parallel_each((number, edit tally) => {
      invariant every n, each in @tallies {
        @tallies.size * each.shards.size == shard_count
          and each.table.first == @first
          and (n >= number or each.table.end == end)
          and each.is_exact(n, @seen, survey)
      }

      if tally.table.end > end { tally.table.shrink_range(end) }
      prove every n, counts in tally.shards {
        is_exact(counts, tally.table, @seen, number * tally.shards.size + n, survey)
      }
    })

    @interests = interests_in(survey, @first, @end)
  }
}

fn Tally.count(
  edit self,
  number: Int,
  batch: [Baskets],
  together: Together,
  survey: Survey,
  seen: ProofOnly<List<Baskets>>,
) {
  proved require is_count_of(together, batch) and @is_exact(number, seen, survey)
  claim @is_exact(number, seen + batch, survey)
  claim @shards.size == old @shards.size and @table.is_within(old @table)

  first = number * @shards.size
  for n in 0..@shards.size {
    spec before = @table
    count_shard(edit @shards[n], edit @table, batch, together, first + n, survey, seen)
    prove every k, counts in @shards {
      is_exact(counts, @table, if k <= n { seen + batch } else { seen }, first + k, survey)
    } by {
      other_shards_stay_exact(
        counts,
        before,
        @table,
        if k <= n { seen + batch } else { seen },
        first + k,
        first + n,
        survey,
      )
    }
  }
}

pub fn ExactPass.finish(take self, min_count: Int) -> Counted {
  table_survivors = @tallies.sum(tally => tally.table.size())
  var lists = List<PairCounts>(), shards = List<ShardCounts>()
  for tally in take @tallies {
    lists.push((take tally.table).into_counts(min_count))
    shards.append(take tally.shards)
  }

  Counted { first: @first, end: @end, lists, table_survivors, shards }
}
