// One shard's share of an exact pass.
import ./baskets { Baskets, times_in_all, times_in_entries }
import ./best_seller_pairs { Together, is_count_of, of_pair, the_entries_have_the_rest }
import ./counted { ShardCounts }
import ./layout { PairChunk }
import ./purchases { OwnedPair, Purchases, each_pair_is_of_one_kind, shard_of }
import ./range_table { RangeTable }
import ./survey { Survey }
import ./survivors {
  Survivors, a_counter_counts_one_pair, a_key_counts_one_pair, count_together,
  count_with_best_sellers, count_with_partners, leaves_other_shards,
}

spec fn is_survivor(pair: OwnedPair, shard: Int, survey: Survey) -> Bool {
  pair.partner < pair.owner and shard_of(pair.owner) == shard and survey.lets_through(pair)
}

// The whole count is in just one place: a strip or a row, or else the table, if it's due there.
spec fn is_counted(
  pair: OwnedPair,
  count: Int,
  counts: ShardCounts,
  table: RangeTable,
  survey: Survey,
) -> Bool {
  if counts.count_of(pair, survey) is some(own) {
    own == count and if table.is_counting(pair, survey) { table.count_for(pair, survey) == 0 }
  } else {
    if table.is_counting(pair, survey) { table.count_for(pair, survey) == count }
  }
}

// Whether the count of each of the shard's survivors is the number of these baskets that have it.
pub spec fn is_exact(
  counts: ShardCounts,
  table: RangeTable,
  blocks: [Baskets],
  shard: Int,
  survey: Survey,
) -> Bool {
  opaque

  counts.is_for(shard, survey) and every pair: OwnedPair {
    if is_survivor(pair, shard, survey) {
      is_counted(pair, times_in_all(blocks, pair), counts, table, survey)
    }
  }
}

pub proof fn other_shards_stay_exact(
  counts: ShardCounts,
  before: RangeTable,
  after: RangeTable,
  blocks: [Baskets],
  shard: Int,
  changed: Int,
  survey: Survey,
) {
  require leaves_other_shards(before, after, changed, survey)
  claim if shard != changed and is_exact(counts, before, blocks, shard, survey) {
    is_exact(counts, after, blocks, shard, survey)
  }
}

pub simd fn count_shard(
  edit counts: ShardCounts,
  edit table: RangeTable,
  blocks: [Baskets],
  together: Together,
  shard: Int,
  survey: Survey,
  earlier: ProofOnly<List<Baskets>>,
) {
  proved require is_count_of(together, blocks) and is_exact(counts, table, earlier, shard, survey)
  claim is_exact(counts, table, earlier + blocks, shard, survey)
  claim leaves_other_shards(old table, table, shard, survey)

  count_together(edit counts.strips, edit table, together, shard, survey.busy_strips[shard], survey)
  var purchases = Purchases.new(), scratch = Scratch {}
  for number in 0..blocks.size {
    invariant every pair: OwnedPair {
      if is_survivor(pair, shard, survey) {
        is_counted(
          pair,
          times_in_all(earlier, pair)
            + of_pair(together, pair)
            + times_in_entries(blocks[..number], pair),
          counts,
          table,
          survey,
        )
      }
    }

    purchases.pick(blocks, number, shard)
    count_purchases(edit counts, edit table, purchases, edit scratch, shard, survey)
  }

  prove every pair: OwnedPair {
    if is_survivor(pair, shard, survey) {
      is_counted(pair, times_in_all(earlier + blocks, pair), counts, table, survey)
    }
  } by {
    the_entries_have_the_rest(together, blocks, pair)
  }
}

type Scratch { chunk: PairChunk = PairChunk {}, survivors: Survivors = Survivors {} }

spec fn has_gained(
  pair: OwnedPair,
  amount: Int,
  before: (ShardCounts, RangeTable),
  after: (ShardCounts, RangeTable),
  survey: Survey,
) -> Bool {
  in_table = after.1.count_for(pair, survey) - before.1.count_for(pair, survey)
  if before.0.count_of(pair, survey) is some(own) {
    after.0.count_of(pair, survey) is some(now)
      and now == own + amount
      and if after.1.is_counting(pair, survey) { in_table == 0 }
  } else {
    after.0.count_of(pair, survey) is none
      and if after.1.is_counting(pair, survey) { in_table == amount }
  }
}

inline fn count_purchases(
  edit counts: ShardCounts,
  edit table: RangeTable,
  purchases: Purchases,
  edit scratch: Scratch,
  shard: Int,
  survey: Survey,
) {
  proved require counts.is_for(shard, survey)
  claim counts.is_for(shard, survey) and table.is_within(old table)
  claim if purchases.are_tidy_in(shard) { leaves_other_shards(old table, table, shard, survey) }
  claim every pair: OwnedPair {
    if purchases.are_tidy_in(shard) and is_survivor(pair, shard, survey) {
      has_gained(pair, purchases.times(pair), (old counts, old table), (counts, table), survey)
    }
  }

  (busy, busy_strips) = (survey.busy[shard], survey.busy_strips[shard])
  count_with_best_sellers(edit counts.strips, edit table, purchases, busy_strips, survey)
  spec halfway = table
  count_with_partners(
    edit counts.rows,
    edit table,
    purchases,
    edit scratch.chunk,
    edit scratch.survivors,
    busy,
    survey,
  )

  spec pairs = purchases.pairs()
  prove every pair: OwnedPair {
    if purchases.are_tidy_in(shard) and table.is_counting(pair, survey) {
      table.count_for(pair, survey)
        == halfway.count_for(pair, survey)
          + if survivors.goes_to_table(pair, counts.rows.end, busy) {
            pairs.count_of(pair)
          } else {
            0
          }
    }
  } by {
    a_key_counts_one_pair(pairs, pair, counts.rows.end, busy, table.first, survey)
  }

  prove every pair: OwnedPair {
    if purchases.are_tidy_in(shard) and shard_of(pair.owner) != shard {
      pairs.count_of(pair) == 0 and busy_strips.surviving(purchases.list, pair) == 0
    }
  }

  prove every pair: OwnedPair {
    if purchases.are_tidy_in(shard) and is_survivor(pair, shard, survey) {
      has_gained(pair, purchases.times(pair), (old counts, old table), (counts, table), survey)
    }
  } by {
    each_pair_is_of_one_kind(purchases, pair)

    a_counter_counts_one_pair(pairs, pair, counts.rows.end, busy)
  }
}
