// Sends each of one shard's surviving pairs to just one exact count: in a strip or a row if those
// cover it, and otherwise in the table.
import masks
import cpu/simd512
import ./baskets { best_seller_count }
import ./best_seller_pairs { Together, owned }
import ./best_sellers { BusyStrips, StripCounts, one_more_purchase }
import ./bits { low_bits, picked, picking_is_filtering, set_before }
import ./buckets { BusyBuckets }
import ./catalog { ProductId }
import ./layout { ChunkSize, PairChunk, chunk_room }
import ./packing { Pair }
import ./purchases {
  OwnedPair, Purchases, are_owned_by, are_tidy, product_in, row_of, shard_count, shard_of,
}
import ./range_table { RangeTable, key, key_of, no_two_pairs_share_a_key }
import ./row_counts { RowCounts }
import ./survey { Survey }

// A chunk's survivors, as the counters of those that the rows cover, and the keys of the rest.
pub data Survivors {
  for_rows: [u32; chunk_room] = [0; chunk_room],
  for_table: [Pair; chunk_room] = [Pair { due: 0, other: 0 }; chunk_room],
}

pub spec fn goes_to_rows(pair: OwnedPair, rows_end: u32, busy: BusyBuckets) -> Bool {
  busy.lets_through(pair) and busy.layout.bucket(pair) < rows_end
}

pub spec fn goes_to_table(pair: OwnedPair, rows_end: u32, busy: BusyBuckets) -> Bool {
  busy.lets_through(pair) and busy.layout.bucket(pair) >= rows_end
}

pub spec fn counters_of(pairs: [OwnedPair], busy: BusyBuckets) -> [u32] {
  pairs.map(pair => u32(set_before(busy.words, busy.layout.bucket(pair))))
}

pub spec fn keys_of(pairs: [OwnedPair], first: Size, survey: Survey) -> [Pair] {
  pairs.map(pair => key(pair, first, survey))
}

spec fn rows_gained(
  before: RowCounts,
  after: RowCounts,
  pairs: [OwnedPair],
  busy: BusyBuckets,
) -> Bool {
  after.end == before.end and after.is_for(busy) and every counter: u32 {
    after.value(counter)
      == before.value(counter)
        + counters_of(pairs.filter(pair => goes_to_rows(pair, before.end, busy)), busy)
          .count_of(counter)
  }
}

spec fn table_gained(
  before: RangeTable,
  after: RangeTable,
  pairs: [OwnedPair],
  survey: Survey,
) -> Bool {
  after.is_within(before) and every pair: Pair {
    if after.wants(pair) {
      after.count_of(pair)
        == before.count_of(pair) + keys_of(pairs, before.first, survey).count_of(pair)
    }
  }
}

pub proof fn a_key_counts_one_pair(
  pairs: [OwnedPair],
  pair: OwnedPair,
  rows_end: u32,
  busy: BusyBuckets,
  first: Size,
  survey: Survey,
) {
  require are_tidy(pairs)

  spec chosen = pairs.filter(each => goes_to_table(each, rows_end, busy))
  claim if pair.partner < pair.owner and survey.has_places(pair) {
    keys_of(chosen, first, survey).count_of(key(pair, first, survey))
      == if goes_to_table(pair, rows_end, busy) { pairs.count_of(pair) } else { 0 }
  }

  if pairs.last() is some(last) {
    a_key_counts_one_pair(pairs[..pairs.size - 1], pair, rows_end, busy, first, survey)
    no_two_pairs_share_a_key(pair, last, first, survey)
  }
}

pub proof fn a_counter_counts_one_pair(
  pairs: [OwnedPair],
  pair: OwnedPair,
  rows_end: u32,
  busy: BusyBuckets,
) {
  require rows_end <= busy.layout.rows_end(), are_owned_by(pairs, shard_of(pair.owner))

  spec chosen = pairs.filter(each => goes_to_rows(each, rows_end, busy))
  claim if goes_to_rows(pair, rows_end, busy) {
    counters_of(chosen, busy).count_of(u32(set_before(busy.words, busy.layout.bucket(pair))))
      == pairs.count_of(pair)
  }

  if pairs.last() is some(last) and goes_to_rows(pair, rows_end, busy) {
    a_counter_counts_one_pair(pairs[..pairs.size - 1], pair, rows_end, busy)
    if last != pair {
      layout.a_pair_in_a_row_has_its_bucket_to_itself(busy.layout, pair, last)
    }

    row_counts.no_two_survivors_share_a_counter(
      busy,
      busy.layout.bucket(pair),
      busy.layout.bucket(last),
    )
  }
}

// Counts the survivors among the purchases' pairs that have no best seller.
pub inline fn count_with_partners(
  edit rows: RowCounts,
  edit table: RangeTable,
  purchases: Purchases,
  edit chunk: PairChunk,
  edit survivors: Survivors,
  busy: BusyBuckets,
  survey: Survey,
) {
  claim if (old rows).is_for(busy) { rows_gained(old rows, rows, purchases.pairs(), busy) }
  claim table_gained(
    old table,
    table,
    purchases.pairs().filter(pair => goes_to_table(pair, rows.end, busy)),
    survey,
  )

  var progress = busy.layout.start(purchases)
  while progress.purchases < purchases.list.size {
    invariant rows.end == old rows.end
    invariant if (old rows).is_for(busy) {
      rows_gained(old rows, rows, progress.pairs_done(purchases), busy)
    }

    invariant table_gained(
      old table,
      table,
      progress.pairs_done(purchases).filter(pair => goes_to_table(pair, rows.end, busy)),
      survey,
    )

    size = busy.layout.next_chunk(purchases, edit progress, edit chunk, true)
    count_chunk(edit rows, edit table, chunk, size, edit survivors, busy, survey)
  }
}

// Each loop over the chunk fetches what the next one reads.
simd fn count_chunk(
  edit rows: RowCounts,
  edit table: RangeTable,
  chunk: PairChunk,
  size: ChunkSize,
  edit survivors: Survivors,
  busy: BusyBuckets,
  survey: Survey,
) {
  proved require size == chunk.pairs.size and chunk.has_its_pairs(busy.layout, true)
  claim rows.end == old rows.end
  claim if (old rows).is_for(busy) { rows_gained(old rows, rows, chunk.pairs, busy) }
  claim table_gained(
    old table,
    table,
    chunk.pairs.filter(pair => goes_to_table(pair, rows.end, busy)),
    survey,
  )

  simd512.enable()
  rows_end = rows.end
  var row_count: Size = 0, table_count: Size = 0
  for step in 0..size.ceil_div(64) {
    spec done = chunk.pairs[..min(64 * step, size)]

    invariant row_count <= chunk_room and table_count <= chunk_room
    invariant if rows.is_for(busy) {
      survivors.for_rows[..row_count]
        == counters_of(done.filter(pair => goes_to_rows(pair, rows_end, busy)), busy)
    }

    invariant survivors.for_table[..table_count]
      == keys_of(done.filter(pair => goes_to_table(pair, rows_end, busy)), table.first, survey)

    first = 64 * step
    spec pairs = chunk.pairs[first..min(first + 64, size)]
    (to_rows, to_table) = destinations(chunk, first, size, rows_end, busy)
    row_count = list_counters(edit survivors.for_rows, row_count, chunk, first, to_rows, rows, busy)
    table_count =
      list_keys(edit survivors.for_table, table_count, chunk, first, to_table, table, survey)
    prove chunk.pairs[..min(first + 64, size)] == done + pairs
  }

  rows.increment_each(survivors.for_rows[..row_count])
  table.increment_each(survivors.for_table[..table_count])
}

// Up to 64 of the chunk's pairs.
spec fn pairs_from(chunk: PairChunk, first: Size) -> [OwnedPair] {
  chunk.pairs[min(first, chunk.pairs.size)..min(first + 64, chunk.pairs.size)]
}

// Returns which of those go to the rows, and which to the table.
inline fn destinations(
  chunk: PairChunk,
  first: Size,
  size: ChunkSize,
  rows_end: u32,
  busy: BusyBuckets,
) -> (u64, u64) {
  proved require size == chunk.pairs.size and chunk.has_its_pairs(busy.layout, true)
  spec pairs = pairs_from(chunk, first)
  claim picked(pairs, result.0) == pairs.filter(pair => goes_to_rows(pair, rows_end, busy))
  claim picked(pairs, result.1) == pairs.filter(pair => goes_to_table(pair, rows_end, busy))
  claim every k in pairs.size..64 { not has_bit(result.0, k) and not has_bit(result.1, k) }

  buckets = chunk.buckets[first..first + 64]
  surviving = busy.among(buckets) & low_bits(size - first)
  in_rows = masks.bitmask_x64(k => buckets[k] < rows_end)

  proof picking_is_filtering(
    pairs,
    surviving & in_rows,
    0,
    pair => goes_to_rows(pair, rows_end, busy),
  )
  proof picking_is_filtering(
    pairs,
    surviving & ~in_rows,
    0,
    pair => goes_to_table(pair, rows_end, busy),
  )
  (surviving & in_rows, surviving & ~in_rows)
}

// Lists the chosen pairs' counters from `start` on, and returns where they end.
inline fn list_counters(
  edit out: [u32],
  start: Size,
  chunk: PairChunk,
  first: Size,
  chosen: u64,
  rows: RowCounts,
  busy: BusyBuckets,
) -> Size {
  spec pairs = pairs_from(chunk, first)
  proved require start <= out.size and chunk.has_its_pairs(busy.layout, true)
  proved require every k in pairs.size..64 { not has_bit(chosen, k) }
  claim result <= out.size
  claim if rows.is_for(busy) {
    out[..result] == (old out)[..start] + counters_of(picked(pairs, chosen), busy)
  }

  var end = start, left = chosen
  while left != 0 {
    invariant end <= out.size and every k in pairs.size..64 { not has_bit(left, k) }
    invariant if rows.is_for(busy) {
      out[..end] + counters_of(picked(pairs, left), busy)
        == (old out)[..start] + counters_of(picked(pairs, chosen), busy)
    }

    out[end] = rows.fetch_counter(chunk.buckets[first + masks.first_set_bit(left)], busy)
    end += 1
    left = masks.clear_first_set_bit(left)
  }

  end
}

// Does the same for their keys.
inline fn list_keys(
  edit out: [Pair],
  start: Size,
  chunk: PairChunk,
  first: Size,
  chosen: u64,
  table: RangeTable,
  survey: Survey,
) -> Size {
  spec pairs = pairs_from(chunk, first)
  proved require start <= out.size
    and chunk.pairs.size <= chunk_room
    and every n in 0..chunk.pairs.size { chunk.pair(n) == chunk.pairs[n] }
  proved require every k in pairs.size..64 { not has_bit(chosen, k) }
  claim result <= out.size
  claim out[..result] == (old out)[..start] + keys_of(picked(pairs, chosen), table.first, survey)

  var end = start, left = chosen
  while left != 0 {
    invariant end <= out.size and every k in pairs.size..64 { not has_bit(left, k) }
    invariant out[..end] + keys_of(picked(pairs, left), table.first, survey)
      == (old out)[..start] + keys_of(picked(pairs, chosen), table.first, survey)

    out[end] = key_of(chunk.pair(first + masks.first_set_bit(left)), table.first, survey)
    table.prefetch(out[end])
    end += 1
    left = masks.clear_first_set_bit(left)
  }

  end
}

// The pair's count has grown by `amount` in the strips if they cover it, and else in the table.
pub spec fn one_gained(
  before: (StripCounts, RangeTable),
  after: (StripCounts, RangeTable),
  pair: OwnedPair,
  amount: Int,
  survey: Survey,
) -> Bool {
  in_strips = if before.0.covers(pair.owner) { amount } else { 0 }
  after.0.count_of(pair) == before.0.count_of(pair) + in_strips
    and if after.1.is_counting(pair, survey) {
      after.1.count_for(pair, survey) == before.1.count_for(pair, survey) + amount - in_strips
    }
}

// Counts the survivors among the purchases' pairs with best sellers.
pub inline fn count_with_best_sellers(
  edit strips: StripCounts,
  edit table: RangeTable,
  purchases: Purchases,
  busy: BusyStrips,
  survey: Survey,
) {
  claim table.is_within(old table) and strips.bytes() == (old strips).bytes()
  claim every pair: OwnedPair {
    if purchases.are_in(shard_of(pair.owner)) {
      one_gained(
        (old strips, old table),
        (strips, table),
        pair,
        busy.surviving(purchases.list, pair),
        survey,
      )
    }
  }

  claim every pair: OwnedPair {
    if busy.surviving(purchases.list, pair) == 0 and table.is_counting(pair, survey) {
      table.count_for(pair, survey) == (old table).count_for(pair, survey)
    }
  }

  if strips.add(purchases, busy) { return }
  for n, purchase in purchases.list {
    invariant every pair: OwnedPair {
      if table.is_counting(pair, survey) {
        table.count_for(pair, survey)
          == (old table).count_for(pair, survey)
            + if strips.covers(pair.owner) { 0 } else { busy.surviving(purchases.list[..n], pair) }
      }
    }

    proof one_more_purchase(busy, purchases.list, n)
    if not strips.covers(purchase.owner) {
      add_each_bit(edit table, purchase.owner, busy.survivors_of(purchase), survey)
    }
  }
}

inline fn add_each_bit(edit table: RangeTable, owner: ProductId, partners: u64, survey: Survey) {
  claim table.is_within(old table)
  claim every pair: OwnedPair {
    if table.is_counting(pair, survey) {
      table.count_for(pair, survey)
        == (old table).count_for(pair, survey)
          + Int(pair.owner == owner and has_bit(partners, pair.partner))
    }
  }

  var left = partners
  while left != 0 {
    invariant every pair: OwnedPair {
      if table.is_counting(pair, survey) {
        table.count_for(pair, survey) + Int(pair.owner == owner and has_bit(left, pair.partner))
          == (old table).count_for(pair, survey)
            + Int(pair.owner == owner and has_bit(partners, pair.partner))
      }
    }

    table.add_pair(OwnedPair { owner, partner: u32(masks.first_set_bit(left)) }, 1, survey)
    left = masks.clear_first_set_bit(left)
  }
}

// Several shards may share a table.
pub spec fn leaves_other_shards(
  before: RangeTable,
  after: RangeTable,
  shard: Int,
  survey: Survey,
) -> Bool {
  after.is_within(before) and every pair: OwnedPair {
    if shard_of(pair.owner) != shard and after.is_counting(pair, survey) {
      after.count_for(pair, survey) == before.count_for(pair, survey)
    }
  }
}

// Counts the survivors among the shard's pairs of two best sellers.
pub fn count_together(
  edit strips: StripCounts,
  edit table: RangeTable,
  together: Together,
  shard: Int,
  busy: BusyStrips,
  survey: Survey,
) {
  require 0 <= shard < shard_count
  claim table.is_within(old table) and strips.bytes() == (old strips).bytes()
  claim every pair: OwnedPair {
    if shard_of(pair.owner) == shard {
      one_gained(
        (old strips, old table),
        (strips, table),
        pair,
        if busy.lets_through(pair) { owned(together, shard, pair.owner, pair.partner) } else { 0 },
        survey,
      )
    }
  }

  claim leaves_other_shards(old table, table, shard, survey)

  for at in 0..row_of(best_seller_count) * best_seller_count {
    invariant every pair: OwnedPair {
      if shard_of(pair.owner) == shard {
        one_gained(
          (old strips, old table),
          (strips, table),
          pair,
          if row_of(pair.owner) * best_seller_count + pair.partner < at
              and busy.lets_through(pair) {
            owned(together, shard, pair.owner, pair.partner)
          } else {
            0
          },
          survey,
        )
      }
    }

    (owner, partner) =
      (product_in(shard, at / best_seller_count), ProductId(at % best_seller_count))
    amount = together[owner][partner]
    if partner >= owner or amount == 0 or (busy.partners(owner) >> Int(partner)) & 1 == 0 {
      continue
    }

    if strips.covers(owner) {
      strips.add_pair(OwnedPair { owner, partner }, amount)
    } else {
      table.add_pair(OwnedPair { owner, partner }, amount, survey)
    }
  }
}
