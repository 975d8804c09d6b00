// Divides the memory allowance. The first pass spends it on counters and their bits. The later
// passes keep the bits, and spend up to three fifths of the rest on the exact counts of rows and
// strips. What's left goes to the exact tables and to some spare room, which holds a table's old
// slots while it grows, and then the companions that wait to be printed. Baskets are kept for the
// second pass in what none of those is expected to need.
import ./best_sellers { strip_bytes }
import ./buckets { Width }
import ./counted { ShardCounts, new_counts }
import ./first_pass
import ./kept { Kept }
import ./layout { BucketCount, Layout }
import ./pair_table { capacity, last_growth, slot_bytes }
import ./purchases { shard_count }
import ./sample { Sample }
import ./survey { Survey }

// In bytes. The upper limit is more than any machine can address.
pub type Allowance = Int where 1 << 10 <= it <= 1 << 48

// In case the sample misleads, a file gets this many buckets for each of its first 256K bytes.
const least_buckets_per_byte = 4

// Each table serves the same number of shards.
pub type TableCount = Int where 1 <= it <= shard_count and shard_count % it == 0

// A line that waits to be printed takes this many of the spare slots.
pub const slots_per_line = 2

pub data Plan { table_count: TableCount, slots_per_table: Size, spare_slots: Size }

// Returns how many strips each shard gets.
fn strips(allowance: Allowance, sample: Sample, input_bytes: Size) -> Size {
  claim result <= most_strips(allowance)

  wanted = sample.likely_products()
    .clamp(min(input_bytes, 1 << 18) / 32, input_bytes / 2)
    .ceil_div(shard_count)
  min(wanted, most_strips(allowance))
}

fn most_strips(allowance: Allowance) -> Size { allowance / 3 / shard_count / strip_bytes }

// Returns the most buckets that a shard can have besides its strips.
fn affordable_buckets(allowance: Allowance, strip_count: Size, width: Width) -> BucketCount {
  require strip_count <= most_strips(allowance)

  // The counters and their bits fit together.
  claim shard_count * (strip_count * strip_bytes + buckets.bytes_for(result, width)) <= allowance

  // The last byte of counters and the last word of bits may be partly unused.
  min((allowance / shard_count - strip_count * strip_bytes - 10) * 8 / (width.bits + 1), 1 << 31)
}

// The first pass's shape. `load` is how many pairs a scattered bucket is expected to get.
pub data Filter { layouts: List<Layout>, strips: Size, load: F64, room_for_baskets: Size }

// Huge pages speed up a large filter, but they take more memory, so it has to have some to spare.
pub fn Filter.wants_huge_pages(self) -> Bool {
  @layouts[0].size * shard_count > 32 << 20 and @room_for_baskets > 32 << 20
}

// Guesses how many pairs survive in this many busy scattered buckets. Each has as many pairs as any
// other bucket, and a few more that made it busy.
pub fn Filter.likely_survivors(self, busy: Size, min_count: Int) -> Size {
  (F64(busy) * (@load + F64(min_count.clamp(1, 4)))).to_int_clamped(0, 1 << 48)
}

// It has just enough buckets that few will be busy by chance, since any more would only fall out of
// the cache.
pub fn filter(
  allowance: Allowance,
  min_count: Int,
  sample: Sample,
  input_bytes: Size,
  block_count: Size,
) -> Filter {
  // The first pass's counters, their bits and the kept baskets fit the allowance together.
  claim first_pass.bytes_for(result.layouts, result.strips, Width.for_count(min_count))
      + result.room_for_baskets
    <= allowance
  claim result.layouts.size == shard_count

  width = Width.for_count(min_count)
  strip_count = strips(allowance, sample, input_bytes)
  affordable = affordable_buckets(allowance, strip_count, width)
  fewest = 2 + min(input_bytes, 1 << 18) * least_buckets_per_byte / shard_count
  var load = best_load(min_count)
  loop {
    forecast = sample.forecast(block_count, 0.6 * load)
    in_rows = layout.row_buckets(forecast.widths)
    scattered = (forecast.other_pairs / load / F64(shard_count)).to_int_clamped(2, 1 << 40)
    if in_rows + scattered <= affordable or in_rows == 0 {
      size = min(in_rows + max(scattered, fewest), affordable)
      return Filter {
        layouts: layout.by_shard(forecast.widths, size),
        strips: strip_count,
        load: max(forecast.other_pairs, 0.0) / F64(shard_count * (size - in_rows)),
        room_for_baskets: room_beside(allowance, strip_count, size, width),
      }
    }

    load *= 1.2
  }
}

// The load is kept well below the minimum count. These ratios were found by timing.
fn best_load(min_count: Int) -> F64 {
  min(F64(min_count) / 5.5, 8.0 + F64(min(min_count, 0xffff)) / 16.0)
}

// What's left of the allowance if each shard has this many strips and buckets.
fn room_beside(allowance: Allowance, strip_count: Size, size: BucketCount, width: Width) -> Int {
  allowance - shard_count * (strip_count * strip_bytes + buckets.bytes_for(size, width))
}

// A few large baskets may have most of a file's pairs, so a sample that misses them asks for far
// too few buckets. Returns a filter for the pairs that the first pass really met, if it's worth
// making that pass again.
pub fn wider_filter(
  allowance: Allowance,
  survey: Survey,
  shape: Filter,
  input_bytes: Size,
) -> Filter? {
  require shape.layouts.size == shard_count

  // It fits the allowance as the first one did.
  claim if result is some(wider) {
    first_pass.bytes_for(wider.layouts, wider.strips, Width.for_count(survey.min_count))
        + wider.room_for_baskets
      <= allowance
  }

  // With a minimum count of 1, every pair survives any filter.
  if survey.min_count == 1 { return none }

  width = Width.for_count(survey.min_count)
  old_size = shape.layouts[0].size
  in_rows = shape.layouts.map(own => Int(own.rows_end())).max() else 0
  pairs_each = F64(survey.scattered_pairs) / F64(shard_count)
  found = Filter { ..shape, load: pairs_each / F64(old_size - in_rows) }
  scattered = (pairs_each / best_load(survey.min_count)).to_int_clamped(2, 1 << 40)
  size = min(in_rows + scattered, affordable_buckets(allowance, shape.strips, width))
  if found.load < 1.5 * shape.load or size < old_size * 5 / 4 { return none }

  // A survivor takes about as long as hashing 16 pairs, or parsing 64 bytes. It takes far longer if
  // it doesn't fit in the tables.
  most = F64(survey.frequent.size) * F64(survey.frequent.size) / 2.0
  survivors = min(F64(found.likely_survivors(survey.busy_scattered(), survey.min_count)), most)
  worth_a_pass = min(survey.scattered_pairs / 16 + input_bytes / 64, allowance / 2 / slot_bytes)
  if survivors < F64(worth_a_pass) { return none }

  Filter {
    layouts: shape.layouts.map(own => own.widened(size)),
    strips: shape.strips,
    load: pairs_each / F64(size - in_rows),
    room_for_baskets: room_beside(allowance, shape.strips, size, width),
  }
}

// The batch that's being counted comes on top of the allowance, so a small one gets small batches.
pub fn room_for_batch(allowance: Allowance) -> Size { min(allowance / 2, 16 << 20) }

// Divides the allowance for a later pass, and forgets any kept baskets that there's no room for.
pub fn for_exact_pass(
  allowance: Allowance,
  survey: Survey,
  shape: Filter,
  edit kept: Kept,
) -> (List<ShardCounts>, Plan) {
  // It all fits the allowance, unless the bits leave too little for one product's companions. Then
  // the tables get just enough for those, and nothing else gets anything.
  claim survey.bit_bytes() + besides_tables(result.0, kept) + slots_in(result.1) * slot_bytes
      <= allowance
    or (besides_tables(result.0, kept) == 0 and slots_in(result.1) <= 4 * survey.frequent.size + 2)
  claim every shard, counts in result.0 { counts.is_for(shard, survey) and counts.is_blank() }

  products = u32(survey.frequent.size)
  scattered = shape.likely_survivors(survey.busy_scattered(), survey.min_count)
  counts = new_counts(survey, room_for_counts(allowance, survey.bit_bytes(), scattered, products))
  taken = survey.bit_bytes() + counts.sum(own => own.bytes())
  survivors = scattered + counts.sum(own => own.strips.left_out)
  kept.trim(room_for_baskets(allowance, taken, survivors, products))
  (counts, plan(allowance, taken + kept.bytes, products))
}

spec fn besides_tables(counts: [ShardCounts], kept: Kept) -> Int {
  counts.sum(own => own.bytes()) + kept.bytes
}

// The most slots that one product's companions can need, in a table and waiting to be printed.
fn slots_for_one_product(products: u32) -> Size { 4 * Int(products) + 2 }

// Returns how many bytes each shard's exact counts may take, apart from its table. `bit_bytes` is
// what the buckets' bits take, `survivors` is how many are expected in the tables, and `products`
// is the number of frequent products.
fn room_for_counts(allowance: Allowance, bit_bytes: Size, survivors: Size, products: u32) -> Size {
  require bit_bytes <= allowance

  // They get nothing that the tables need for one product's companions.
  claim result == 0
    or bit_bytes + shard_count * result + slots_for_one_product(products) * slot_bytes <= allowance

  // They're for every product, so in a long run of passes they'd mostly be for ones out of range.
  left = allowance - bit_bytes
  if survivors * slot_bytes > 10 * left { return 0 }
  max(min(left * 3 / 5, left - slots_for_one_product(products) * slot_bytes), 0) / shard_count
}

// Returns how many bytes of baskets the second pass may start with. `taken` is what its bits and
// counts take.
fn room_for_baskets(allowance: Allowance, taken: Size, survivors: Size, products: u32) -> Size {
  // They get nothing that the tables need for one product's companions.
  claim result == 0 or taken + result + slots_for_one_product(products) * slot_bytes <= allowance

  for_tables = 3 * survivors + max(shard_count * Int(products), slots_for_one_product(products))
  max(allowance - taken - for_tables * slot_bytes, 0)
}

// `taken` is what the rest of the pass has taken.
fn plan(allowance: Allowance, taken: Size, products: u32) -> Plan {
  require taken <= allowance

  // There's always room for one product's companions, so every pass gets somewhere.
  claim capacity(result.slots_per_table) >= products
    and result.spare_slots >= slots_per_line * Int(products)

  // The plan fits the allowance, unless that leaves too little for one product's companions.
  claim taken + slots_in(result) * slot_bytes <= allowance
    or slots_in(result) <= 4 * Int(products) + 2
  claim result.spare_slots >= result.table_count * (result.slots_per_table / last_growth)

  affordable = (allowance - taken) / slot_bytes
  for_one_product = Int(products) * 4 / 3 + 2
  for_one_products_lines = slots_per_line * Int(products)
  table_slots =
    max(min(affordable * last_growth / (last_growth + 1), affordable - for_one_products_lines), 0)
  table_count = table_count_for(table_slots, for_one_product)
  slots_per_table = max(table_slots / table_count, for_one_product)
  spare_slots = max(table_count * (slots_per_table / last_growth), for_one_products_lines)
  Plan { table_count, slots_per_table, spare_slots }
}

spec fn slots_in(plan: Plan) -> Int { plan.table_count * plan.slots_per_table + plan.spare_slots }

// One product's pairs may all be in one table, so shards share a table if the allowance is tight.
// A pass's range is cut short as soon as one table fills up, so there are only many if they're
// large.
fn table_count_for(table_slots: Size, for_one_product: Size) -> TableCount {
  claim result == 1 or table_slots / result >= for_one_product
  claim never panics

  for count in [16, 8, 4, 2] {
    if table_slots / count >= for_one_product * max(count / 4, 1) { return count }
  }

  1
}

// Jobs of output are printed in order, so the other cores run out of work behind a best seller's
// unless theirs are large too. But each core may hold the text of four, so they're small if the
// allowance is, or if there are many cores.
pub fn room_for_job(allowance: Allowance, core_count: Int) -> Size {
  require core_count >= 1

  (allowance / 8 / core_count).clamp(256 << 10, 4 << 20)
}
