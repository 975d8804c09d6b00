// Divides the memory allowance. The first pass spends it on counters and their bits. The later
// passes keep the bits, and spend up to three fifths of the rest on the exact counts of rows and
// strips. What's left goes to the exact tables and to some spare room, which holds a table's old
// slots while it grows, and then the companions that wait to be printed. Baskets are kept for the
// second pass in what none of those is expected to need.
import ./best_sellers { strip_bytes }
import ./buckets { Width }
import ./counted { ShardCounts, new_counts }
import ./first_pass
import ./kept { Kept }
import ./layout { BucketCount, Layout }
import ./pair_table { capacity, last_growth, slot_bytes }
import ./purchases { shard_count }
import ./sample { Sample }
import ./survey { Survey }

// In bytes. The upper limit is more than any machine can address.
pub type Allowance = Int where 1 << 10 <= it <= 1 << 48

// In case the sample misleads, a file gets this many buckets for each of its first 256K bytes.
const least_buckets_per_byte = 4

// A pair gets a bucket of its own, in a row, if it's expected to bring this share of a scattered
// bucket's load. It would fill most of a bucket anyway, and in a row it makes no other pair
// survive. The figure was found by timing.
const share_for_a_row = 0.6

// While the buckets don't fit, the load is raised by this factor. A smaller one would take more
// tries, each through the whole sample, and a larger one would leave more of the allowance unused.
const load_step = 1.2

// Each table serves the same number of shards.
pub type TableCount = Int where 1 <= it <= shard_count and shard_count % it == 0

// A line that waits to be printed takes this many of the spare slots.
pub const slots_per_line = 2

pub data Plan { table_count: TableCount, slots_per_table: Size, spare_slots: Size }

// Returns how many strips each shard gets.
fn strips(allowance: Allowance, sample: Sample, input_bytes: Size) -> Size {
  claim result <= most_strips(allowance)

  wanted = sample.likely_products()
    .clamp(min(input_bytes, 1 << 18) / 32, input_bytes / 2)
    .ceil_div(shard_count)
  min(wanted, most_strips(allowance))
}

fn most_strips(allowance: Allowance) -> Size { allowance / 3 / shard_count / strip_bytes }

// How the first pass's counters are laid out, and what they leave of the allowance. `load` is how
// many pairs a scattered bucket is expected to get.
pub data Filter { layouts: List<Layout>, strips: Size, load: F64, room_for_baskets: Size }

// The first pass's counters, their bits and the kept baskets fit the allowance together.
pub spec fn Filter.fits(self, allowance: Allowance, width: Width) -> Bool {
  first_pass.bytes_for(@layouts, @strips, width) + @room_for_baskets <= allowance
}

// Huge pages speed up a large filter, but they take more memory, so it has to have some to spare.
pub fn Filter.wants_huge_pages(self) -> Bool {
  @layouts[0].size * shard_count > 32 << 20 and @room_for_baskets > 32 << 20
}

// What's settled about a filter before it's given its buckets.
type FilterSpace { allowance: Allowance, strips: Size, width: Width }
  where strips <= most_strips(allowance)

// Returns what the filter takes if each shard has this many buckets besides its strips.
fn FilterSpace.bytes_for(self, size: BucketCount) -> Int {
  shard_count * (@strips * strip_bytes + buckets.bytes_for(size, @width))
}

fn FilterSpace.most_buckets(self) -> BucketCount {
  // The counters and their bits fit together.
  claim @bytes_for(result) <= @allowance

  // The last byte of counters and the last word of bits may be partly unused.
  min((@allowance / shard_count - @strips * strip_bytes - 10) * 8 / (@width.bits + 1), 1 << 31)
}

// Every filter is made here.
fn FilterSpace.filter(self, take layouts: List<Layout>, scattered_pairs: F64) -> Filter {
  require layouts.size == shard_count, every own in layouts { own.size == layouts[0].size }
  claim result.fits(@allowance, @width) and result.layouts.size == shard_count

  load = load_in(layouts, scattered_pairs)
  room_for_baskets = @allowance - @bytes_for(layouts[0].size)
  Filter { layouts, strips: @strips, load, room_for_baskets }
}

// Returns how many scattered buckets each shard needs, to spread this many pairs at this load.
fn buckets_for(scattered_pairs: F64, load: F64) -> Int {
  (scattered_pairs / load / F64(shard_count)).to_int_clamped(2, 1 << 40)
}

// Returns the load that this many pairs put on these layouts' scattered buckets.
fn load_in(layouts: [Layout], scattered_pairs: F64) -> F64 {
  max(scattered_pairs, 0.0) / F64(shard_count * (layouts[0].size - buckets_in_rows(layouts)))
}

fn buckets_in_rows(layouts: [Layout]) -> Int {
  layouts.map(own => Int(own.rows_end())).max() else 0
}

// The load is kept well below the minimum count. These ratios were found by timing.
fn best_load(min_count: Int) -> F64 {
  min(F64(min_count) / 5.5, 8.0 + F64(min(min_count, 0xffff)) / 16.0)
}

// Guesses how many pairs survive in this many busy scattered buckets. Each has as many pairs as
// any other bucket, and a few more that made it busy.
fn likely_survivors(busy: Size, load: F64, min_count: Int) -> Size {
  (F64(busy) * (load + F64(min_count.clamp(1, 4)))).to_int_clamped(0, 1 << 48)
}

// Returns a filter for the pairs that the sample foretells. It has just enough buckets that few
// will be busy by chance, since any more would only fall out of the cache.
pub fn first_filter(
  allowance: Allowance,
  min_count: Int,
  sample: Sample,
  input_bytes: Size,
  block_count: Size,
) -> Filter {
  claim result.fits(allowance, Width.for_count(min_count)) and result.layouts.size == shard_count

  width = Width.for_count(min_count)
  space = FilterSpace { allowance, strips: strips(allowance, sample, input_bytes), width }
  fewest = 2 + min(input_bytes, 1 << 18) * least_buckets_per_byte / shard_count
  var load = best_load(min_count)
  loop {
    forecast = sample.forecast(block_count, share_for_a_row * load)
    in_rows = layout.row_buckets(forecast.widths)
    scattered = buckets_for(forecast.other_pairs, load)
    if in_rows + scattered <= space.most_buckets() or in_rows == 0 {
      size = min(in_rows + max(scattered, fewest), space.most_buckets())
      return space.filter(layout.by_shard(forecast.widths, size), forecast.other_pairs)
    }

    load *= load_step
  }
}

// A few large baskets may have most of a file's pairs, so a sample that misses them asks for far
// too few buckets. Returns a filter with the same rows, for the pairs that the first pass really
// met, if it's worth making that pass again.
pub fn wider_filter(
  allowance: Allowance,
  survey: Survey,
  filter: Filter,
  input_bytes: Size,
) -> Filter? {
  require filter.layouts.size == shard_count
  claim if result is some(wider) {
    wider.fits(allowance, Width.for_count(survey.min_count)) and wider.layouts.size == shard_count
  }

  space = FilterSpace { allowance, strips: filter.strips, width: Width.for_count(survey.min_count) }
  pairs = F64(survey.scattered_pairs)
  scattered = buckets_for(pairs, best_load(survey.min_count))
  size = min(buckets_in_rows(filter.layouts) + scattered, space.most_buckets())
  if not another_pass_pays(allowance, survey, filter, size, input_bytes) { return none }
  space.filter(filter.layouts.map(own => own.widened(size)), pairs)
}

// Whether to make the first pass again, with `size` buckets in each shard in place of the filter's.
fn another_pass_pays(
  allowance: Allowance,
  survey: Survey,
  filter: Filter,
  size: Int,
  input_bytes: Size,
) -> Bool {
  // With a minimum count of 1, every pair survives any filter.
  if survey.min_count == 1 { return false }

  // A sample is always somewhat off, and the best load is low enough to bear half as much again.
  real_load = load_in(filter.layouts, F64(survey.scattered_pairs))
  if real_load < 1.5 * filter.load { return false }

  // Without a quarter more buckets, the load would fall too little to keep many more pairs out.
  if size < filter.layouts[0].size * 5 / 4 { return false }

  // A survivor takes about as long as hashing 16 pairs, or parsing 64 bytes. It takes far longer if
  // it doesn't fit in the tables.
  most = F64(survey.frequent.size) * F64(survey.frequent.size) / 2.0
  survivors = min(F64(likely_survivors(survey.busy_scattered(), real_load, survey.min_count)), most)
  survivors >= F64(min(survey.scattered_pairs / 16 + input_bytes / 64, allowance / 2 / slot_bytes))
}

// The batch that's being counted comes on top of the allowance, so a small one gets small batches.
pub fn room_for_batch(allowance: Allowance) -> Size { min(allowance / 2, 16 << 20) }

// Divides the allowance for a later pass, and forgets any kept baskets that there's no room for.
pub fn for_exact_pass(
  allowance: Allowance,
  survey: Survey,
  filter: Filter,
  edit kept: Kept,
) -> (List<ShardCounts>, Plan) {
  // It all fits the allowance, unless the bits leave too little for one product's companions. Then
  // the tables get just enough for those, and nothing else gets anything.
  claim survey.bit_bytes() + besides_tables(result.0, kept) + slots_in(result.1) * slot_bytes
      <= allowance
    or (besides_tables(result.0, kept) == 0 and slots_in(result.1) <= 4 * survey.frequent.size + 2)
  claim every shard, counts in result.0 { counts.is_for(shard, survey) and counts.is_blank() }

  products = u32(survey.frequent.size)
  scattered = likely_survivors(survey.busy_scattered(), filter.load, survey.min_count)
  counts = new_counts(survey, room_for_counts(allowance, survey.bit_bytes(), scattered, products))
  taken = survey.bit_bytes() + counts.sum(own => own.bytes())
  survivors = scattered + counts.sum(own => own.strips.left_out)
  kept.trim(room_for_baskets(allowance, taken, survivors, products))
  (counts, plan(allowance, taken + kept.bytes, products))
}

spec fn besides_tables(counts: [ShardCounts], kept: Kept) -> Int {
  counts.sum(own => own.bytes()) + kept.bytes
}

// The most slots that one product's companions can need, in a table and waiting to be printed.
fn slots_for_one_product(products: u32) -> Size { 4 * Int(products) + 2 }

// Returns how many bytes each shard's exact counts may take, apart from its table. `bit_bytes` is
// what the buckets' bits take, `survivors` is how many are expected in the tables, and `products`
// is the number of frequent products.
fn room_for_counts(allowance: Allowance, bit_bytes: Size, survivors: Size, products: u32) -> Size {
  require bit_bytes <= allowance

  // They get nothing that the tables need for one product's companions.
  claim result == 0
    or bit_bytes + shard_count * result + slots_for_one_product(products) * slot_bytes <= allowance

  // They're for every product, so in a long run of passes they'd mostly be for ones out of range.
  left = allowance - bit_bytes
  if survivors * slot_bytes > 10 * left { return 0 }
  max(min(left * 3 / 5, left - slots_for_one_product(products) * slot_bytes), 0) / shard_count
}

// Returns how many bytes of baskets the second pass may start with. `taken` is what its bits and
// counts take.
fn room_for_baskets(allowance: Allowance, taken: Size, survivors: Size, products: u32) -> Size {
  // They get nothing that the tables need for one product's companions.
  claim result == 0 or taken + result + slots_for_one_product(products) * slot_bytes <= allowance

  for_tables = 3 * survivors + max(shard_count * Int(products), slots_for_one_product(products))
  max(allowance - taken - for_tables * slot_bytes, 0)
}

// `taken` is what the rest of the pass has taken.
fn plan(allowance: Allowance, taken: Size, products: u32) -> Plan {
  require taken <= allowance

  // There's always room for one product's companions, so every pass gets somewhere.
  claim capacity(result.slots_per_table) >= products
    and result.spare_slots >= slots_per_line * Int(products)

  // The plan fits the allowance, unless that leaves too little for one product's companions.
  claim taken + slots_in(result) * slot_bytes <= allowance
    or slots_in(result) <= 4 * Int(products) + 2
  claim result.spare_slots >= result.table_count * (result.slots_per_table / last_growth)

  affordable = (allowance - taken) / slot_bytes
  for_one_product = Int(products) * 4 / 3 + 2
  for_one_products_lines = slots_per_line * Int(products)
  table_slots =
    max(min(affordable * last_growth / (last_growth + 1), affordable - for_one_products_lines), 0)
  table_count = table_count_for(table_slots, for_one_product)
  slots_per_table = max(table_slots / table_count, for_one_product)
  spare_slots = max(table_count * (slots_per_table / last_growth), for_one_products_lines)
  Plan { table_count, slots_per_table, spare_slots }
}

spec fn slots_in(plan: Plan) -> Int { plan.table_count * plan.slots_per_table + plan.spare_slots }

// One product's pairs may all be in one table, so shards share a table if the allowance is tight.
// A pass's range is cut short as soon as one table fills up, so there are only many if they're
// large.
fn table_count_for(table_slots: Size, for_one_product: Size) -> TableCount {
  claim result == 1 or table_slots / result >= for_one_product
  claim never panics

  for count in [16, 8, 4, 2] {
    if table_slots / count >= for_one_product * max(count / 4, 1) { return count }
  }

  1
}

// Jobs of output are printed in order, so the other cores run out of work behind a best seller's
// unless theirs are large too. But each core may hold the text of four, so they're small if the
// allowance is, or if there are many cores.
pub fn room_for_job(allowance: Allowance, core_count: Int) -> Size {
  require core_count >= 1

  (allowance / 8 / core_count).clamp(256 << 10, 4 << 20)
}
