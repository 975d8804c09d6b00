// A pass that counts the surviving pairs exactly.
//
// It sets out to count every pair of the products from `first` on. Whenever a table fills up, it
// gives up on the last of those products, and leaves them for another pass. So it ends with all the
// pairs of a range of products, which can be printed and forgotten.
//
// A pair is owned by its lower product, unless that one was dealt with in an earlier pass. So if a
// product is in the range, the owners of all its pairs are too, however much the range shrinks.
import ./baskets { Reader }
import ./budget { Plan }
import ./first_pass { Survey }
import ./lines { Lines }
import ./pair_table { Pair, PairCount, PairTable }

// The bits and the tables are too large for the cache, so they're fetched for this many pairs
// ahead.
const batch_size = 256

// The table has every survivor so far whose owner is in this shard and in first..end.
type Shard { table: PairTable, first: Size, end: Size }

pub type ExactPass { reader: Reader, shards: List<Shard>, first: Size, end: Size }

// Each frequent pair that has a product in first..end, once, in one of the lists. `survivors` is
// how many pairs were counted to find them.
pub data FrequentPairs { first: Size, end: Size, lists: List<List<PairCount>>, survivors: Size }

pub fn ExactPass.new(survey: Survey, plan: Plan, first: Size) -> ExactPass {
  end = survey.frequent.size()
  shards = List.filled_by(plan.shard_count, _ => Shard {
    table: PairTable.new(plan.slots_per_shard),
    first,
    end,
  })

  ExactPass { reader: Reader.new(plan.shard_count), shards, first, end }
}

// The blocks have to have been parsed with the catalog of frequent products.
pub fn ExactPass.add(edit self, blocks: [Lines], survey: Survey) {
  @reader.read(blocks)
  @shards.parallel_each((number, edit shard) => shard.add_survivors(@reader, number, survey))

  // The range is only complete as far as every shard has kept up.
  for shard in @shards { @end = min(@end, shard.end) }
  @shards.parallel_each((_, edit shard) => if shard.end > @end { shard.shrink_range(@end) })
}

pub fn ExactPass.finish(take self, min_count: Int) -> FrequentPairs {
  survivors = @shards.sum(shard => Int(shard.table.size))
  var lists = List<List<PairCount>>()
  for shard in take @shards {
    lists.push((take shard.table).into_counts(entry => entry.count >= min_count))
  }

  FrequentPairs { first: @first, end: @end, lists, survivors }
}

pub fn FrequentPairs.summary(self) -> Text {
  products = if @end - @first == 1 { "product {@end}" } else { "products {@first + 1} to {@end}" }
  "{products}, {@lists.sum(list => list.size)} of {@survivors} surviving pairs frequent"
}

fn Shard.add_survivors(edit self, reader: Reader, number: Int, survey: Survey) {
  var batch = [Pair { owner: 0, partner: 0 }; batch_size], size = 0
  reader.each_purchase(number, (basket, at) => {
    owner = basket[at]
    if not @first <= owner < @end { return }
    owner_id = survey.first_ids[owner]
    each_partner(basket, at, @first, partner => {
      survey.busy.prefetch(owner_id, survey.first_ids[partner])
      batch[size] = Pair { owner, partner }
      size += 1
      if size == batch_size {
        @add_batch(edit batch, survey)
        size = 0
      }
    })
  })

  @add_batch(edit batch[..size], survey)
}

// Visits the other product of each pair that basket[at] owns.
inline fn each_partner(basket: [u32], at: Int, first: Size, visit: fn(u32)) {
  for partner in basket[at + 1..] { visit(partner) }
  for partner in basket {
    if partner >= first { break }
    visit(partner)
  }
}

fn Shard.add_batch(edit self, edit pairs: [Pair], survey: Survey) {
  size = keep_survivors(edit pairs, survey)
  for pair in pairs[..size] { @table.prefetch(pair) }
  for pair in pairs[..size] {
    if pair.owner >= @end { continue }
    @table.increment(pair)
    while @table.is_full() { @shrink_range(shorter_end(@first, @end)) }
  }
}

// Moves the pairs whose buckets were busy to the front, and returns how many there are.
fn keep_survivors(edit pairs: [Pair], survey: Survey) -> Size {
  var size = 0
  for at in 0..pairs.size {
    // Whether a pair survives is too hard to predict for a branch.
    pair = pairs[at]
    pairs[size] = pair
    size += Int(
      survey.busy.may_be_frequent(survey.first_ids[pair.owner], survey.first_ids[pair.partner])
    )
  }

  size
}

fn Shard.shrink_range(edit self, end: Size) {
  @end = end
  @table.keep_owners_below(end)
}

// Gives up a quarter of the range. The plan has room for one product's pairs, so a table that's
// full has those of at least two.
fn shorter_end(first: Size, end: Size) -> Size {
  require end - first >= 2
  claim first < result < end

  first + (end - first) * 3 / 4
}
