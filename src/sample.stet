// A look at a small part of the file, before the first pass. It numbers the products by popularity,
// so that the busiest counters end up side by side, and says how many buckets are worth having. A
// sample that's misleading may have the first pass made again, and never changes the answer.
import parallel
import ./baskets { Baskets, best_seller_count }
import ./bits { each_bit }
import ./catalog { Catalog, ProductId }
import ./lines { Lines }

// About one block in this many is sampled, but a large file's sample is no larger than it needs.
const stride = 48
const max_blocks = 256

// A product's count is how many of the sampled baskets have it.
pub type Sample {
  pub readonly catalog: Catalog = Catalog.new(),
  counts: List<Size> = [],
  block_count: Size = 0,
  pair_count: F64 = 0.0,
}

pub fn Sample.new() -> Sample { Sample {} }

// Returns the blocks to sample, spread evenly over the file. The first batches are small, since one
// core has to add each name that's new in a batch.
pub fn batches(block_count: Size) -> List<List<Int>> {
  count = min(block_count.ceil_div(stride), max_blocks)
  var numbers = List.filled_by(count, n => n * block_count / count), batches = List<List<Int>>()
  while not numbers.is_empty() {
    batches.push(numbers.split_off(max(numbers.size - 4 * (batches.size + 1), 0)))
  }

  batches
}

// The blocks have to have been parsed with this sample's catalog.
pub fn Sample.add(edit self, take blocks: List<Lines>) {
  // The first pass will come to a bad line too, and report the first one in the file.
  for edit block in blocks {
    block.add_new_products(0, edit @catalog) catch _ {}
  }

  @counts.grow_to(@catalog.size(), 0)
  @block_count += blocks.size
  for baskets in parallel.map(blocks, Baskets.of) {
    baskets.each((best_sellers, others) => {
      each_bit(best_sellers, product => { @counts[product] += 1 })
      for product in others { @counts[product] += 1 }
      size = F64(best_sellers.count_ones() + others.size)
      @pair_count += size * (size - 1.0) / 2.0
    })
  }
}

// Numbers the products again, with the most popular first.
pub fn Sample.ranked(take self) -> Sample {
  var ids = List.filled_by(@counts.size, id => ProductId(id))
  ids.sort_by_int(id => -@counts[id])
  Sample { ..self, catalog: @catalog.subset(ids), counts: ids.map(id => @counts[id]) }
}

pub fn Sample.into_catalog(take self) -> Catalog { take @catalog }

// Guesses how many products there are. The more were seen only once, the more weren't seen at all,
// by Chao's estimate.
pub fn Sample.likely_products(self) -> Size {
  (once, twice) = (@seen(1), @seen(2))
  @counts.size + max(once, once / (2 * twice + 1) * once)
}

fn Sample.seen(self, times: Int) -> Size { @counts.count(count => count == times) }

// The width of each row of buckets, and how many of the file's pairs have neither a best seller nor
// a place in a row.
pub data Forecast { widths: List<u32>, other_pairs: F64 }

// Gives a row each pair that's expected in at least `least` baskets of a file of `block_count`
// blocks, if products were bought independently. The sample has to have been ranked.
pub fn Sample.forecast(self, block_count: Size, least: F64) -> Forecast {
  require least > 0.0

  purchases = F64(max(@counts.sum() + @seen(1), 1))
  all_pairs = @pair_count * F64(block_count) / F64(max(@block_count, 1))
  scale = 2.0 * all_pairs / (purchases * purchases)

  counts = @counts[min(best_seller_count, @counts.size)..]
  others = F64(counts.sum() + @seen(1))

  // `in_row` is the sum of the counts of the row's products.
  var widths = List<u32>(), other_pairs = scale * others * others / 2.0, width = 0, in_row = 0
  for owner, count in counts {
    if width + 1 == owner {
      in_row += counts[width]
      width += 1
    }

    while width > 0 and scale * F64(count) * F64(counts[width - 1]) < least {
      width -= 1
      in_row -= counts[width]
    }

    widths.push(u32(width))
    other_pairs -= scale * F64(count) * F64(in_row)
  }

  Forecast { widths, other_pairs }
}
