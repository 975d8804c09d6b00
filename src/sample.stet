// A look at a small part of the file, before the first pass. It numbers the products by popularity,
// so that the busiest counters end up side by side. A sample that's misleading costs time, and
// never changes the answer.
import ./baskets { Baskets }
import ./catalog { Catalog, ProductId }
import ./lines { Lines }

// About one block in this many is sampled, but a large file's sample is no larger than it needs.
const stride = 64
const max_blocks = 128

// A product's count is how many of the sampled baskets have it.
pub type Sample {
  pub readonly catalog: Catalog = Catalog.new(),
  pub readonly counts: List<Size> = [],
}

pub fn Sample.new() -> Sample { Sample {} }

// Returns the blocks to sample, spread evenly over the file. The first batches are small, since one
// core has to add each name that's new in a batch.
pub fn batches(block_count: Size) -> List<List<Int>> {
  count = min(block_count.ceil_div(stride), max_blocks)
  var numbers = List.filled_by(count, n => n * block_count / count), batches = List<List<Int>>()
  while not numbers.is_empty() {
    batches.push(numbers.split_off(max(numbers.size - 4 * (batches.size + 1), 0)))
  }

  batches
}

// The blocks have to have been parsed with this sample's catalog.
pub fn Sample.add(edit self, take blocks: List<Lines>) {
  // The first pass will come to a bad name too, and report the first one in the file.
  for edit block in blocks {
    block.add_new_products(0, edit @catalog) catch _ {}
  }

  var arranged = List.filled(blocks.size, Baskets.new())
  arranged.parallel_each((number, edit baskets) => baskets.read(blocks[number]))
  @counts.grow_to(@catalog.size(), 0)
  for baskets in arranged {
    for product in baskets.products { @counts[product] += 1 }
  }
}

// Numbers the products again, with the most popular first.
pub fn Sample.ranked(take self) -> Sample {
  var ids = List.filled_by(@counts.size, id => ProductId(id))
  ids.sort_by_int(id => -@counts[id])
  Sample { catalog: @catalog.subset(ids), counts: ids.map(id => @counts[id]) }
}
