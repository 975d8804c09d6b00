// Gathers the first pass's blocks into batches. A batch is some blocks of baskets that are counted
// together.
//
// A shard's counters are fetched into the cache once for each batch, so large ones are faster. But
// a batch comes on top of the allowance, and one block's baskets may take a thousand times the
// memory of another's. So a batch is ended by what it has really taken.
import ./baskets { Baskets, bytes_in }

pub type Batches {
  pub readonly block_count: Size,
  room: Size,

  // The blocks of each finished batch. The later passes use the same, since those are what's kept.
  pub readonly numbers: List<List<Int>> = [],
  pub readonly finished: Size = 0,
  pub readonly waiting: List<Baskets> = [],
}
  // The batches have every block so far once, and in order.
  claim @numbers.flat_map(batch => batch) == range_list(0, @finished)
  claim bytes_in(@waiting) <= @room

pub fn Batches.new(block_count: Size, room: Size) -> Batches { Batches { block_count, room } }

// Takes the file's next blocks. Returns a batch if they fill its room or end the file.
pub fn Batches.add(edit self, take blocks: List<Baskets>) -> List<Baskets>? {
  // No block is lost or repeated, and none is left waiting at the end.
  claim identical((result else []) + @waiting, old @waiting + old blocks)
  claim @finished + @waiting.size == old @finished + old @waiting.size + old blocks.size
  claim @waiting.size == 0 or @finished + @waiting.size < @block_count

  @waiting.append(blocks)
  if bytes_in(@waiting) <= @room and @finished + @waiting.size < @block_count { return none }
  @numbers.push(List.filled_by(@waiting.size, n => @finished + n))
  @finished += @waiting.size
  @waiting.take()
}
