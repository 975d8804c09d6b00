// Keeps the first batches of baskets in memory, as far as the allowance has room to spare, so that
// the second pass needn't parse them again.
import ./baskets { Baskets }

pub type Kept { batches: Deque<List<Baskets>> = Deque(), pub readonly bytes: Size = 0, room: Size }

pub fn Kept.new(room: Size) -> Kept { Kept { room } }

// Keeps the file's next batch, if it fits and all the earlier ones did.
pub fn Kept.offer(edit self, take batch: List<Baskets>) {
  if @bytes + bytes_in(batch) > @room {
    @room = 0
  } else {
    @bytes += bytes_in(batch)
    @batches.push_back(batch)
  }
}

// Forgets the last batches, until the rest fit.
pub fn Kept.trim(edit self, room: Size) {
  while @bytes > room and @batches.pop_back() is some(batch) { @bytes -= bytes_in(batch) }
}

// Gives up the batches in order, and then returns none.
pub fn Kept.next(edit self) -> List<Baskets>? {
  batch = try @batches.pop_front()
  @bytes -= bytes_in(batch)
  batch
}

fn bytes_in(batch: [Baskets]) -> Size { batch.sum(block => block.bytes()) }
