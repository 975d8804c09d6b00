// Keeps the first batches of baskets in memory, as far as the allowance has room to spare, so that
// the second pass needn't parse them again.
import ./baskets { Baskets, bytes_in }

pub type Kept {
  batches: Deque<List<Baskets>> = Deque(),
  pub readonly bytes: Size = 0,
  room: Size,
  has_skipped: Bool = false,
}
  // The kept baskets stay in their room.
  claim @bytes == @batches.items().sum(batch => bytes_in(batch)) and @bytes <= @room

pub fn Kept.new(room: Size) -> Kept { Kept { room } }

// Keeps the file's next batch, if it fits and all the earlier ones did.
pub fn Kept.add_if_it_fits(edit self, take batch: List<Baskets>) {
  // A gap would have the second pass count one batch twice, and miss another.
  claim identical(
    @batches.items(),
    (old @batches).items() + if @has_skipped { [] } else { [batch] },
  )
  claim @has_skipped == (old @has_skipped or old @bytes + bytes_in(batch) > @room)
  claim @room == old @room

  if @has_skipped or @bytes + bytes_in(batch) > @room {
    @has_skipped = true
  } else {
    @bytes += bytes_in(batch)
    @batches.push_back(batch)
  }
}

// Forgets the last batches, until the rest fit.
pub fn Kept.trim(edit self, room: Size) {
  claim @bytes <= room and @batches.items().is_prefix_of((old @batches).items())

  while @bytes > room and @batches.pop_back() is some(batch) { @bytes -= bytes_in(batch) }
}

// Gives up the batches in order, and then returns none.
pub fn Kept.next(edit self) -> List<Baskets>? {
  claim if result is some(batch) {
    (old @batches).items() == [batch] + @batches.items()
  } else {
    (old @batches).size == 0
  }

  batch = try @batches.pop_front()
  @bytes -= bytes_in(batch)
  batch
}
