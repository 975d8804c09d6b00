// Exact counts for the survivors in one shard's rows of buckets.
//
// Such a pair has its bucket to itself, so it needs no key. Its counter is found by counting the
// busy buckets before its own, and takes two bytes where a slot of the table takes eight.
import ./bits { each_bit, low_bits, set_before, set_before_within_word }
import ./buckets { BusyBuckets }
import ./exact_counts { ExactCounts, bytes_each }
import ./layout { Row }

pub type RowCounts {
  pub readonly end: u32,   // The buckets below this are covered. The rest are left to the table.
  busy_before: List<u32>,  // For each word of the buckets' bits.
  counts: ExactCounts,
}

// Whether these counters are numbered by these bits.
pub spec fn RowCounts.is_for(self, busy: BusyBuckets) -> Bool {
  @end <= busy.layout.rows_end() and every word in 0..@busy_before.size {
    @busy_before[word] == set_before(busy.words, 64 * word)
  }
}

pub spec fn RowCounts.value(self, counter: Int) -> Int { @counts.value(counter) }

// The count of a bucket that's busy and covered.
pub spec fn RowCounts.count_of(self, bucket: Int, busy: BusyBuckets) -> Int {
  @value(set_before(busy.words, bucket))
}

pub proof fn no_two_survivors_share_a_counter(busy: BusyBuckets, a: Int, b: Int) {
  claim if busy.is_set(a) and busy.is_set(b) and a != b {
    set_before(busy.words, a) != set_before(busy.words, b)
  }
}

// Covers as many of the rows' buckets as fit in `room` bytes.
pub simd fn RowCounts.new(busy: BusyBuckets, room: Size) -> RowCounts {
  claim result.bytes() <= room
  claim result.is_for(busy)
  claim every counter: Int { result.value(counter) == 0 }

  var busy_before = List<u32>(), total = 0, end = 0
  while end < busy.layout.rows_end() {
    invariant total == set_before(busy.words, end)
      and end == min(64 * busy_before.size, busy.layout.rows_end())
    invariant every word in 0..busy_before.size {
      busy_before[word] == set_before(busy.words, 64 * word)
    }

    step = min(Int(busy.layout.rows_end()) - end, 64)
    more = (busy.word(u32(end)) & low_bits(step)).count_ones()
    proof set_before_within_word(busy.words, end / 64, step)
    if bytes_for(busy_before.size + 1, total + more) > room { break }
    busy_before.push(u32(total))
    total += more
    end += step
  }

  busy_before.shrink_to_fit()
  RowCounts { end: u32(end), busy_before, counts: ExactCounts.new(total) }
}

fn bytes_for(words: Size, counters: Size) -> Int { 4 * words + bytes_each * counters }

pub fn RowCounts.bytes(self) -> Size { bytes_for(@busy_before.size, @counts.size()) }

// Returns how many busy buckets come before this one, which has to be covered.
inline fn RowCounts.counter_of(self, bucket: u32, busy: BusyBuckets) -> u32 {
  claim if @is_for(busy) { result == set_before(busy.words, bucket) }

  earlier = busy.word(bucket) & low_bits(bucket & 63)
  proof set_before_within_word(busy.words, bucket >> 6, bucket & 63)
  @busy_before[bucket >> 6] + u32(earlier.count_ones())
}

// Returns the counter of a bucket that's busy and covered, and starts to fetch it.
pub inline fn RowCounts.fetch_counter(self, bucket: u32, busy: BusyBuckets) -> u32 {
  counter = @counter_of(bucket, busy)
  @counts.prefetch(counter)
  counter
}

pub inline fn RowCounts.increment_each(edit self, counters: [u32]) {
  claim every counter: u32 {
    @value(counter) == (old self).value(counter) + counters.count_of(counter)
  }

  claim @end == old @end and @busy_before == old @busy_before

  for counter in counters { @counts.add(counter, 1) }
}

// Visits the covered survivors at one position in each of these rows, as the row's index and a
// count. They're far apart, so each loop fetches what the next one reads.
pub inline fn RowCounts.each_in_column(
  self,
  rows: [Row],
  position: u32,
  busy: BusyBuckets,
  visit: fn(Int, Size),
) {
  var counters = [u32(0); 64]
  for first in 0..rows.size by 64 {
    some_rows = rows[first..].first_items(64)
    for row in some_rows {
      busy.prefetch(row.start + position)
      @busy_before.prefetch((row.start + position) >> 6)
    }

    var found: u64 = 0
    for k, row in some_rows {
      found |= u64(Int((row.start + position < @end) & busy.has(row.start + position))) << k
    }

    each_bit(found, k => {
      counters[k] = @fetch_counter(some_rows[k].start + position, busy)
    })

    each_bit(found, k => visit(first + Int(k), @counts.get(counters[k])))
  }
}

// Visits the covered survivors among these buckets, as a position among them and a count.
pub inline fn RowCounts.each_in(
  self,
  start: u32,
  size: u32,
  busy: BusyBuckets,
  visit: fn(u32, Size),
) {
  end = min(start + size, @end)
  if start >= end { return }
  var counter = @counter_of(start, busy)
  busy.each_in(start, end, bucket => {
    visit(bucket - start, @counts.get(counter))
    counter += 1
  })
}
