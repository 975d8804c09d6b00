// Why a search of the exact table finds each pair, even after others have been removed. This is all
// for proofs.
part of pair_table

spec fn holds(word: u64, packing: Packing, pair: Pair) -> Bool {
  word != 0 and packing.pair_in(word) == pair
}

spec fn lacks(words: [u64], packing: Packing, pair: Pair) -> Bool {
  every at in 0..words.size { not holds(words[at], packing, pair) }
}

// The pair's word, or else 0.
spec fn word_of(words: [u64], packing: Packing, pair: Pair) -> u64 {
  opaque

  claim if result == 0 {
    lacks(words, packing, pair)
  } else {
    words.has(result) and holds(result, packing, pair)
  }

  at = words.find_where(word => holds(word, packing, pair)) else return 0
  words[at]
}

// Whether a search that starts at `from` passes `at` before it gets to `to`.
spec fn is_on_the_way(from: Int, at: Int, to: Int) -> Bool {
  if from <= to { from <= at < to } else { from <= at or at < to }
}

spec fn home_of(pair: Pair, slot_count: Int) -> Int {
  opaque

  claim 0 <= result < max(slot_count, 1)

  if 0 <= slot_count <= 1 << 56 { home_slot(pair, slot_count) } else { 0 }
}

spec fn search_reaches(words: [u64], packing: Packing, pair: Pair, end: Int) -> Bool {
  every at in 0..words.size {
    if is_on_the_way(home_of(pair, words.size), at, end) {
      words[at] != 0 and packing.pair_in(words[at]) != pair
    }
  }
}

spec fn search_ends_at(words: [u64], packing: Packing, pair: Pair, end: Int) -> Bool {
  0 <= end < words.size
    and search_reaches(words, packing, pair, end)
    and (words[end] == 0 or packing.pair_in(words[end]) == pair)
}

// Whether an empty slot at `gap` would hide the word at `at` from a search.
spec fn would_hide(words: [u64], packing: Packing, gap: Int, at: Int) -> Bool {
  0 <= at < words.size
    and words[at] != 0
    and is_on_the_way(home_of(packing.pair_in(words[at]), words.size), gap, at)
}

spec fn has_no_pair_twice(words: [u64], packing: Packing) -> Bool {
  every a in 0..words.size {
    every b in 0..words.size {
      if words[a] != 0 and holds(words[b], packing, packing.pair_in(words[a])) { a == b }
    }
  }
}

spec fn is_searchable(words: [u64], packing: Packing) -> Bool {
  has_no_pair_twice(words, packing) and every at in 0..words.size {
    every gap in 0..words.size { words[gap] != 0 or not would_hide(words, packing, gap, at) }
  }
}

proof fn writing_where_found(words: [u64], packing: Packing, at: Int, word: u64) {
  require word != 0,
    is_searchable(words, packing),
    search_ends_at(words, packing, packing.pair_in(word), at)
  claim words[at] == word_of(words, packing, packing.pair_in(word))
  claim is_searchable(words.with_item_at(at, word), packing)
  claim every pair: Pair {
    word_of(words.with_item_at(at, word), packing, pair)
      == if pair == packing.pair_in(word) { word } else { word_of(words, packing, pair) }
  }
}

// `after` has no new words, and has lost none that's due below `end`.
spec fn keeps_due(before: [u64], after: [u64], packing: Packing, end: Int) -> Bool {
  (every word in after { word == 0 or before.has(word) }) and every word in before {
    word == 0 or packing.pair_in(word).due >= end or after.has(word)
  }
}

proof fn same_words(before: [u64], after: [u64], packing: Packing, end: Int) {
  require has_no_pair_twice(before, packing), keeps_due(before, after, packing, end)
  require every word in after { word == 0 or packing.pair_in(word).due < end }
  claim every pair: Pair {
    word_of(after, packing, pair) == if pair.due < end { word_of(before, packing, pair) } else { 0 }
  }
}

// A sweep that started at `gap` has got as far as `last`. No search passes the gap, and the words
// since the gap are due below `end`, and can be found.
spec fn is_swept(words: [u64], packing: Packing, gap: Int, last: Int, end: Int) -> Bool {
  opaque

  0 <= gap < words.size
    and 0 <= last < words.size
    and words[gap] == 0
    and has_no_pair_twice(words, packing)
    and every at in 0..words.size {
      not would_hide(words, packing, gap, at)
        and if words[at] != 0 and (at == last or is_on_the_way(gap, at, last)) {
          packing.pair_in(words[at]).due < end and every other in 0..words.size {
            words[other] != 0 or not would_hide(words, packing, other, at)
          }
        }
    }
}

proof fn sweep_starts(words: [u64], packing: Packing, gap: Int, end: Int) {
  require is_searchable(words, packing), 0 <= gap < words.size, words[gap] == 0
  claim is_swept(words, packing, gap, gap, end)
}

proof fn sweep_takes_out(words: [u64], packing: Packing, gap: Int, last: Int, at: Int, end: Int) {
  require is_swept(words, packing, gap, last, end), 0 <= at < words.size, at != gap
  require at == if last + 1 == words.size { 0 } else { last + 1 }
  claim is_swept(words.with_item_at(at, 0), packing, gap, at, end)
  claim not would_hide(words, packing, gap, at)
  claim words[at] == 0 or lacks(words.with_item_at(at, 0), packing, packing.pair_in(words[at]))
}

// The word was taken from `at`, so its search ends there at the latest.
proof fn sweep_puts_back(
  words: [u64],
  packing: Packing,
  gap: Int,
  at: Int,
  end: Int,
  slot: Int,
  word: u64,
) {
  require is_swept(words, packing, gap, at, end), 0 <= at < words.size, at != gap, words[at] == 0
  require word != 0, packing.pair_in(word).due < end, lacks(words, packing, packing.pair_in(word))
  require not is_on_the_way(home_of(packing.pair_in(word), words.size), gap, at)
  require search_ends_at(words, packing, packing.pair_in(word), slot)
  claim words[slot] == 0 and is_swept(words.with_item_at(slot, word), packing, gap, at, end)
}

proof fn sweep_ends(words: [u64], packing: Packing, gap: Int, last: Int, end: Int) {
  require is_swept(words, packing, gap, last, end)
  require gap == if last + 1 == words.size { 0 } else { last + 1 }
  claim is_searchable(words, packing)
  claim every word in words { word == 0 or packing.pair_in(word).due < end }
}
