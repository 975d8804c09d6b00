import ./surveys { numbered, picked }

test "the chunks have each pair once, with its bucket" (
  lines: List<List<u8>>,
  width: u8,
  extra: u8,
) {
  // The last basket has more pairs than a chunk, and more partners than there are lanes.
  baskets = lines + [List.filled_by(200, id => u8(id))]
  widths = List.filled_by(100, id => min(u32(id), u32(width)))
  shard = Int(extra) % shard_count
  layout = by_shard(widths, row_buckets(widths) + 2 + extra)[shard]

  var expected = List<(u32, u32, u32)>(), found = List<(u32, u32, u32)>()
  purchases = picked(numbered(baskets, 64), shard)
  for purchase in purchases.list {
    for partner in purchases.partners[purchase.first_partner..][..purchase.partner_count] {
      expected.push((purchase.owner, partner, layout.bucket_of(purchase.owner, partner)))
    }
  }

  var chunk = PairChunk {}, progress = layout.start(purchases)
  while progress.purchases < purchases.list.size {
    for at in 0..layout.next_chunk(purchases, edit progress, edit chunk, true) {
      found.push((chunk.owners[at], chunk.partners[at], chunk.buckets[at]))
    }
  }

  expect found == expected and found.all(((_, _, bucket)) => bucket < layout.size)
}

test "a pair in a row has its bucket to itself" {
  widths = List.filled_by(60, id => u32(min(id, 5)))
  layout = by_shard(widths, row_buckets(widths) + 2)[1]
  var pairs_in = Map<u32, Int>()
  for owner in 1..100 by shard_count {
    for partner in 0..owner {
      pairs_in.increment(layout.bucket_of(u32(64 + owner), u32(64 + partner)))
    }
  }

  for bucket in 0..16 { expect pairs_in.get(u32(bucket)) == 1 }
}

test "any pair has a bucket" (owner: u32, partner: u32, size: BucketCount) {
  expect by_shard([], size)[0].bucket_of(owner, partner) < size
}
