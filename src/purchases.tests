import ./surveys { numbered }

// Returns the shard's pairs, each as often as it was dealt, and its products as their own partners.
fn Purchases.pairs(self, shard: Int) -> List<(u32, u32)> {
  var pairs = List<(u32, u32)>()
  @each_with_partners(shard, (owner, partners, count) => {
    expect partners.size >= count + lanes
    for partner in partners[..count] { pairs.push((owner, partner)) }
  })

  @each_with_best_sellers(shard, (owner, bits, _) => {
    pairs.push((owner, owner))
    for id in 0..64 {
      if (bits >> id) & 1 == 1 { pairs.push((owner, u32(id))) }
    }
  })

  @each_best_seller(shard, (owner, together) => {
    for id, count in together { pairs.grow_by(count, (owner, u32(id))) }
  })

  pairs.sorted()
}

// Lists the same in the plain way.
fn pairs_in(lines: [List<u8>], shard: Int) -> List<(u32, u32)> {
  var pairs = List<(u32, u32)>()
  for line in lines {
    basket = Set.of(line.map(id => u32(id))).keys()
    for owner in basket.filter(id => Int(id) % shard_count == shard) {
      for partner in basket.filter(id => id <= owner) { pairs.push((owner, partner)) }
    }
  }

  pairs.sorted()
}

test "each pair of each basket is visited once, by its owner's shard" (lines: List<List<u8>>) {
  var purchases = Purchases.new()
  purchases.read([numbered(lines), numbered(lines), numbered(lines)], none)
  purchases.read([numbered(lines[..lines.size / 2]), numbered(lines[lines.size / 2..])], none)
  expect purchases.basket_count() == lines.count(line => not line.is_empty())
  for shard in 0..shard_count { expect purchases.pairs(shard) == pairs_in(lines, shard) }
}

test "the best sellers are counted across words of baskets" {
  lines = List.filled_by(each(63, 64, 65, 200), n => [u8(n % 64), u8(n * n % 61), 63].list())
  var purchases = Purchases.new()
  purchases.read([numbered(lines)], none)
  for shard in 0..shard_count { expect purchases.pairs(shard) == pairs_in(lines, shard) }
}

test "every pair of interest is dealt" (lines: List<List<u8>>, choices: [Interest; 5]) {
  interests = List.filled_by(256, id => choices[id % 5])
  var purchases = Purchases.new()
  purchases.read([numbered(lines)], interests[..])
  for shard in 0..shard_count {
    dealt = purchases.pairs(shard).filter(((owner, partner)) => partner < owner)
    expected = pairs_in(lines, shard).filter(pair => pair.1 < pair.0 and is_wanted(pair, interests))
    expect dealt.filter(pair => is_wanted(pair, interests)) == expected
    expect dealt.all(pair => pair.1 < best_seller_count or is_wanted(pair, interests))
  }
}

fn is_wanted(pair: (u32, u32), interests: [Interest]) -> Bool {
  both = [interests[pair.0], interests[pair.1]]
  both.has(:wanted) and not both.has(:ignored)
}
