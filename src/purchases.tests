import ./baskets { best_seller_count }
import ./best_seller_pairs
import ./narrowing { Interest, narrowed }
import ./surveys { numbered }

// Returns the shard's pairs, each as often as it comes up, and its products as their own partners.
fn pairs_of(blocks: [Baskets], shard: Int) -> List<(u32, u32)> {
  var purchases = Purchases.new(), pairs = List<(u32, u32)>()
  for number in 0..blocks.size {
    purchases.pick(blocks, number, shard)
    for purchase in purchases.list {
      partners = purchases.partners[purchase.first_partner..]
      expect partners.size >= Int(purchase.partner_count) + lanes
      for partner in partners[..purchase.partner_count] { pairs.push((purchase.owner, partner)) }
      pairs.push((purchase.owner, purchase.owner))
      for id in 0..64 {
        if (purchase.best_sellers >> id) & 1 == 1 { pairs.push((purchase.owner, u32(id))) }
      }
    }
  }

  together = best_seller_pairs.count(blocks)
  for owner in shard..best_seller_count by shard_count {
    for id in 0..=owner { pairs.grow_by(together[owner][id], (u32(owner), u32(id))) }
  }

  pairs.sorted()
}

// Lists the same in the plain way.
fn pairs_in(lines: [List<u8>], shard: Int) -> List<(u32, u32)> {
  var pairs = List<(u32, u32)>()
  for line in lines {
    basket = Set.of(line.map(id => u32(id))).keys()
    for owner in basket.filter(id => Int(id) % shard_count == shard) {
      for partner in basket.filter(id => id <= owner) { pairs.push((owner, partner)) }
    }
  }

  pairs.sorted()
}

test "each pair of each basket comes up once, in its owner's shard" (lines: List<List<u8>>) {
  blocks = [numbered(lines[..lines.size / 2]), numbered(lines[lines.size / 2..])]
  expect blocks.sum(block => block.best_sellers.size) == lines.count(line => not line.is_empty())
  for shard in 0..shard_count { expect pairs_of(blocks, shard) == pairs_in(lines, shard) }
}

test "a basket may span several words of starts, or end with one" {
  lines = [List.filled_by(each(63, 64, 65, 192), n => u8(64 + n)), [70, 86, 1], [2]]
  for shard in [0, 6, 15] {
    expect pairs_of([numbered(lines)], shard) == pairs_in(lines, shard)
  }
}

test "the best sellers are counted across words of baskets, and across jobs" {
  lines = List.filled_by(each(63, 64, 65, 200), n => [u8(n % 64), u8(n * n % 61), 63].list())
  blocks = lines.chunks(each(10, 1000)).map(some_lines => numbered(some_lines))
  for shard in 0..shard_count { expect pairs_of(blocks, shard) == pairs_in(lines, shard) }
}

test "narrowed baskets have every pair of interest" (
  lines: List<List<u8>>,
  choices: [Interest; 5],
) {
  interests = List.filled_by(256, id => choices[id % 5])
  block = narrowed(numbered(lines), interests)
  for shard in 0..shard_count {
    dealt = pairs_of([block], shard).filter(((owner, partner)) => partner < owner)
    expected = pairs_in(lines, shard).filter(pair => pair.1 < pair.0 and is_wanted(pair, interests))
    expect dealt.filter(pair => is_wanted(pair, interests)) == expected
    expect dealt.all(pair => pair.1 < best_seller_count or is_wanted(pair, interests))
  }
}

fn is_wanted(pair: (u32, u32), interests: [Interest]) -> Bool {
  both = [interests[pair.0], interests[pair.1]]
  both.has(:wanted) and not both.has(:ignored)
}
