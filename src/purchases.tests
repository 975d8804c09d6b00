import ./surveys { numbered }

fn Purchases.of_shard(self, shard: Int) -> List<(u32, List<u32>)> {
  var visited = List<(u32, List<u32>)>()
  @each(shard, (owner, partners) => visited.push((owner, copy partners)))
  visited
}

// Lists the same in the plain way.
fn purchases_in(lines: [List<u8>], shard: Int) -> List<(u32, List<u32>)> {
  lines.flat_map(line => {
    basket = Set.of(line.map(id => u32(id))).keys().sorted()
    basket
      .filter(owner => Int(owner) % shard_count == shard)
      .map(owner => (owner, basket.filter(id => id < owner)))
  })
}

test "each product of each basket is visited once, by its own shard" (lines: List<List<u8>>) {
  var purchases = Purchases.new()
  purchases.read([numbered(lines), numbered(lines), numbered(lines)], none)
  purchases.read([numbered(lines[..lines.size / 2]), numbered(lines[lines.size / 2..])], none)
  expect purchases.basket_count() == lines.count(line => not line.is_empty())
  for shard in 0..shard_count {
    expect purchases.of_shard(shard) == purchases_in(lines, shard)
  }
}

test "only the pairs of interest are dealt" (lines: List<List<u8>>, choices: [Interest; 5]) {
  interests = List.filled_by(256, id => choices[id % 5])
  var purchases = Purchases.new()
  purchases.read([numbered(lines)], interests[..])
  for shard in 0..shard_count {
    expected = purchases_in(lines, shard).map(((owner, partners)) => {
      (
        owner,
        partners.filter(partner => {
          both = [interests[owner], interests[partner]]
          both.has(:wanted) and not both.has(:ignored)
        }),
      )
    })

    expect purchases.of_shard(shard) == expected.filter(((_, partners)) => not partners.is_empty())
  }
}
