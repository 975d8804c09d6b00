import ./catalog { Catalog }
import ./lines { Separator, parse }

// Returns the latest block's baskets, as lists of names.
fn Reader.named_baskets(self, catalog: Catalog) -> List<List<Text>> {
  var baskets = List<List<Text>>()
  @each_purchase(0, (basket, at) => {
    if at == 0 { baskets.push(basket.map(id => "{catalog.name(id)}")) }
  })

  baskets
}

fn baskets_in(block: Str, separator: Separator = :comma) -> List<List<Text>> {
  var reader = Reader.new(1), catalog = Catalog.new()
  var parsed = lines.parse(block, separator.byte, catalog)
  parsed.add_new_products(0, edit catalog)
  reader.read([parsed])
  baskets = reader.named_baskets(catalog)
  expect reader.basket_count() == baskets.size
  baskets
}

test "a repeated product counts once" {
  expect baskets_in("çay,simit,çay, çay\nsimit,simit") == [["çay", "simit"], ["simit"]]
}

test "blanks, empty names and empty lines are ignored" {
  expect baskets_in("\n beyaz peynir\t,,çay ,\r\n\r\n , \n") == [["beyaz peynir", "çay"]]
  expect baskets_in("").is_empty()
}

test "a name may hold any separator but the chosen one" {
  expect baskets_in("süt 1,5 L;çay", :semicolon) == [["süt 1,5 L", "çay"]]
  expect baskets_in("a;b\tc,d", :tab) == [["a;b", "c,d"]]
  expect baskets_in("17  4 ", :space) == [["17", "4"]]
}

test "a later pass leaves out the products that it isn't given" {
  var reader = Reader.new(1), catalog = Catalog.new()
  for name in ["b", "d"] { _ = catalog.find_or_add(name) }
  reader.read([lines.parse("a,d,c,b,d\na,c\nb", ',', catalog)])
  expect reader.named_baskets(catalog) == [["b", "d"], ["b"]]
}

test "each product of each basket is visited once, by its own shard" (lines: List<List<u8>>) {
  var reader = Reader.new(max_shards), catalog = Catalog.new()
  for id in 0..256 { _ = catalog.find_or_add("{id}") }
  block = lines.map(line => line.map(id => "{id}").join(",")).join("\n")
  reader.read([parse(block, ',', catalog)])

  baskets = lines.map(line => Set.of(line.map(id => u32(id))).keys().sorted())
  for shard in 0..max_shards {
    var visited = List<(List<u32>, u32)>(), expected = List<(List<u32>, u32)>()
    reader.each_purchase(shard, (basket, at) => visited.push((copy basket, basket[at])))
    for basket in baskets {
      for id in basket.filter(id => Int(id) % max_shards == shard) { expected.push((basket, id)) }
    }

    expect visited == expected
  }
}
