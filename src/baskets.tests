import ./catalog { Catalog }
import ./lines { Separator, parse }

fn Baskets.lists(self) -> List<List<ProductId>> {
  var lists = List<List<ProductId>>(), start = 0
  for size in @sizes {
    lists.push(copy @products[start..start + size])
    start += size
  }

  lists
}

fn named_baskets(block: Lines, catalog: Catalog) -> List<List<Text>> {
  var baskets = Baskets.new()
  baskets.read(block)
  baskets.lists().map(basket => basket.map(id => "{catalog.name(id)}"))
}

fn baskets_in(text: Str, separator: Separator = :comma) -> List<List<Text>> {
  var catalog = Catalog.new(), block = parse(text, separator.byte, catalog)
  block.add_new_products(0, edit catalog)
  named_baskets(block, catalog)
}

test "a repeated product counts once" {
  expect baskets_in("çay,simit,çay, çay\nsimit,simit") == [["çay", "simit"], ["simit"]]
}

test "blanks, empty names and empty lines are ignored" {
  expect baskets_in("\n beyaz peynir\t,,çay ,\r\n\r\n , \n") == [["beyaz peynir", "çay"]]
  expect baskets_in("").is_empty()
}

test "a name may hold any separator but the chosen one" {
  expect baskets_in("süt 1,5 L;çay", :semicolon) == [["süt 1,5 L", "çay"]]
  expect baskets_in("a;b\tc,d", :tab) == [["a;b", "c,d"]]
  expect baskets_in("17  4 ", :space) == [["17", "4"]]
}

test "a later pass leaves out the products that it isn't given" {
  var catalog = Catalog.new()
  for name in ["b", "d"] { _ = catalog.find_or_add(name) }
  expect named_baskets(parse("a,d,c,b,d\na,c\nb", ',', catalog), catalog) == [["b", "d"], ["b"]]
}
