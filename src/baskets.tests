import ./catalog { Catalog }
import ./lines { Separator, parse }
import ./surveys { numbered }

fn Baskets.lists(self) -> List<List<ProductId>> {
  var lists = List<List<ProductId>>(), start = 0
  for n, size in @sizes {
    best_sellers =
      List.filled_by(64, id => u32(id)).filter(id => (@best_sellers[n] >> Int(id)) & 1 == 1)
    lists.push(best_sellers + @products[start..start + size])
    start += size
  }

  lists
}

fn named_baskets(block: Lines, catalog: Catalog) -> List<List<Text>> {
  var baskets = Baskets.new()
  baskets.read(block)
  baskets.lists().map(basket => basket.map(id => "{catalog.name(id)}"))
}

fn baskets_in(text: Str, separator: Separator = :comma) -> List<List<Text>> {
  var catalog = Catalog.new(), block = parse(text, separator.byte, catalog)
  block.add_new_products(0, edit catalog)
  named_baskets(block, catalog)
}

test "a repeated product counts once" {
  expect baskets_in("çay,simit,çay, çay\nsimit,simit") == [["çay", "simit"], ["simit"]]
}

test "blanks, empty names and empty lines are ignored" {
  expect baskets_in("\n beyaz peynir\t,,çay ,\r\n\r\n , \n") == [["beyaz peynir", "çay"]]
  expect baskets_in("").is_empty()
}

test "a name may hold any separator but the chosen one" {
  expect baskets_in("süt 1,5 L;çay", :semicolon) == [["süt 1,5 L", "çay"]]
  expect baskets_in("a;b\tc,d", :tab) == [["a;b", "c,d"]]
  expect baskets_in("17  4 ", :space) == [["17", "4"]]
}

test "a later pass leaves out the products that it isn't given" {
  var catalog = Catalog.new()
  for name in ["b", "d"] { _ = catalog.find_or_add(name) }
  expect named_baskets(parse("a,d,c,b,d\na,c\nb", ',', catalog), catalog) == [["b", "d"], ["b"]]
}

test "each basket is a sorted set, however long its line" (
  lines: List<List<u8>>,
  size: u8,
  step: u8,
) {
  // An odd step gives no repeats, and an even one gives some if the line is long enough.
  all_lines = lines + [List.filled_by(size, n => u8.wrap(n * Int(step)))]
  var baskets = Baskets.new()
  baskets.read(numbered([List.filled_by(256, id => u8(id))]))
  baskets.read(numbered(all_lines))
  sets = all_lines.map(line => Set.of(line.map(id => u32(id))).keys().sorted())
  expect baskets.lists() == sets.filter(set => not set.is_empty())
}

test "a list of any size around a number of lanes is sorted" {
  line = List.filled_by(each(0..70), n => u8(255 - n))
  var baskets = Baskets.new()
  baskets.read(numbered([line, [64]]))
  expect baskets.products == line.reversed().map(id => u32(id)) + [64]
}

test "packing loses nothing" (best_sellers: List<u64>, sizes: List<u16>, products: List<u32>) {
  baskets = Baskets { best_sellers, sizes: sizes.map(size => u32(size)), products }
  var unpacked = Baskets { best_sellers: [1], sizes: [1], products: [64] }
  unpacked.unpack(baskets.packed())
  expect unpacked == baskets
}

expect Numbers.of([1, 0xffff]).bytes() == 4 and Numbers.of([1, 0x1_0000]).bytes() == 8
