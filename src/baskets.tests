import tasks
import ./catalog { Catalog }
import ./line_rules { Separator }
import ./lines { parse }
import ./surveys { numbered }

fn Baskets.lists(self) -> List<List<ProductId>> {
  var lists = List<List<ProductId>>()
  @each((bits, others) => {
    lists.push(List.filled_by(64, id => u32(id)).filter(id => (bits >> Int(id)) & 1 == 1) + others)
  })

  lists
}

fn named_baskets(block: Lines, catalog: Catalog) -> List<List<Text>> {
  Baskets.of(block).lists().map(basket => basket.map(id => "{catalog.name(id)}"))
}

fn baskets_in(text: Str, separator: Separator = :comma) -> List<List<Text>> {
  var catalog = Catalog.new(), block = parse(text, separator.byte, catalog)
  block.add_new_products(0, edit catalog)
  named_baskets(block, catalog)
}

test "a repeated product counts once" {
  expect baskets_in("çay,simit,çay, çay\nsimit,simit") == [["çay", "simit"], ["simit"]]
}

test "blanks, empty names and empty lines are ignored" {
  expect baskets_in("\n beyaz peynir\t,,çay ,\r\n\r\n , \n") == [["beyaz peynir", "çay"]]
  expect baskets_in("").is_empty()
}

test "a name may hold any separator but the chosen one" {
  expect baskets_in("süt 1,5 L;çay", :semicolon) == [["süt 1,5 L", "çay"]]
  expect baskets_in("a;b\tc,d", :tab) == [["a;b", "c,d"]]
  expect baskets_in("17  4 ", :space) == [["17", "4"]]
}

test "a later pass leaves out the products that it isn't given" {
  var catalog = Catalog.new()
  for name in ["b", "d"] { _ = catalog.find_or_add(name) }
  expect named_baskets(parse("a,d,c,b,d\na,c\nb", ',', catalog), catalog) == [["b", "d"], ["b"]]
}

test "each basket is a sorted set, however long its line" (
  lines: List<List<u8>>,
  size: u8,
  step: u8,
) {
  // An odd step gives no repeats, and an even one gives some if the line is long enough.
  all_lines = lines + [List.filled_by(size, n => u8.wrap(n * Int(step)))]
  sets = all_lines.map(line => Set.of(line.map(id => u32(id))).keys().sorted())
  expect numbered(all_lines).lists().sorted() == sets.filter(set => not set.is_empty()).sorted()
}

test "a list of any size around a number of lanes is sorted" {
  line = List.filled_by(each(0..70), n => u8(255 - n))
  expect numbered([line, [64]]).lists().flatten() == line.reversed().map(id => u32(id)) + [64]
}

test "ids of any size are kept whole" (ids: List<u32>, narrow_ids: List<u16>) {
  for own in [ids, narrow_ids.map(id => u32(id))] {
    var out: List<u32> = [1, 2]
    Baskets { best_sellers: [], products: Ids.of(own), size: 0, starts: [] }.copy_products(
      edit out,
      3,
    )
    expect out.starts_with(own) and out.size >= own.size + 3
  }
}

expect Ids.of([1, 0xffff]) is :narrow(_) and Ids.of([1, 0x1_0000]) is :wide(_)

// The budget goes by `bytes`, so nothing that a block leaves out may still take memory.
test "baskets take no more memory than they say" {
  filler = each("\n", ",", ",7", ",100", "\n7", "\n100", "\nunknown").repeat(each(0, 2000))
  var catalog = Catalog.new()
  for id in 0..=100 { _ = catalog.find_or_add("{id}") }
  block = parse("7,100{filler}", ',', catalog)
  (copies, scratch_bytes) = (400, 100_000)
  memory = copies * Baskets.of(block).bytes() + scratch_bytes
  expect tasks.isolated(
    limits: tasks.Limits { memory },
    () => List.filled_by(copies, _ => Baskets.of(block)).size,
  ) == copies
}
