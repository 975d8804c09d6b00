// Returns each line's names.
fn Lines.names(self, catalog: Catalog) -> List<List<Text>> {
  List.filled_by(@ends.size, line => {
    fields = @products[if line == 0 { 0 } else { @ends[line - 1] }..@ends[line]]
    fields.filter(id => id != unknown).map(id => "{catalog.name(id)}")
  })
}

test "it splits as a plain parser would, wherever the 64-byte steps fall" (choices: List<u8>) {
  parts = ["a", "ç", " ", ",", "\n", "\r\n", "uzun bir ürün adı"]
  text = choices.map(choice => "{parts[Int(choice) % parts.size]}").join("").repeat(40)
  expected = text.lines().map(line => {
    line.split(',').map(name => "{name.trim()}").filter(name => not name.is_empty())
  })

  // The names are new the first time, and can take the shortcut the second.
  var catalog = Catalog.new()
  for _ in 0..2 {
    var lines = parse(text, ',', catalog)
    lines.add_new_products(0, edit catalog)
    expect lines.names(catalog) == expected
  }
}

test "no padding around a name makes it another product" (before: List<u8>, after: List<u8>) {
  paddings = [" ", "\t", "\r", "\u{feff}"]
  name = each("", "çay", "\u{fefb}", "büyük boy çikolatalı gofret paketi")
  field = before.map(choice => paddings[choice % 4]).join("")
    + name
    + after.map(choice => paddings[choice % 4]).join("")

  // A carriage return between two names is refused, so such a field gets a line to itself.
  between = if field.contains("\r") { ",\n," } else { "," }
  var catalog = Catalog.new(), lines = parse("{field}{between}{field}\n".repeat(20), ',', catalog)
  lines.add_new_products(0, edit catalog)
  expect lines.names(catalog).flatten() == List.filled(if name == "" { 0 } else { 40 }, "{name}")
}

test "there's room for the pending fields, even with nothing but separators" {
  text = ",".repeat(each(0..64)) + "a" + each(",", "\n").repeat(1000) + "a"
  var catalog = Catalog.new()
  _ = catalog.find_or_add("a")
  expect parse(text, ',', catalog).names(catalog).flatten() == ["a", "a"]
}

test "a name that only begins like a known one is new" {
  known = "a".repeat(each(1, 8, 30, 31, 32, 33))
  var catalog = Catalog.new()
  _ = catalog.find_or_add(known)
  text = "{known},{known}{each("a", "\u{0}")},{",".repeat(200)}"
  expect parse(text, ',', catalog).products[..2] == [0, unknown]
}
