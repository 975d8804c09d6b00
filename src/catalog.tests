test "names that differ in any byte are different products" {
  var catalog = Catalog.new()
  names = ["ıhlamur", "Ihlamur", "ihlamur", "ıhlamur"]
  expect names.map(name => catalog.find_or_add(name)) == [0, 1, 2, 0]
  expect catalog.size() == 3 and catalog.name(1) == "Ihlamur"
  expect catalog.find("İhlamur") is none
}

test "a bad name is refused, and isn't added" {
  var catalog = Catalog.new()
  expect catalog.find_or_add(['s', 0xfc, 't']) fails :not_utf8  // This is "süt" in Windows-1254.
  expect catalog.find_or_add(each("a\tb", "a\rb", "\u{1b}[2J", "a\u{85}")) fails :control
  expect catalog.find_or_add("\"süt 1") fails :quoted
  expect catalog.size() == 0
}

test "it agrees with a plain list of names" (shapes: List<(u8, u8)>) {
  var catalog = Catalog.new(), model = List<Text>()
  for (size, position) in shapes {
    // These names are of many sizes, and are alike but for one byte.
    name = "a".repeat(position % 40) + "b" + "a".repeat(size % 40)
    expect catalog.find(name).map(id => Int(id)) == model.find(name)
    model.push_unique(name)
    id = catalog.find_or_add(name)
    expect model[id] == name and catalog.name(id) == name
  }
}

test "two names with the same slot and the same tag are told apart" {
  (one, other) = ("ürün 195546", "ürün 335002")
  var catalog = Catalog.new()
  expect tag_of(hash_of(one)) == tag_of(hash_of(other))
  expect (hash_of(one) ^ hash_of(other)) % initial_slots == 0
  expect catalog.find_or_add(one) == 0 and catalog.find(other) is none
  expect catalog.find_or_add(other) == 1 and catalog.find(one) == 0
}

test "every name is still found after the table has grown many times" {
  var catalog = Catalog.new()
  for id in 0..5000 { expect catalog.find_or_add("{id}") == u32(id) }
  for id in 0..5000 { expect catalog.find("{id}") == u32(id) }
}

test "finding many names gives the same as finding each" (text: List<u8>, known: u8) {
  var catalog = Catalog.new(), ids: List<ProductId> = [7]
  for digit in 0..Int(known) % 10 { _ = catalog.find_or_add("{digit}") }
  digits = text.map(byte => "{byte}").join("").repeat(10)
  catalog.find_all(
    digits,
    List.filled_by(digits.size, at => Span { start: u32(at), end: u32(at + 1) }),
    edit ids,
  )
  expect ids[0] == 7 and ids[1..] == digits.bytes.map(digit => catalog.find([digit]) else unknown)
}
