test "names that differ in any byte are different products" {
  var catalog = Catalog.new()
  names = ["ıhlamur", "Ihlamur", "ihlamur", "ıhlamur"]
  expect names.map(name => catalog.find_or_add(name)) == [0, 1, 2, 0]
  expect catalog.size() == 3 and catalog.name(1) == "Ihlamur"
  expect catalog.find("İhlamur") is none
}

test "a bad name is refused, and isn't added" {
  var catalog = Catalog.new()
  expect catalog.find_or_add(['s', 0xfc, 't']) fails :not_utf8  // This is "süt" in Windows-1254.
  expect catalog.find_or_add(each("a\tb", "a\rb", "\u{1b}[2J", "a\u{85}")) fails :control
  expect catalog.find_or_add("\"süt 1") fails :quoted
  expect catalog.size() == 0
}

test "it agrees with a plain list of names" (shapes: List<(u8, u8)>) {
  var catalog = Catalog.new(), model = List<Text>()
  for (size, position) in shapes {
    // These names are of many sizes, and are alike but for one byte.
    name = "a".repeat(position % 40) + "b" + "a".repeat(size % 40)
    expect catalog.find(name).map(id => Int(id)) == model.find(name)
    model.push_unique(name)
    id = catalog.find_or_add(name)
    expect model[id] == name and catalog.name(id) == name
  }
}
