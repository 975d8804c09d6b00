fn ShortNames.find(self, name: Str) -> u32? {
  key = key_of("{name},{"x".repeat(key_bytes)}", name.size)
  [u32(@guess(@fetch_slot(key))), @second_guess(key)].filter(guess => @is_right(guess, key)).min()
}

test "most short names are found, and none is taken for another" {
  var shortcut = ShortNames.new(), found = 0
  expect shortcut.find("") is none and shortcut.find("ürün 0") is none
  for id in 0..70_000 { shortcut.add(u32(id), "ürün {id}") }
  for id in 0..71_000 {
    if shortcut.find("ürün {id}") is some(guess) {
      expect guess == u32(id)
      found += 1
    }
  }

  expect 60_000 < found <= max_products
}

test "a name is only found if it's shorter than a key" {
  size = each(1..40)
  var shortcut = ShortNames.new()
  shortcut.add(0, "a".repeat(size))
  for other in 0..40 {
    expect (shortcut.find("a".repeat(other)) == 0) == (other == size and size < key_bytes)
  }
}
