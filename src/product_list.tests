fn list_of(text: Str, separator: u8 = ',') -> ProductList {
  var list = ProductList.new()
  for line in text.split('\n') { list.add_line(line, separator) }
  list
}

test "padding, empty names, blank lines and repeated lines change nothing" {
  plain = list_of("simit,fırın\nlimon")
  expect plain.listings.size == 2
  expect list_of("\u{feff} simit\t,, \u{feff}fırın\r\n\n , \n,limon,\nsimit,fırın,\nlimon") == plain
  expect list_of(" simit  fırın \nlimon ", ' ') == plain
  expect list_of("simit\t\tfırın\n\tlimon", '\t') == plain
}

test "categories are compared byte for byte, and may have a product's name" {
  list = list_of("çay,çay\nkahve,çay\nıhlamur,Çay\nlimon")
  expect list.listings.values().map(listing => listing.category) == [0, 0, 1, none]
}

test "a line can't have more than two names, even if they're the same" {
  expect list_of(each("limon,meyve,sebze", "çay,çay,çay")) fails :too_many_names
}

test "a name that baskets refuse is refused as a product or as a category" {
  before = each("", "simit,")
  expect list_of("{before}a\rb") fails :control
  expect list_of("{before}\"a\"") fails :quoted
  var list = ProductList.new()
  expect list.add_line(concat([before, [0xfc]]), ',') fails :not_utf8
}

test "a product can't change its category, gain one or lose one" {
  expect list_of(
    each("simit,fırın\nsimit,tatlı", "simit\nsimit,fırın", "simit,fırın\nsimit")
  ) fails :other_category
}
