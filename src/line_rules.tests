test "a stray return is found wherever the 64-byte steps fall" {
  before = " ".repeat(each(0..70)) + "\r\n\ra,b\r\r\n"
  after = each("", "\n".repeat(70))
  expect lines_before_stray_return("{before}a,b\r{after}", ',') is none
  expect lines_before_stray_return("{before}a,\rb{after}", ',') == 2
}
