fn line_of(product: Str, companion: Str, padding: Size, together: Size, hundredths: Size) -> Text {
  var out = List.filled(3 + product.size + companion.size + room_besides_names, u8('#'))
  (first, second) = (product + "!".repeat(padding), companion + "!".repeat(padding))
  end = write_line(
    edit out,
    3,
    (first.bytes, product.size),
    (second.bytes, companion.size),
    together,
    hundredths,
  )
  out[..end].utf8_lossy()
}

test "a line is what interpolation gives" (
  product: Text,
  companion: Text,
  padding: u8,
  together: Size,
  hundredths: Size,
) {
  expect line_of(product, companion, padding, together, hundredths)
    == "###{product}\t{companion}\t{together}\t{hundredths / 100}.{(hundredths % 100).zero_pad(2)}\n"
}

test "names and numbers of every size near a limit are written whole" {
  name = "a".repeat(each(31, 32, 33))
  number = each(0, 9, 10, 9999, 10_000)
  expect line_of(name, name, each(0, 1, 40), number, 100 * number + 7)
    == "###{name}\t{name}\t{number}\t{number}.07\n"
}
