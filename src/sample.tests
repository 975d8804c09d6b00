test "the sample is spread over the file" {
  expect batches(0).is_empty() and batches(1) == [[0]]
  expect batches(300).flatten().sorted() == [0, 60, 120, 180, 240]
  expect batches(1 << 30).flatten().size == max_blocks
}

test "the most popular products come first, and a bad name is left for the first pass" {
  var sample = Sample.new()
  for text in ["tuz,tuz,tuz,çay\nun,çay", "çay,un\nbad\tname"] {
    sample.add([lines.parse(text, ',', sample.catalog)])
  }

  ranked = sample.ranked()
  expect ranked.counts == [3, 2, 1]
  expect ["çay", "un", "tuz"].map(name => ranked.catalog.find(name)) == [0, 1, 2]
}
