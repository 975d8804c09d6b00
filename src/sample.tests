import ./surveys { decoys }

test "the sample is spread over the file" {
  expect batches(0).is_empty() and batches(1) == [[0]]
  expect batches(240).flatten().sorted() == [0, 48, 96, 144, 192]
  expect batches(1 << 30).flatten().size == max_blocks
}

test "the most popular products come first, and a bad name is left for the first pass" {
  var sample = Sample.new()
  for text in ["tuz,tuz,tuz,çay\nun,çay", "çay,un\nbad\tname"] {
    sample.add([lines.parse(text, ',', sample.catalog)])
  }

  ranked = sample.ranked()
  expect ranked.counts == [3, 2, 1]
  expect ["çay", "un", "tuz"].map(name => ranked.catalog.find(name)) == [0, 1, 2]
}

test "the rows take the pairs that are expected often enough" {
  var sample = Sample.new()
  sample.add([lines.parse(decoys(64) + "a,b,c\na,b,d\na,b,c\na,d\n", ',', sample.catalog)])

  // With the decoys there are 523 purchases, and 10 pairs. So in this many such blocks, a pair is
  // expected 20 times the product of its counts, which are 4, 3, 2 and 2.
  blocks = 523 * 523
  ranked = sample.ranked()
  expect ranked.forecast(blocks, 150.0) == Forecast { widths: [0, 1, 1, 1], other_pairs: 650.0 }
  expect ranked.forecast(blocks, 100.0).widths == [0, 1, 2, 2]
  expect ranked.forecast(blocks, 300.0) == Forecast { widths: [0, 0, 0, 0], other_pairs: 1210.0 }
}
