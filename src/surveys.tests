// Prepares the input of the tests of the passes.
import ./catalog { Catalog }
import ./first_pass { FirstPass, Survey }
import ./layout
import ./lines { Lines }
import ./sample { Sample }

// Parses baskets whose products are named by their ids.
pub fn numbered(baskets: [List<u8>]) -> Lines {
  var catalog = Catalog.new()
  for id in 0..256 { _ = catalog.find_or_add("{id}") }
  lines.parse(baskets.map(basket => basket.map(id => "{id}").join(",")).join("\n"), ',', catalog)
}

// The first block is the sample.
pub fn survey_of(blocks: [Text], min_count: Int, scattered_buckets: Size = 100) -> Survey {
  var sample = Sample.new()
  for block in blocks.first_items(1) { sample.add([lines.parse(block, ',', sample.catalog)]) }
  ranked = sample.ranked()
  widths = ranked.forecast(1, 1.0).widths
  layouts = layout.by_shard(widths, layout.row_buckets(widths) + scattered_buckets)
  var pass = FirstPass.new(ranked.catalog, layouts, min_count)
  for block in blocks { pass.add([lines.parse(block, ',', pass.catalog)]) }
  pass.finish()
}
