// Prepares the input of the tests of the passes.
import ./baskets { Baskets }
import ./catalog { Catalog }
import ./first_pass { FirstPass, Parsed }
import ./layout
import ./lines
import ./purchases { Purchases }
import ./sample { Sample }
import ./survey { Survey }

// Returns baskets whose products have these ids, plus `offset`.
pub fn numbered(baskets: [List<u8>], offset: Size = 0) -> Baskets {
  var catalog = Catalog.new()
  for id in -offset..256 { _ = catalog.find_or_add("{id}") }
  text = baskets.map(basket => basket.map(id => "{id}").join(",")).join("\n")
  Baskets.of(lines.parse(text, ',', catalog))
}

// Returns baskets that make this many products the best sellers, to keep others from being.
pub fn decoys(count: Size) -> Text { List.filled_by(count, n => "~{n}\n".repeat(8)).join("") }

// The sample is the first block, and some decoys that aren't in the file.
pub fn survey_of(
  blocks: [Text],
  min_count: Int,
  scattered_buckets: Size = 100,
  decoy_count: Size = 0,
  strips: Size = 20,
) -> Survey {
  var sample = Sample.new()
  sample.add([lines.parse(decoys(decoy_count), ',', sample.catalog)])
  for block in blocks.first_items(1) { sample.add([lines.parse(block, ',', sample.catalog)]) }
  ranked = sample.ranked()
  widths = ranked.forecast(1 << 30, 1.0).widths
  layouts = layout.by_shard(widths, layout.row_buckets(widths) + scattered_buckets)
  var pass = FirstPass.new(ranked.catalog, layouts, strips, min_count)
  for block in blocks {
    batch = pass.baskets_of([Parsed.of(lines.parse(block, ',', pass.catalog))])
    pass.add(batch)
  }

  pass.finish()
}

pub fn picked(block: Baskets, shard: Int) -> Purchases {
  var purchases = Purchases.new()
  purchases.pick([block], 0, shard)
  purchases
}
