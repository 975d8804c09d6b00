// Makes a first pass for the tests of what comes after it.
import ./first_pass { FirstPass, Survey }
import ./lines

pub fn survey_of(blocks: [Text], min_count: Int, buckets_per_shard: Size = 100) -> Survey {
  var pass = FirstPass.new(buckets_per_shard)
  for block in blocks { pass.add([lines.parse(block, ',', pass.catalog)]) }
  pass.finish(min_count)
}
