import ./lines
import ./surveys { survey_of }

test "nearly all of the allowance is used" {
  expect FilterSpace { allowance: 64 << 20, strips: 1000, width: :sixteen }.most_buckets()
    == 1_939_903
  expect plan(64 << 20, 3_947_584, 50_000)
    == Plan { table_count: 16, slots_per_table: 394_758, spare_slots: 1_579_024 }
}

test "a small input gets few buckets" {
  expect first_filter(1 << 40, 10, Sample.new(), 0, 0).layouts[0].size == 2
  expect first_filter(1 << 40, 10, Sample.new(), 1000, 1).layouts[0].size == 252
}

test "a tight allowance has fewer tables, and in the end room for just one product" {
  expect plan(1 << 19, 100, 5000).table_count == 4
  expect plan(1 << 10, 64, 5000)
    == Plan { table_count: 1, slots_per_table: 6668, spare_slots: 10_000 }
}

test "the buckets fit the allowance, however many the sample asks for" (kilobytes: u8, count: u16) {
  var sample = Sample.new()
  sample.add([lines.parse(List.filled_by(300, n => "{n}").join(","), ',', sample.catalog)])
  allowance = (1 + Int(kilobytes)) << 10
  min_count = 1 + Int(count) % 300
  width = Width.for_count(min_count)
  space = FilterSpace { allowance, strips: most_strips(allowance), width }
  for own in first_filter(allowance, min_count, sample.ranked(), 1 << 40, 1 << 23).layouts {
    expect own.size <= space.most_buckets()
  }
}

// The file is one basket twice over, which has 200 products and no best seller. The sample saw
// none.
test "the filter is widened only if the sample misled, and there's room and need for more" {
  basket = List.filled_by(200, n => "{n}").join(",")
  survey = survey_of(["", "{basket}\n{basket}"], 2, decoy_count: 64)
  filter = Filter {
    layouts: survey.busy.map(busy => busy.layout),
    strips: 0,
    load: 0.0,
    room_for_baskets: 0,
  }

  expect survey.scattered_pairs == 200 * 199
  wider = wider_filter(1 << 20, survey, filter, 1000) else panic("it's worth a second try")
  expect wider.layouts.all(own => own.size == 200 * 199 * 11 / 4 / shard_count)
  expect wider_filter(1 << 20, survey, wider, 1000) is none

  expect wider_filter(1 << 20, survey, Filter { ..filter, load: 20.0 }, 1000) is none
  expect wider_filter(1 << 10, survey, filter, 1000) is none
  expect wider_filter(1 << 20, survey, filter, 1 << 30) is none
}

test "the counts get most of what the bits leave, unless the tables need it" {
  expect room_for_counts(1_000_064, 64, 1000, 100) * shard_count == 600_000
  expect room_for_counts(1_000_064, 64, 1000, 30_000) * shard_count == 39_984
  expect room_for_counts(1_000_064, 64, 1000, 40_000) == 0
  expect room_for_counts(1_000_064, 64, 1_300_000, 100) == 0
}

test "baskets are kept only in what the tables aren't expected to need" {
  expect room_for_baskets(1_000_000, 100_000, likely_survivors(1000, 2.0, 10), 100)
    == 900_000 - 144_000 - 12_800
  expect room_for_baskets(1_000_000, 100_000, likely_survivors(10_000, 2.0, 10), 100) == 0
}

test "the tables always divide the shards evenly" {
  expect List.filled_by(20, n => n).filter(n => TableCount.of(n) is not none) == [1, 2, 4, 8, 16]
}
