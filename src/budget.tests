test "nearly all of the allowance is used" {
  per_shard = buckets_per_shard(64 << 20, 1 << 30)
  expect per_shard * max_shards == 31_580_624
  expect plan(64 << 20, per_shard, 50_000)
    == Plan { shard_count: 16, slots_per_shard: 219_310, spare_slots: 438_608 }
}

test "a small input gets few buckets" {
  expect buckets_per_shard(1 << 40, 0) == 1
  expect buckets_per_shard(1 << 40, 1000) == 251
}

test "a tight allowance has fewer shards, and in the end room for just one product" {
  expect plan(1 << 20, 100, 5000).shard_count == 4
  expect plan(1 << 10, 29, 5000)
    == Plan { shard_count: 1, slots_per_shard: 6668, spare_slots: 5000 }
}
