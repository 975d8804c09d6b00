test "nearly all of the allowance is used" {
  per_shard = buckets_per_shard(64 << 20, 1 << 30)
  expect per_shard * shard_count == 31_580_632
  expect plan(64 << 20, per_shard, 50_000)
    == Plan { table_count: 8, slots_per_table: 438_620, spare_slots: 438_616 }
}

test "a small input gets few buckets" {
  expect buckets_per_shard(1 << 40, 0) == 1
  expect buckets_per_shard(1 << 40, 1000) == 501
}

test "a tight allowance has fewer tables, and in the end room for just one product" {
  expect plan(1 << 19, 100, 5000).table_count == 4
  expect plan(1 << 10, 29, 5000)
    == Plan { table_count: 1, slots_per_table: 6668, spare_slots: 5000 }
}
