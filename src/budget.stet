// Divides the memory allowance. The first pass spends it on counters and their bits. The later
// passes keep the bits, and spend the rest on the exact tables and on some spare room, which holds
// a table's old slots while it grows, and then the companions that wait to be printed.
import ./baskets { ShardCount, max_shards }
import ./buckets { BucketsPerShard }
import ./pair_table { capacity, last_growth, slot_bytes }

// In bytes. The upper limit is more than any machine can address.
pub type Allowance = Int where 1 << 10 <= it <= 1 << 48

// More buckets than this would be nearly all empty, and would only slow down a small job.
const max_buckets_per_input_byte = 4

pub data Plan { shard_count: ShardCount, slots_per_shard: Size, spare_slots: Size }

pub fn buckets_per_shard(allowance: Allowance, input_bytes: Size) -> BucketsPerShard {
  // The counters and their bits fit together.
  claim 2 * max_shards * result + bit_bytes(result) <= allowance

  // A bucket takes 17 bits, and the last word of bits may be partly unused.
  affordable = (allowance - 8) * 8 / (17 * max_shards)
  min(affordable, 1 + input_bytes * max_buckets_per_input_byte / max_shards)
}

fn bit_bytes(per_shard: BucketsPerShard) -> Int { (per_shard * max_shards).ceil_div(64) * 8 }

// `products` is the number of frequent products.
pub fn plan(allowance: Allowance, per_shard: BucketsPerShard, products: u32) -> Plan {
  require bit_bytes(per_shard) <= allowance

  // There's always room for one product's companions, so every pass gets somewhere.
  claim capacity(result.slots_per_shard) >= products and result.spare_slots >= products

  // The plan fits the allowance, unless that leaves too little for one product's companions.
  claim bit_bytes(per_shard) + slots_in(result) * slot_bytes <= allowance
    or slots_in(result) <= 9 * Int(products) + 2
  claim result.spare_slots >= result.shard_count * (result.slots_per_shard / last_growth)

  affordable = (allowance - bit_bytes(per_shard)) / slot_bytes
  for_one_product = Int(products) * 4 / 3 + 2
  table_slots = affordable * last_growth / (last_growth + 1)
  shard_count = shard_count_for(table_slots, for_one_product)
  slots_per_shard = max(table_slots / shard_count, for_one_product)
  spare_slots = max(shard_count * (slots_per_shard / last_growth), Int(products))
  Plan { shard_count, slots_per_shard, spare_slots }
}

spec fn slots_in(plan: Plan) -> Int { plan.shard_count * plan.slots_per_shard + plan.spare_slots }

// A pass's range is cut short as soon as one shard fills up, so a few large shards do better than
// many that each hold the pairs of just one product.
fn shard_count_for(table_slots: Size, for_one_product: Size) -> ShardCount {
  claim result == 1 or table_slots / result >= for_one_product

  for count in [16, 8, 4, 2] {
    if table_slots / count >= 2 * for_one_product { return count }
  }

  1
}
