// Divides the memory allowance. The first pass spends it on counters and their bits. The later
// passes keep the bits, and spend the rest on the exact tables and on some spare room, which holds
// a table's old slots while it grows, and then the companions that wait to be printed.
import ./buckets { BucketsPerShard }
import ./pair_table { capacity, last_growth, slot_bytes }
import ./purchases { shard_count }

// In bytes. The upper limit is more than any machine can address.
pub type Allowance = Int where 1 << 10 <= it <= 1 << 48

// More buckets than this would be nearly all empty, and would only slow down a small job.
const max_buckets_per_input_byte = 4

pub type TableCount = Int where 1 <= it <= shard_count

pub data Plan { table_count: TableCount, slots_per_table: Size, spare_slots: Size }

pub fn buckets_per_shard(allowance: Allowance, input_bytes: Size) -> BucketsPerShard {
  // The counters and their bits fit together.
  claim 2 * shard_count * result + bit_bytes(result) <= allowance

  // A bucket takes 17 bits, and the last word of bits may be partly unused.
  affordable = (allowance - 8) * 8 / (17 * shard_count)
  min(affordable, 1 + input_bytes * max_buckets_per_input_byte / shard_count)
}

fn bit_bytes(per_shard: BucketsPerShard) -> Int { (per_shard * shard_count).ceil_div(64) * 8 }

// `products` is the number of frequent products.
pub fn plan(allowance: Allowance, per_shard: BucketsPerShard, products: u32) -> Plan {
  require bit_bytes(per_shard) <= allowance

  // There's always room for one product's companions, so every pass gets somewhere.
  claim capacity(result.slots_per_table) >= products and result.spare_slots >= products

  // The plan fits the allowance, unless that leaves too little for one product's companions.
  claim bit_bytes(per_shard) + slots_in(result) * slot_bytes <= allowance
    or slots_in(result) <= 9 * Int(products) + 2
  claim result.spare_slots >= result.table_count * (result.slots_per_table / last_growth)

  affordable = (allowance - bit_bytes(per_shard)) / slot_bytes
  for_one_product = Int(products) * 4 / 3 + 2
  table_slots = affordable * last_growth / (last_growth + 1)
  table_count = table_count_for(table_slots, for_one_product)
  slots_per_table = max(table_slots / table_count, for_one_product)
  spare_slots = max(table_count * (slots_per_table / last_growth), Int(products))
  Plan { table_count, slots_per_table, spare_slots }
}

spec fn slots_in(plan: Plan) -> Int { plan.table_count * plan.slots_per_table + plan.spare_slots }

// One product's pairs may all be in one table, so shards share a table if the allowance is tight.
fn table_count_for(table_slots: Size, for_one_product: Size) -> TableCount {
  claim result == 1 or table_slots / result >= for_one_product

  for count in [8, 4, 2] {
    if table_slots / count >= for_one_product { return count }
  }

  1
}
