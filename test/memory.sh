#!/bin/sh
# Measures the peak memory of the built program, $PROGRAM. Each input strains one use of memory, and
# would go well over its limit if that use ignored the allowance.
set -eu
export LC_ALL=C
. "$(dirname "$0")/draw.sh"

# Each core has its own buffers, so the limits are for this many.
export STET_CORES=4

if ! /usr/bin/time -f %M -o peak true 2> /dev/null; then
  echo "it needs GNU time" > "$SKIP_FILE"
  exit 0
fi

# expect_within ALLOWANCE EXTRA FILE [OPTIONS], where the sizes are in megabytes. The extra is for
# the list of products, the buffers and the allocator's slack.
expect_within() {
  allowance=$1
  limit=$(($1 + $2))
  shift 2
  /usr/bin/time -f %M -o peak "$PROGRAM" "$@" --memory "${allowance}M" > /dev/null
  echo "$* --memory ${allowance}M: $(($(cat peak) / 1024))M, where the limit is ${limit}M"
  [ "$(cat peak)" -le $((limit * 1024)) ]
}

# Twelve million baskets of four products, out of 1,000. Parsed, they take over 200M, so they strain
# the batches and the kept baskets.
draw 1 500000 4 1000 %d | sed 's/,$//' > part
for _ in $(seq 24); do cat part; done > small_baskets
expect_within 2 40 small_baskets --min-count 1000
expect_within 64 64 small_baskets --min-count 1000
rm small_baskets

# Most lines are empty, and a kept block mustn't hold room for them.
awk 'BEGIN { while (length(gap) < 80) gap = gap "\n" } { print $0 gap }' part > spaced_part
for _ in $(seq 6); do cat spaced_part; done > spaced
expect_within 64 64 spaced --min-count 1000
rm spaced spaced_part

# The range changes as time goes on, so most names are new when they're read. Until they have ids,
# they take many times the memory of their baskets.
awk 'BEGIN {
  for (n = 0; n < 6000; n += 4) {
    line = n "," n + 1 "," n + 2 "," n + 3
    for (i = 0; i < 7000; i++) print line
  }
}' > seasons
expect_within 32 64 seasons --min-count 1000
rm seasons

# Blocks differ most in the memory that they take when some have a few long lines, and the rest have
# many baskets, many empty fields or many empty lines, with or without a new name now and then.
for line in 7 ,,,,,,,7 ''; do
  for new_names in 0 1; do
    yes "$(printf '%500s' tuz)" | head -n 400000 > uneven
    awk -v line="$line" -v new_names=$new_names 'BEGIN {
      for (text = line "\n"; length(text) < 65536;) text = text text
      for (n = 0; n < 400; n++) print text n * new_names
    }' >> uneven
    echo tuz,un >> uneven  # A file with no pair would be refused.
    expect_within 32 64 uneven
  done
done
rm uneven

# Baskets of 200 products, out of 20,000. Each is bought twice, so 11 million pairs are frequent.
# They strain the counters, the exact counts and the lines that wait to be printed.
draw 2 600 200 20000 %d | sed p > large_baskets
expect_within 8 40 large_baskets --min-count 2
expect_within 64 64 large_baskets --min-count 2

# Kept baskets fill the allowance, and then wholesale orders have the first pass made again. Its new
# counters need all of that room.
draw 3 3000000 10 50000 %d > wholesale_last
draw 5 60 3000 50000 %d >> wholesale_last
expect_within 128 70 wholesale_last
rm wholesale_last

# Most of 50,000 products are bought, and every pair is printed. This limit is README.md's,
# which slow/memory.sh tries at full size.
draw 4 100 700 50000 'a product with long name %05d' > dense
expect_within 256 $((150 + 256 / 10)) dense --min-count 1 --all
rm dense

# A million lines of output, with names of 1,000 bytes, strain the text that waits to be printed.
awk 'BEGIN { for (n = 0; n < 1000; n++) printf "%01000d,", n }' > long_names
expect_within 64 64 long_names --min-count 1 --all
