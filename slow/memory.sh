#!/bin/sh
# memory.sh PROGRAM MAKE_BASKETS
#
# Holds the built program to README.md's figure for 50,000 products, at full size. It takes some
# minutes and 2 GB of disk. bench/time.sh says how to build MAKE_BASKETS.
set -eu
export LC_ALL=C STET_CORES=4
. "$(dirname "$0")/../test/draw.sh"
program=$1
dir=$(mktemp -d)
trap 'rm -r "$dir"' EXIT
status=0

# It stalls now and then, so that every buffer of output fills up.
read_slowly() {
  while [ "$(head -c 250000000 | wc -c)" -gt 0 ]; do sleep 0.2; done
}

# check ALLOWANCE FILE [OPTIONS], where the allowance is in megabytes.
check() {
  allowance=$1
  file=$2
  shift 2
  limit=$((150 + allowance / 10))
  /usr/bin/time -f '%x %M' -o "$dir/peak" "$program" "$dir/$file" -m "${allowance}M" "$@" | read_slowly
  read -r code peak < "$dir/peak"
  echo "$file $* -m ${allowance}M: $((peak / 1024 - allowance))M over, where the limit is ${limit}M"
  [ "$code" = 0 ] && [ "$peak" -le $(((allowance + limit) * 1024)) ] || status=1
}

draw 1 5000000 10 50000 p%d > "$dir/even"
"$2" 5000000 > "$dir/shop"
check 512 even -c 2
check 256 shop -c 2

# In the dense file, nearly every product has thousands of companions, and the names are long.
draw 1 100 1500 50000 'a product with long name %05d' > "$dir/dense"
for count in 1 2 3 10 100; do
  for allowance in 128 512 1024; do
    check "$allowance" shop -c "$count" --all
    check "$allowance" dense -c "$count" --all
  done
done
exit $status
