#!/bin/sh
# A few large baskets may have nearly all of a file's pairs. Wherever they stand, the built program,
# $PROGRAM, has to print the same, and take about as long. Passes are counted in place of seconds.
set -eu
export LC_ALL=C
. "$(dirname "$0")/draw.sh"

# run LINE [OPTIONS] puts the file `large` after that line of `shop`.
run() {
  { head -n "$1" shop; cat large; tail -n +$(($1 + 1)) shop; } > baskets
  shift
  "$PROGRAM" baskets --all --stats "$@" > out 2> stats
  passes=$(wc -l < stats)
}

# compare 'LINE ...' [OPTIONS] tries them after each of those lines, against having them first.
compare() {
  places=$1
  shift
  run 0 "$@"
  mv out expected
  limit=$((2 * passes))
  for line in $places; do
    run "$line" "$@"
    echo "$(wc -l < large) large after line $line, with '$*': $passes passes, of at most $limit"
    cmp out expected
    [ "$passes" -le "$limit" ]
  done
}

# These are wholesale orders, and then a stocktake.
draw 1 200000 10 50000 p%d > shop
draw 2 100 3000 50000 p%d > large
compare 200000
seq -f p%.0f 0 49999 | paste -sd, - > large
compare '2000 200000'

# These shops are smaller, and of every shape. Some have one large basket and some have hundreds,
# which may have products that the other baskets lack. The allowance has about a byte for each pair.
for seed in $(seq 12); do
  set -- $(awk -v seed="$seed" 'BEGIN {
    srand(seed)
    split("2 3 5 10 20", counts)
    baskets = 20000 + int(rand() * 100000)
    large = 1 + int(rand() ^ 3 * 300)
    pairs = 10e6 + rand() * 30e6
    print baskets, 3 + int(rand() * 8), 1000 + int(rand() * 30000),
      large, int(sqrt(2 * pairs / large)), 20000 + int(rand() * 20000),
      int(rand() * baskets), counts[1 + int(rand() * 5)], int(pairs * (0.7 + rand()))
  }')
  draw "$seed" "$1" "$2" "$3" p%d > shop
  draw "$((seed + 100))" "$4" "$5" "$6" p%d > large
  compare "$7 $1" --min-count "$8" --memory "$9"
done
