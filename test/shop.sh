#!/bin/sh
# Compares the built program, $PROGRAM, with a plain count in awk. The shop is large enough for what
# only runs at scale: several batches of blocks, products that the sample misses, and ids that don't
# fit in 16 bits.
set -eu
export LC_ALL=C
tab=$(printf '\t')

# A few products are very popular, and the tail is long. Some names are long or have blanks around
# them, and the late baskets have a pair that's unlike anything in the early ones.
awk 'BEGIN {
  srand(1)
  for (basket = 0; basket < 70000; basket++) {
    line = rand() < 0.97 ? "poşet" : ""
    for (size = int(-6 * log(1 - rand())); size >= 0; size--) {
      n = rand() < 0.3 ? int(rand() * 150000) : int(exp(rand() * log(20000)))
      line = line "," (n % 50 == 7 ? "büyük boy çikolatalı gofret paketi " : n % 9 ? "ürün " : " çay ") n
    }
    if (basket > 69000) line = line ",yeni " basket % 100 ",yeni eş " basket % 50
    print line
  }
}' > baskets

# Lists each pair that is in three baskets or more, in both directions and in order. The first
# column is 1 for a suggestion, and the second is its share of the baskets of the companion. The
# last is the lift that's left after a margin of 1.
awk -F, '{
  split("", seen)
  size = 0
  for (i = 1; i <= NF; i++) {
    name = $i
    sub(/^ /, "", name)
    if (name != "" && !(name in seen)) { seen[name] = 1; names[++size] = name; count[name]++ }
  }
  for (i = 1; i <= size; i++) for (j = 1; j <= size; j++) {
    if (names[i] < names[j]) together[names[i] "\t" names[j]]++
  }
}
function report(a, b, both,    chance, lift) {
  chance = count[a] * count[b]
  lift = int((200 * both * NR + chance) / (2 * chance))
  printf "%d\t%.17f\t%s\t%s\t%d\t%d.%02d\t%.17f\n", (both * NR > chance), both / count[b], a, b,
    both, int(lift / 100), lift % 100, (both - sqrt(both)) * NR / chance
}
END {
  for (pair in together) if (together[pair] >= 3) {
    split(pair, two, "\t")
    report(two[1], two[2], together[pair])
    report(two[2], two[1], together[pair])
  }
}' baskets | sort -t "$tab" -k3,3 -k2,2r -k5,5nr -k4,4 > pairs

# check MIN_COUNT LEAST_FLAG [OPTIONS]
check() {
  min_count=$1
  awk -F "$tab" -v least="$1" -v flag="$2" '$5 >= least && $1 >= flag' pairs | cut -f3-6 > expected
  [ -s expected ]
  shift 2
  "$PROGRAM" baskets --min-count "$min_count" --stats "$@" > out 2> stats
  tail -n +2 out | cmp - expected
}

check 3 1
[ "$(sed -n 's/.* of \([0-9]*\) products frequent.*/\1/p' stats)" -gt 65536 ]
check 3 0 --all --memory 1M
[ "$(wc -l < stats)" -gt 2 ]

# These allowances keep all of the baskets for the second pass, some of them, or none. The minimum
# counts have counters of each width.
for memory in 512M 6M 4M 3M 2M 300K; do
  for min_count in 10 20 300; do check "$min_count" 1 --memory "$memory"; done
done

# A fifth of the products are out of stock, and some of the rest have no category.
cut -f3 pairs | uniq | awk 'NR % 5 { print $0 "," (NR % 7 ? "reyon " NR % 7 : "") }' > stock

# check_shortlist [OFFER] leaves awk's lines in the file `expected`, and the program's in `out`.
check_shortlist() {
  awk -F "[,$tab]" -v offer="${1-}" '
    NR == FNR { category[$1] = $2; next }
    $4 == offer { if ($1) print; next }
    $7 <= 1.25 || !($4 in category) || shown[$3] == 8 { next }
    category[$4] != "" && used[$3, category[$4]] == 2 { next }
    { shown[$3]++; used[$3, category[$4]]++; print }
  ' stock pairs | cut -f3-6 > expected
  for memory in 512M 1M; do
    "$PROGRAM" baskets --min-count 3 --memory "$memory" --top 8 --lift-above 1.25 --margin 1 \
      --products stock --per-category 2 ${1+--offer "$1"} > out
    tail -n +2 out | cmp - expected
  done
}

check_shortlist
[ "$(wc -l < expected)" -gt 1000 ]
sort out > without_offer

# The offer is the listed product that's in the most pairs, so it has lifts on both sides of 1.
offer=$(awk -F "[,$tab]" '
  NR == FNR { category[$1] = $2; next }
  category[$4] != "" && ++pairs[$4] > most { most = pairs[$4]; offer = $4 }
  END { print offer }
' stock pairs)
check_shortlist "$offer"
[ "$(wc -l < expected)" -gt "$(($(wc -l < without_offer) + 100))" ]

# The offer costs no other companion its line.
[ -z "$(sort out | comm -13 - without_offer)" ]
