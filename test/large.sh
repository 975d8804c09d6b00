#!/bin/sh
# Runs the built program, $PROGRAM, on inputs that are large but have known answers.
set -eu
export LC_ALL=C

fail() {
  echo "$1"
  exit 1
}

# Basket i has tea number i % 997 twice, bread number i % 1000, and a bag. So every tea meets every
# bread once in 997,000 baskets, and the pairs of the first 106,000 baskets are in a third one too.
awk 'BEGIN {
  for (i = 0; i < 2100000; i++) printf "çay %d,poşet,ekmek %d,çay %d\n", i % 997, i % 1000, i % 997
}' > baskets
awk 'BEGIN {
  for (i = 0; i < 106000; i++) {
    printf "çay %d\tekmek %d\t3\t1.42\n", i % 997, i % 1000
    printf "ekmek %d\tçay %d\t3\t1.42\n", i % 1000, i % 997
  }
}' | sort > expected

"$PROGRAM" baskets --min-count 3 --stats > roomy 2> stats
tail -n +2 roomy | sort | cmp - expected
[ "$(wc -l < stats)" -eq 2 ] || fail "expected two passes, but got: $(cat stats)"

"$PROGRAM" baskets --min-count 3 --memory 3M | cmp - roomy
"$PROGRAM" baskets --min-count 3 --memory 1M --stats > tight 2> stats
cmp roomy tight
[ "$(wc -l < stats)" -gt 4 ] || fail "expected extra passes, but got: $(cat stats)"

# Once the second pass has begun to print, a full pipe holds the program back while a command
# changes the file. What it prints before it notices still has to be right.
expect_noticed() {
  cp -p baskets changing
  {
    code=0
    "$PROGRAM" changing --min-count 3 --memory 1M 2> err || code=$?
    echo "$code" > code
  } | {
    read -r header
    read -r first_line
    "$1"
    cat > partial
  }
  [ "$(cat code)" -eq 2 ] && grep -q changed err || fail "$1 went unnoticed: $(cat code err)"
  tail -n +3 roomy | head -n "$(wc -l < partial)" | cmp - partial
}

# This keeps the file's size, and puts its time of modification back.
overwrite_start() {
  cat 1<> changing
  touch -r baskets changing
}

add_a_basket() { echo 'çay 0,ekmek 0' >> changing; }
blank_a_megabyte() { head -c 1000000 /dev/zero | tr '\0' '\n' | overwrite_start; }
repeat_a_pair() { yes 'çay 996,ekmek 996' | head -n 50000 | overwrite_start; }

expect_noticed add_a_basket
expect_noticed blank_a_megabyte
expect_noticed repeat_a_pair

# Two baskets of several megabytes each have the same thousand products, 400 times over.
awk 'BEGIN {
  for (basket = 0; basket < 2; basket++) {
    for (i = 0; i < 400000; i++) printf "ürün %03d,", i % 1000
    print ""
  }
  print "tuz"
}' > wholesale
awk 'BEGIN {
  for (a = 0; a < 1000; a++) {
    for (b = 0; b < 1000; b++) if (a != b) printf "ürün %03d\türün %03d\t2\t1.50\n", a, b
  }
}' > expected
"$PROGRAM" wholesale --min-count 2 --memory 4M > out
tail -n +2 out | cmp - expected
