#!/bin/sh
# time.sh PROGRAM BASKETS [MORE_BASKETS]
#
# Times the six runs that README.md lists. The first five are on 5 million BASKETS. The last is on 20
# million, and is left out unless MORE_BASKETS is given. To make them:
#     stet build bench/make_baskets.stet -o tmp/make_baskets
#     tmp/make_baskets 5000000 > tmp/baskets
#     tmp/make_baskets 20000000 > tmp/more_baskets
set -eu
program=$1
out=$(mktemp)
trap 'rm -f "$out"' EXIT

# time_run FILE OPTIONS
time_run() {
  : > "$out"
  /usr/bin/time -f "%e s  %M KB  $2" "$program" "$1" $2 > "$out"
  cksum < "$out"
}

for options in '' '-c 100' '-m 128M' '-c 100 -m 16M' '-c 100 -m 8M'; do
  time_run "$2" "$options"
done

if [ $# -gt 2 ]; then time_run "$3" '-c 40'; fi
