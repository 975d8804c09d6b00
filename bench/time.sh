#!/bin/sh
# time.sh PROGRAM BASKETS
#
# Times the four runs that README.md lists. To make their baskets:
#     stet build bench/make_baskets.stet -o tmp/make_baskets && tmp/make_baskets 5000000 > tmp/baskets
set -eu

out=$(mktemp)
trap 'rm -f "$out"' EXIT
for options in '' '-c 100' '-m 128M' '-c 100 -m 16M'; do
  : > "$out"
  /usr/bin/time -f "%e s  %M KB  $options" "$1" "$2" $options > "$out"
  cksum < "$out"
done
