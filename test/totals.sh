#!/bin/sh
# Plays more games, and larger ones, than the plain host has time for. The totals were recorded from
# an earlier version of the package, which kept a bit for each secret and scored them all.
set -e

stet build bench/main.stet -o tmp/totals

expect_totals() {
  found=$(tmp/totals --pegs "$1" --colors "$2" --games "$3" 2>/dev/null | tail -n 1)
  if [ "$found" != "In all: $4 exact, $5 misplaced, $6 remaining" ]; then
    echo "$1 pegs and $2 colors gave other totals. $found"
    exit 1
  fi
}

# Pegs, colors and games, and then the totals of exact pegs, misplaced pegs and remaining secrets.
expect_totals 6 10 5000 62809 111301 1280330989
expect_totals 8 8 10 207 435 26562962
expect_totals 20 2 30 4151 3326 3489880
expect_totals 4 100 1 9 6 477791180
expect_totals 9 11 1 21 63 379455723
expect_totals 10 9 1 22 94 500605128
expect_totals 8 16 1 20 52 1089298501
expect_totals 5 84 1 11 18 10554923425
expect_totals 16 4 1 71 150 246811305
