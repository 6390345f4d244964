#!/bin/sh
# A few dozen games from a million secrets have to take seconds at most, and so do a thousand
# varied ones.
set -e

stet build bench/main.stet -o tmp/bench
timeout 5 tmp/bench --pegs 6 --colors 10 --games 48
for strictness in 0 50 100; do
  timeout 5 tmp/bench --pegs 6 --colors 10 --games 1000 --strictness "$strictness"
done
