#!/bin/sh
# A few dozen games from a million secrets have to take seconds at most.
set -e

stet build bench/main.stet -o tmp/bench
timeout 5 tmp/bench --pegs 6 --colors 10 --games 48
