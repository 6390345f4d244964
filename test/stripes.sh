#!/bin/sh
# Plays the twelve guesses on 32 pegs of 2 colors whose time and memory README.md gives.
set -e

stet build test/largest/main.stet -o tmp/stripes
tmp/stripes --stripes
