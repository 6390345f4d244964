#!/bin/sh
# Repeats have to be answered at once, on the largest boards and in long rounds.
set -e

stet build test/repeats/main.stet -o tmp/repeats
timeout 60 tmp/repeats
