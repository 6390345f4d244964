#!/bin/sh
# Runs the largest boards that are allowed. This takes about 1.2 GB.
set -e

stet build test/largest/main.stet -o tmp/largest
tmp/largest
