#!/bin/sh
# Runs the largest boards that are allowed.
set -e

stet build test/largest/main.stet -o tmp/largest
tmp/largest
