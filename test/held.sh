#!/bin/sh
# A round that has few secrets left has to hold little memory.
set -e

stet build test/held/main.stet -o tmp/held
tmp/held
