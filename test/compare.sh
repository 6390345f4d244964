#!/bin/sh
# Compares optimized builds with the plain host, with and without the widest vectors.
set -e

stet build test/compare/main.stet -o tmp/compare
tmp/compare
stet build test/compare/main.stet --no-avx512 -o tmp/compare-avx2
tmp/compare-avx2
