#!/bin/sh
# A game that can undo its guesses mustn't need much more memory than one that can't.
set -e

stet build test/undo/main.stet -o tmp/undo
tmp/undo
