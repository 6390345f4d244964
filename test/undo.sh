#!/bin/sh
# A game that can undo its guesses mustn't need much more memory than one that can't. The
# program finds what a game needs by trying limits, so each one that's too low logs a stopped task.
set -e

stet build test/undo/main.stet -o tmp/undo
tmp/undo
