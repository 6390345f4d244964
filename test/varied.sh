#!/bin/sh
# Plays varied rounds on the largest boards, and previews each guess.
set -e

stet build test/largest/main.stet -o tmp/varied
tmp/varied --varied
