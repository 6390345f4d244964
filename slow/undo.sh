#!/bin/sh
# Checks what test/undo.sh does, on the two boards whose games take longest. That's over a minute,
# so the gate doesn't run it. Run it from the package's folder.
set -e

stet build test/undo/main.stet -o tmp/undo
tmp/undo --slow
