#!/bin/sh
# README.md's first example has to show the real files, and what $PROGRAM really prints for them.
set -eu
cd "$(dirname "$0")/.."

# Expects standard input to be the fenced block with this number, counting from 1.
expect_block() {
  shown=$(awk -v number="$1" '/^```/ { fences++; next } fences == 2 * number - 1' README.md)
  [ "$(cat)" = "$shown" ] || { echo "block $1 of README.md is out of date"; exit 1; }
}

expect_block 1 < examples/card.rules
expect_block 2 < examples/card.html
"$PROGRAM" examples/card.rules examples/card.html | expect_block 4
