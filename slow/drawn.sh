#!/bin/sh
# Runs test/drawn.stet with up to a million results, where a search that grows too fast stands out
# far more. It takes a few minutes, so run it after a change to the search. An argument is the seed.
set -e
cd "$(dirname "$0")/.."
mkdir -p tmp
stet build test/drawn.stet -o tmp/drawn
tmp/drawn 5 "${1:-1}"
