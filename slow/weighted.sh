#!/bin/sh
# Runs test/weighted.stet with nearly all the results in one category, which is the slowest kind of
# input that's known. It takes a few minutes. An argument is the seed.
set -e
cd "$(dirname "$0")/.."
mkdir -p tmp
stet build test/weighted.stet -o tmp/weighted
tmp/weighted 32 "${1:-1}" 10
