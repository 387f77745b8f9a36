#!/bin/sh
# Checks the depths that README.md gives, in an optimized program and in one that isn't.
set -eu

# The number in the row of README.md's table that ends with these words.
figure() { sed -n "s/^|.*$1 | \([0-9,]*\) |$/\1/p" README.md | tr -d ,; }

built=$(mktemp -d)
trap 'rm -r "$built"' EXIT
stet build test/depths/main.stet -o "$built/optimized"
stet build test/depths/main.stet --dev -o "$built/dev"

for route in optional map list list_by_id; do
  "$built/optimized" operate $route "$(figure 'in an optimized program')"
  "$built/dev" operate $route "$(figure 'or `stet test`')"
  "$built/dev" save $route "$(figure 'as JSON')"
done
