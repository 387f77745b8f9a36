#!/bin/sh
# Checks the depths that README.md gives, in an optimized program and in one that isn't.
set -eu

built=$(mktemp -d)
trap 'rm -r "$built"' EXIT
stet build test/depths/main.stet -o "$built/optimized"
stet build test/depths/main.stet --dev -o "$built/dev"

for route in optional map list list_by_id; do
  "$built/optimized" operate $route 15000
  "$built/dev" operate $route 3000
  "$built/dev" save $route 200
done
