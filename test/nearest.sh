#!/bin/sh
# Checks the answers and the speed of `nearest` in a built program, since a test's clock is simulated.
set -eu

scratch=$(mktemp -d)
trap 'rm -rf "$scratch"' EXIT
stet build bench/nearest.stet -o "$scratch/nearest" > /dev/null
"$scratch/nearest" > "$scratch/totals.txt"
echo "160000 features, 123750 steps" | diff - "$scratch/totals.txt"
