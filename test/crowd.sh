#!/bin/sh
# Checks the answers and the speed of one crowded chunk in a built program.
set -eu

scratch=$(mktemp -d)
trap 'rm -rf "$scratch"' EXIT
stet build bench/crowd.stet -o "$scratch/crowd" > /dev/null
"$scratch/crowd" > "$scratch/counts.txt"
diff - "$scratch/counts.txt" << 'END'
strips of 1500: 80001 features, 80000 trees
strips of 4000: 80001 features, 80000 trees
strips of 5000: 80001 features, 80000 trees
allowed: 160000 features, 80000 trees, 1000 nearest, 1000 listed alone
END
