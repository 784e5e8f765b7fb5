#!/bin/sh
# Checks the answers and the speed of one crowded chunk in a built program.
set -eu

. test/helpers/bench.sh
check_bench crowd << 'END'
strips of 1500: 80001 features, 80000 trees
strips of 4000: 80001 features, 80000 trees
strips of 5000: 80001 features, 80000 trees
allowed: 160000 features, 80000 trees, 1000 nearest, 1000 listed alone
END
