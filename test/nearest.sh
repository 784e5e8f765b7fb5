#!/bin/sh
# Checks the answers and the speed of `nearest` in a built program.
set -eu

. test/helpers/bench.sh
check_bench nearest << 'END'
20000 chunks, 160000 features, 123750 steps, 5625 listed
10000 chunks, 160000 features, 123750 steps, 5625 listed
13456 chunks, 160000 features, 123750 steps, 5625 listed
26896 chunks, 160000 features, 123750 steps, 5625 listed
26896 chunks, 160001 features, 123744 steps, 5626 listed
anchored at (-16, -16), 0 steps away
END
