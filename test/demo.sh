#!/bin/sh
# Checks how the built demo treats its arguments.
set -eu

scratch=$(mktemp -d)
trap 'rm -rf "$scratch"' EXIT
stet build demo/main.stet -o "$scratch/demo" > /dev/null
cd "$scratch"

./demo > default.txt
./demo 1 0 0 > chosen.txt
test "$(wc -l < default.txt)" -eq 40
diff default.txt chosen.txt

for args in '7 1' '-1 0 0' '1 x 0' '1 9223372036854775807 0'; do
  status=0
  ./demo $args > map.txt 2> errors.txt || status=$?
  test "$status" -eq 2 || { echo "demo $args exited with $status"; exit 1; }
  diff /dev/null map.txt
  echo "usage: demo [SEED X Y]" | diff - errors.txt
done
