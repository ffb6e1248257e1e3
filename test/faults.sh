#!/bin/sh
# Checks on real threads which rejection a faulty batch gets, and how `fill` fails.
set -e

work=$(mktemp -d)
trap 'rm -rf "$work"' EXIT
stet build tests/faults.stet -o "$work/faults"

for cores in 1 2 3 4; do
  STET_CORES=$cores "$work/faults" > "$work/report"
  printf '%s: ok\n' counter hashed counter_with_max empty stale | diff - "$work/report"
done
