#!/bin/sh
# Checks on real threads that fills and moves reach the right bytes in a region of over 4 GiB.
set -e

work=$(mktemp -d)
trap 'rm -rf "$work"' EXIT
stet build tests/far_blocks.stet -o "$work/far_blocks"

for cores in 1 4; do
  STET_CORES=$cores "$work/far_blocks" > "$work/report"
  echo ok | diff - "$work/report"
done
