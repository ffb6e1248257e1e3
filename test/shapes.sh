#!/bin/sh
# Runs unusual batches on real threads. The digests are from the allocator before it was tuned.
set -e

work=$(mktemp -d)
trap 'rm -rf "$work"' EXIT
stet build bench/shapes.stet -o "$work/shapes"

for cores in 1 4; do
  STET_CORES=$cores "$work/shapes" > "$work/plans"
  diff test/digests/shapes.txt "$work/plans"
done
