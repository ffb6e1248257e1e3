#!/bin/sh
# Unit tests run parallel loops on one thread, so this plans a million requests on real ones.
set -e

work=$(mktemp -d)
trap 'rm -rf "$work"' EXIT
stet build bench/main.stet -o "$work/bench"

STET_CORES=4 "$work/bench" audit > "$work/audited"
test -s "$work/audited"
diff test/digests/main.txt "$work/audited"
for cores in 1 2 3; do
  STET_CORES=$cores "$work/bench" > "$work/plans"
  diff "$work/audited" "$work/plans"
done
