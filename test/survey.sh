#!/bin/sh
# Runs the whole survey on real threads. The digests are from the allocator before it was tuned.
set -e

work=$(mktemp -d)
trap 'rm -rf "$work"' EXIT
stet build bench/survey.stet -o "$work/survey"

STET_CORES=4 "$work/survey" > "$work/plans"
diff test/digests/survey.txt "$work/plans"
STET_CORES=3 "$work/survey" unindexed > "$work/plans"
diff test/digests/survey.txt "$work/plans"
