#!/bin/sh
# Makes room among a million blocks in 1 GB on real threads, which have to agree on every byte.
set -e

work=$(mktemp -d)
trap 'rm -rf "$work"' EXIT
stet build bench/room.stet -o "$work/room"

for cores in 1 3 4; do
  STET_CORES=$cores "$work/room" > "$work/report"
  diff test/digests/room.txt "$work/report"
done
