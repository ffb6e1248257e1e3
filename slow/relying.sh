#!/bin/sh
# Releases a program whose own claim relies on the package's, so that they're all proved again in
# its project. `stet add` leaves proofs/found/ behind, and the prover's long searches can end
# differently there. This takes several minutes. Run it from the top, after any change to a proof.
set -e

package=$(pwd)
work=$(mktemp -d)
trap 'rm -rf "$work"' EXIT
cd "$work"
mkdir src
cp "$package/package.stet" .
stet add "$package" local/bulkalloc

cat > src/main.stet <<'END'
import local/bulkalloc { Allocator, Block, Request }

fn place(edit heap: Allocator, requests: [Request], frees: [Block]) -> List<Block> {
  claim if succeeds {
    every a in result {
      every b in result { a.key == b.key or not bulkalloc.overlap(a, b) }
    }
  }

  heap.apply(requests, frees).placed
}

fn main() {
  var heap = Allocator.new(100)
  Console.print("{place(edit heap, [Request { key: 1, size: 10 }], []).size}")
}
END

stet release
