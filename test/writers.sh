#!/bin/sh
# Adds the package to a new project, and checks, builds and releases programs whose writers are
# correct. Stet judges a writer's indexes at each place where `fill` calls it, and only a build shows
# what it finds.
set -e

package=$(pwd)
work=$(mktemp -d)
trap 'rm -rf "$work"' EXIT
cd "$work"
mkdir src
cp "$package/package.stet" .
stet add "$package" local/bulkalloc > /dev/null 2>&1

# Ships the program on standard input, as out/main.
ship() {
  cat > src/main.stet
  for command in check build release; do
    stet $command > report 2>&1 || { cat report; exit 1; }
  done
}

# Its arguments are the lines that the program should print.
prints() {
  out/main > printed
  printf '%s\n' "$@" | diff - printed
}

ship <<'END'
import local/bulkalloc { Allocator, Block, Request }

data Unwritable { key: Int }

fn write_header(block: Block, edit bytes: [u8]) {
  require bytes.size >= 4

  bytes.store_le32(0, u32(block.key))
}

// Prints the region, and clears it for the next writer.
fn show(edit region: [u8]) {
  Console.print(region.map(byte => "{Int(byte)}").join(" "))
  region.fill(0)
}

fn count_up(requests: [Request]) {
  var heap = Allocator.new(4), region = List.filled(4, u8(0))
  heap.apply(requests).fill(heap, edit region, (block, edit bytes) => {
    for i in 0..block.size { bytes[i] = u8(block.key) }
  })

  show(edit region)
}

fn write_parts() {
  var heap = Allocator.new(16), region = List.filled(16, u8(0))
  plan = heap.apply([Request { key: 1, size: 8 }, Request { key: 2, size: 8 }])
  plan.fill(heap, edit region, (block, edit bytes) => {
    if block.size >= 4 { bytes.store_le32(0, u32(block.key)) }
  })

  show(edit region)
  plan.fill(heap, edit region, (block, edit bytes) => bytes.store_le32(0, u32(block.key)))
  show(edit region)
  plan.fill(heap, edit region, (block, edit bytes) => { bytes[0] = u8(block.key) })
  show(edit region)
  plan.fill(heap, edit region, (block, edit bytes) => { bytes[bytes.size - 1] = u8(block.key) })
  show(edit region)
  plan.fill(heap, edit region, (block, edit bytes) => bytes[..4].fill(u8(block.key)))
  show(edit region)
  plan.fill(heap, edit region, write_header)
  show(edit region)
}

fn main() {
  requests = [Request { key: 1, size: 2 }, Request { key: 2, size: 2 }, Request { key: 3, size: 0 }]
  count_up(requests[..2])
  write_parts()
  count_up(requests)

  var heap = Allocator.new(4), region = List.filled(4, u8(0))
  heap.apply(requests).fill(heap, edit region, (block, edit _bytes) => {
    fail Unwritable { key: block.key }
  }) catch Unwritable { key } {
    Console.print("key {key} failed")
  }
}
END

header='1 0 0 0 0 0 0 0 2 0 0 0 0 0 0 0'
prints '1 1 2 2' "$header" "$header" "$header" '0 0 0 0 0 0 0 1 0 0 0 0 0 0 0 2' \
  '1 1 1 1 0 0 0 0 2 2 2 2 0 0 0 0' "$header" '1 1 2 2' 'key 3 failed'

# A writer that does go outside its block, which here is an empty one, stops the program.
ship <<'END'
import local/bulkalloc { Allocator, Request }

fn main() {
  var heap = Allocator.new(4), region = List.filled(4, u8(0))
  requests = [Request { key: 1, size: 2 }, Request { key: 2, size: 2 }, Request { key: 3, size: 0 }]
  heap.apply(requests).fill(heap, edit region, (block, edit bytes) => { bytes[0] = u8(block.key) })
}
END

if out/main 2> printed; then
  echo "a writer went outside its block, and the program carried on"
  exit 1
fi

grep 'out of range' printed
