#!/bin/sh
# Adds the package to a new project, and checks, builds and releases programs whose writers are
# correct. Stet judges a writer's indexes at each place where `fill` calls it, and only a build shows
# what it finds.
set -e

. test/setup/importer.sh

# Ships the program on standard input, as out/main.
ship() {
  cat > src/main.stet
  for command in check build release; do
    stet $command > report 2>&1 || { cat report; exit 1; }
  done
}

# Its arguments are the lines that the program should print.
prints() {
  out/main > printed
  printf '%s\n' "$@" | diff - printed
}

ship <<'END'
import local/bulkalloc { Allocator, Block, Request }

data Unwritable { key: Int }

fn write_header(block: Block, edit bytes: [u8]) {
  require bytes.size >= 4

  bytes.store_le32(0, u32(block.key))
}

// Prints the region, and clears it for the next writer.
fn show(edit region: [u8]) {
  Console.print(region.map(byte => "{Int(byte)}").join(" "))
  region.fill(0)
}

fn count_up(requests: [Request]) {
  var heap = Allocator.new(4), region = List.filled(4, u8(0))
  heap.apply(requests).fill(heap, edit region, (block, edit bytes) => {
    for i in 0..block.size { bytes[i] = u8(block.key) }
  })

  show(edit region)
}

fn write_parts() {
  var heap = Allocator.new(16), region = List.filled(16, u8(0))
  plan = heap.apply([Request { key: 1, size: 8 }, Request { key: 2, size: 8 }])
  plan.fill(heap, edit region, (block, edit bytes) => {
    if block.size >= 4 { bytes.store_le32(0, u32(block.key)) }
  })

  show(edit region)
  plan.fill(heap, edit region, (block, edit bytes) => bytes.store_le32(0, u32(block.key)))
  show(edit region)
  plan.fill(heap, edit region, (block, edit bytes) => { bytes[0] = u8(block.key) })
  show(edit region)
  plan.fill(heap, edit region, (block, edit bytes) => { bytes[bytes.size - 1] = u8(block.key) })
  show(edit region)
  plan.fill(heap, edit region, (block, edit bytes) => bytes[..4].fill(u8(block.key)))
  show(edit region)
  plan.fill(heap, edit region, write_header)
  show(edit region)
}

fn main() {
  requests = [Request { key: 1, size: 2 }, Request { key: 2, size: 2 }, Request { key: 3, size: 0 }]
  count_up(requests[..2])
  write_parts()
  count_up(requests)

  var heap = Allocator.new(4), region = List.filled(4, u8(0))
  heap.apply(requests).fill(heap, edit region, (block, edit _bytes) => {
    fail Unwritable { key: block.key }
  }) catch Unwritable { key } {
    Console.print("key {key} failed")
  }
}
END

header='1 0 0 0 0 0 0 0 2 0 0 0 0 0 0 0'
prints '1 1 2 2' "$header" "$header" "$header" '0 0 0 0 0 0 0 1 0 0 0 0 0 0 0 2' \
  '1 1 1 1 0 0 0 0 2 2 2 2 0 0 0 0' "$header" '1 1 2 2' 'key 3 failed'

# A writer that does go outside its block, which here is an empty one, stops the program.
ship <<'END'
import local/bulkalloc { Allocator, Request }

fn main() {
  var heap = Allocator.new(4), region = List.filled(4, u8(0))
  requests = [Request { key: 1, size: 2 }, Request { key: 2, size: 2 }, Request { key: 3, size: 0 }]
  heap.apply(requests).fill(heap, edit region, (block, edit bytes) => { bytes[0] = u8(block.key) })
}
END

if out/main 2> printed; then
  echo "a writer went outside its block, and the program carried on"
  exit 1
fi

grep 'out of range' printed

# Each of these stays inside a block of 8 bytes or more. They reach its start, its middle and its
# end, by a constant or by either size, and with or without a test first.
bodies='bytes[0] = u8(block.key)
bytes[7] += u8(block.key)
bytes[block.size - 1] = u8(block.key)
bytes[bytes.size / 2] = u8(block.key)
bytes[block.offset % bytes.size] = u8(block.key)
bytes[2..block.size].fill(u8(block.key))
bytes[bytes.size - 3..].fill(u8(block.key))
bytes.store_le64(0, u64(block.key))
if block.size > 0 { bytes[0] = u8(block.key) }
if block.offset > 0 { bytes[1] = u8(block.key) }
if block.size > 8 { bytes[8] = u8(block.key) } else { bytes.swap(0, 7) }
for i in reverse 0..block.size { bytes[i] = u8(block.key + i) }
for i in 0..8 { bytes[i] = bytes[bytes.size - 1 - i] + u8(block.key) }'

# Each is given to `fill` in every way, and has to write what it does in a plain loop.
every_writer() {
  cat <<'END'
import local/bulkalloc { Allocator, Block, Plan, Request, StalePlan }

type Stored { write: fn(Block, edit [u8]) }

fn forward<E>(plan: Plan, heap: Allocator, edit region: [u8], write: pure fn(Block, edit [u8]) fails E)
    fails StalePlan | E {
  plan.fill(heap, edit region, write)
}
END

  n=0
  echo "$bodies" | while read -r body; do
    n=$((n + 1))
    cat <<END
fn named_$n(block: Block, edit bytes: [u8]) { $body }
inline fn inlined_$n(block: Block, edit bytes: [u8]) { $body }

fn requiring_$n(block: Block, edit bytes: [u8]) {
  require bytes.size >= 8, bytes.size == block.size

  $body
}

fn agrees_$n(plan: Plan, heap: Allocator) -> Bool {
  var expected = List.filled(plan.capacity, u8(0)), regions = List.filled(6, expected)
  for block in plan.placed { named_$n(block, edit expected[block.offset..][..block.size]) }

  stored = Stored { write: named_$n }
  plan.fill(heap, edit regions[0], (block, edit bytes) => { $body })
  plan.fill(heap, edit regions[1], named_$n)
  plan.fill(heap, edit regions[2], inlined_$n)
  plan.fill(heap, edit regions[3], requiring_$n)
  plan.fill(heap, edit regions[4], stored.write)
  forward(plan, heap, edit regions[5], (block, edit bytes) => { $body })
  expected.any(byte => byte > 0) and regions.all(region => region == expected)
}
END
  done

  cat <<'END'
fn main() {
  var heap = Allocator.new(64)
  plan = heap.apply([1, 2, 3].map(key => Request { key, size: 7 + key }))
END

  echo "$bodies" | awk '{ print "  Console.print(\"{agrees_" NR "(plan, heap)}\")" }'
  echo '}'
}

every_writer | ship
prints $(echo "$bodies" | sed 's/.*/true/')

# A program that asks for proof of its indexes needs to know that the two sizes are the same.
ship <<'END'
must only panic explicitly

import local/bulkalloc { Allocator, Request }

fn main() {
  var heap = Allocator.new(4), region = List.filled(4, u8(0))
  plan = heap.apply([Request { key: 1, size: 2 }, Request { key: 2, size: 2 }])
  if region.size != plan.capacity { panic("the region is the heap's") }
  plan.fill(heap, edit region, (block, edit bytes) => {
    for i in 0..block.size { bytes[i] = u8.wrap(block.key) }
  })

  Console.print("{region.map(byte => Int(byte))}")
}
END

prints '[1, 1, 2, 2]'
