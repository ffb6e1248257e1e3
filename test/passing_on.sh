#!/bin/sh
# Wraps a fill in several ways, in a program that imports the package, and has its writer pass on an
# inner fill's refusal. That must never reach the program's `catch StalePlan`.
set -e

. test/setup/importer.sh

cat > common <<'END'
import local/bulkalloc { Allocator, Block, Plan, Request, StalePlan }

type Job { plan: Plan, heap: Allocator }
type Stored { write: fn(Block, edit [u8]) fails StalePlan }
data BadTile { key: Int }
data Wrapped<T> { cause: T }

// It only fails with StalePlan.
fn divide(block: Block, edit bytes: [u8]) {
  if block.key == 1 { return bytes.fill(1) }
  var inner = Allocator.new(2)
  plan = inner.apply([Request { key: 99, size: 1 }]) catch _ { panic("the key is unique") }
  _ = inner.apply([], plan.placed) catch _ { panic("the block is allocated") }
  plan.fill(inner, edit bytes, (_, edit part) => part.fill(99))
}

// It can also fail with a type of its own.
fn mixed(block: Block, edit bytes: [u8]) {
  if block.key == 3 { fail BadTile { key: 3 } }
  divide(block, edit bytes)
}

fn wrapping(block: Block, edit bytes: [u8]) {
  divide(block, edit bytes) catch stale { fail Wrapped { cause: stale } }
}

fn generic<E>(job: Job, edit region: [u8], write: pure fn(Block, edit [u8]) fails E) {
  job.plan.fill(job.heap, edit region, write)
}

inline fn nested<E>(job: Job, edit region: [u8], write: pure fn(Block, edit [u8]) fails E) {
  generic(job, edit region, (block, edit bytes) => {
    if block.key == 3 { fail BadTile { key: 3 } }
    write(block, edit bytes)
  })
}

fn listing<E>(job: Job, edit region: [u8], write: pure fn(Block, edit [u8]) fails StalePlan | E) {
  job.plan.fill(job.heap, edit region, write)
}

fn main() {
  var heap = Allocator.new(4), region = List.filled(4, u8(0))
  plan = heap.apply([Request { key: 1, size: 2 }, Request { key: 2, size: 2 }])
  helper(Job { plan, heap }, edit region) catch StalePlan(_) { Console.print("taken for a refusal") }
}
END

# The first argument says how the program should end, and the second is the helper's body.
ends() {
  { cat common; echo "fn helper(job: Job, edit region: [u8]) { $2 }"; } > src/main.stet
  if ! stet build --dev -o program > report 2>&1; then
    ending=$(grep -q 'refused: A writer can fail with StalePlan' report && echo 'not built' || cat report)
  elif ./program > report 2>&1; then
    ending=$(cat report)
  else
    ending=$(grep -q "a writer passed on another fill's StalePlan" report && echo stopped || cat report)
  fi

  if [ "$ending" != "$1" ]; then
    echo "$2: expected \"$1\", but got \"$ending\""
    status=1
  fi
}

status=0
for writer in divide mixed; do
  ends stopped "job.plan.fill(job.heap, edit region, $writer)"
  ends stopped "listing(job, edit region, $writer)"
  ends 'not built' "generic(job, edit region, $writer)"
  ends 'not built' "nested(job, edit region, $writer)"
done

ends stopped 'job.plan.fill(job.heap, edit region, Stored { write: divide }.write)'

# A failure that only holds a StalePlan is the writer's own.
catching='catch Wrapped(_) { Console.print("failed") }'
ends failed "job.plan.fill(job.heap, edit region, wrapping) $catching"
ends failed "nested(job, edit region, wrapping) $catching"
exit $status
