import random

// Returns blocks that come in shuffled runs, with gaps and empty ones, and the bytes they cover.
fn scattered(run_count: Int, edit rng: random.Rng) -> (List<Block>, Int) {
  var runs = List<List<Block>>(), end = 0
  for _ in 0..run_count {
    runs.push(List.filled_by(rng.below(if rng.chance(0.1) { 150 } else { 5 }), _ => {
      size = rng.below(if rng.chance(0.1) { 2 } else { 40 })
      end += size
      Block { key: 0, offset: if size == 0 { 0 } else { end - size }, size, serial: 0 }
    }))

    end += rng.below(3)
  }

  rng.shuffle(edit runs)
  var blocks = runs.flatten()
  for i, edit block in blocks { block.key = i }
  (blocks, end)
}

data Refused { key: Int }

fn check_lending(run_count: Int, seed: Int) {
  var rng = random.new(seed)
  (blocks, size) = scattered(run_count, edit rng)
  var region = List.filled(size, u8(0)), expected = List.filled(size, u8(0))
  lend(blocks, edit region, (block, edit bytes) => {
    for edit byte in bytes { byte += u8(1 + block.key % 100) }
  })

  for block in blocks {
    expected[block.offset..][..block.size].fill(u8(1 + block.key % 100))
  }

  expect region == expected

  for smallest in [0, 1] {
    refused = blocks.filter(block => block.key % 3 == 2 and block.size >= smallest)
    lowest = refused.min_by(block => (block.offset + block.size, block.key)) else continue
    var failed: Int? = none
    lend(blocks, edit region, (block, edit _bytes) => {
      if block.key % 3 == 2 and block.size >= smallest { fail Refused { key: block.key } }
    }) catch refusal {
      failed = refusal.key
    }

    expect failed == lowest.key
  }
}

test "each block is lent once, and the lowest failure wins" (run_count: u8, seed: u32) {
  check_lending(run_count, seed)
}

test "that holds with runs of the greatest length" {
  set_time_limit(120s)
  check_lending(8000, 1)
}
