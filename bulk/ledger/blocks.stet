// A block, and what can be told about some blocks without asking the ledger.
part of ledger

// Where a request was placed. An empty block's offset is 0. An allocator never repeats a serial, so
// a block that was freed can't be mistaken for a later one in the same place.
pub data Block { key: Int, offset: Size, size: Size, serial: Int }

pub spec fn Block.has(self, byte: Int) -> Bool { @offset <= byte < @offset + @size }

// The two differ in nothing but their offsets, if at all.
pub spec fn Block.is_copy_of(self, other: Block) -> Bool {
  @key == other.key and @size == other.size and @serial == other.serial
}

// Orders blocks from the oldest. Blocks that a caller altered can share a serial, so ties go by the
// other fields, and not by which arrived first.
pub fn age_of(block: Block) -> (Int, Int, Int, Int) {
  (block.serial, block.key, block.offset, block.size)
}

pub fn oldest(blocks: [Block]) -> Block? {
  claim (result is none) == blocks.is_empty()
  claim if result is some(block) {
    blocks.has(block) and every other in blocks { age_of(block) <= age_of(other) }
  }

  blocks.min_by(block => age_of(block))
}

// Returns the offsets of a few hundred of the blocks, which show roughly where the rest are.
pub fn sample_offsets(blocks: [Block]) -> List<Size> {
  var sample = List<Size>()
  for i in 0..blocks.size by blocks.size / 512 + 1 {
    if blocks[i].size > 0 { sample.push(blocks[i].offset) }
  }

  sample
}

pub spec fn times_listed(frees: [Block], serial: Int) -> Int {
  frees.count(block => block.serial == serial)
}

// Returns the oldest block that's listed twice.
pub fn repeated_block(frees: [Block]) -> Block? {
  claim if result is some(block) { frees.has(block) and times_listed(frees, block.serial) > 1 }
  claim every serial: Int {
    times_listed(frees, serial) <= 1 or (result is some(block) and block.serial <= serial)
  }

  var sorted = parallel.map(frees, block => block)
  prove sorted == frees
  parallel.sort_by_int(edit sorted, block => block.serial)
  for i in 1..sorted.size {
    invariant every serial: Int { times_listed(sorted[..min(i, sorted.size)], serial) <= 1 }

    proof next_in_order(sorted, i)
    if sorted[i - 1].serial == sorted[i].serial { return sorted[i] }
  }

  none
}
