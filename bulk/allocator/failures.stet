// How the public calls fail, and the words that each failure is shown in.
part of allocator

// Why a batch was rejected. A free is `not_allocated` if no allocated block has its key, size and
// serial, and is named as it was given. A `duplicate_free` names the block where it is now.
pub type Rejection = not_allocated(Block) | duplicate_free(Block) | duplicate_key(Int)

Rejection is Shown {
  fn text(self) -> Text {
    match self {
      :not_allocated(block) => "{describe(block)} was already freed, or was never allocated"
      :duplicate_free(block) => "{describe(block)} is freed twice in this batch"
      :duplicate_key(key) => "two requests have the key {key}"
    }
  }
}

// Why a fill was refused. `block` is the lowest-keyed of the plan's blocks that were freed or
// moved. Only `fill` can make one, and a writer can't pass one on, so it's never a writer's
// failure.
pub type StalePlan { pub readonly block: Block }

StalePlan is Shown {
  fn text(self) -> Text {
    "the plan can't be filled, as {describe(@block)} {not_in_place}"
  }
}

// Why room wasn't made. `too_large` has the largest size that would have succeeded with those pins.
pub type Refusal = pin_not_allocated(Block) | too_large(Size)

Refusal is Shown {
  fn text(self) -> Text {
    match self {
      :pin_not_allocated(block) => "{describe(block)} can't be pinned, as it {not_in_place}"
      :too_large(largest) => "room can only be made for a size of up to {largest}"
    }
  }
}

fn describe(block: Block) -> Text { "the block for key {block.key} at offset {block.offset}" }

// A fill or a pin needs a block's present offset, so one that's refused may still be allocated.
const not_in_place = "was freed or moved, or was never allocated"
