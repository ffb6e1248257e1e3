// Digests that tell whether two builds, or two thread counts, gave the same answers.
import bulkalloc { Move, Plan }

pub fn of_plan(plan: Plan) -> Text {
  var digest: u64 = 0
  for block in plan.placed { mix(edit digest, [block.key, block.offset, block.serial]) }
  for request in plan.deferred { mix(edit digest, [request.key]) }
  for tail in plan.tails { mix(edit digest, [tail.offset, tail.size]) }
  "{plan.placed.size} placed, {plan.deferred.size} deferred, {plan.tails.size} tails, {digest}"
}

pub fn of_moves(moves: [Move]) -> Text {
  var digest: u64 = 0
  for move in moves {
    mix(edit digest, [move.was.serial, move.was.offset, move.now.offset])
  }

  "{moves.size} moved, {digest}"
}

pub fn of_bytes(bytes: [u8]) -> u64 {
  require bytes.size % 4 == 0

  var digest: u64 = 0
  for at in 0..bytes.size by 4 { mix(edit digest, [Int(bytes.load_le32(at))]) }
  digest
}

fn mix(edit digest: u64, numbers: [Int]) {
  for number in numbers {
    digest = (digest.rotate_left(23) ^ u64.wrap(number)) *% 0x9e37_79b9_7f4a_7c15
  }
}
