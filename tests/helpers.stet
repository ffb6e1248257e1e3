// Shorthand that the tests share. The programs that test/'s scripts build use it too, so it isn't
// in a .tests file.
import bulkalloc { Block, Move, Plan, Request, Span }

pub fn ask(key: Int, size: Size) -> Request { Request { key, size } }
pub fn member(key: Int, size: Size, group: Int) -> Request { Request { key, size, group } }
pub fn span(offset: Size, size: Size) -> Span { Span { offset, size } }
pub fn move(was: Block, offset: Size) -> Move { Move { was, now: Block { ..was, offset } } }

// Returns each placed block's key and offset.
pub fn offsets(plan: Plan) -> List<(Int, Int)> {
  plan.placed.map(block => (block.key, Int(block.offset)))
}

// Returns a region in which each byte holds its own offset, so that a move shows.
pub fn counting(size: Size) -> List<u8> { List.filled_by(size, offset => u8(offset)) }

pub fn write_key(block: Block, edit bytes: [u8]) { bytes.fill(u8(block.key)) }

// A writer's own failure.
pub data BadTile { key: Int }
