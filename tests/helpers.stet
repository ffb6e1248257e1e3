// Shorthand that the tests share. The programs that test/'s scripts build use it too, so it isn't
// in a .tests file.
import bulkalloc { Block, Request, Span }

pub fn ask(key: Int, size: Size) -> Request { Request { key, size } }
pub fn member(key: Int, size: Size, group: Int) -> Request { Request { key, size, group } }
pub fn span(offset: Size, size: Size) -> Span { Span { offset, size } }

pub fn write_key(block: Block, edit bytes: [u8]) { bytes.fill(u8(block.key)) }

// A writer's own failure.
pub data BadTile { key: Int }
