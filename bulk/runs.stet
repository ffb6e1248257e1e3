// Blocks that are next to each other both in key order and in the region.
import ./by_address { Addressed }

pub const longest = 64

// A batch has hundreds of thousands of runs, so the position and the count share a word.
pub type Run { pub readonly offset: Size, packed: Int where it >= 0 }

// `first` and `end` are positions in key order.
pub inline fn Run.new(offset: Size, first: Size, end: Size) -> Run {
  require first < end <= first + longest

  Run { offset, packed: first * longest + (end - first - 1) }
}

pub fn Run.first(self) -> Int { @packed / longest }
pub fn Run.end(self) -> Int { @first() + @packed % longest + 1 }

pub Run is Addressed {
  fn address(self) -> Size { @offset }
}
