// Blocks that are next to each other both in key order and in the region.
import ./batch { Request }
import ./by_address { Addressed }
import ./lines

pub const longest = 64

// A batch has hundreds of thousands of runs, so the position and the count share a word.
pub type Run { pub readonly offset: Size, packed: Int where it >= 0 }

// `first` and `end` are positions in key order.
pub inline fn Run.new(offset: Size, first: Size, end: Size) -> Run {
  require first < end <= first + longest
  claim result.offset == offset and result.first() == first and result.end() == end

  Run { offset, packed: first * longest + (end - first - 1) }
}

pub fn Run.first(self) -> Int { @packed / longest }
pub fn Run.end(self) -> Int { @first() + @packed % longest + 1 }

pub spec fn Run.has(self, position: Int) -> Bool { @first() <= position < @end() }

pub spec fn Run.bytes(self, asked: [Request]) -> Int {
  lines.bytes_before(asked, @end()) - lines.bytes_before(asked, @first())
}

pub spec fn Run.has_byte(self, asked: [Request], byte: Int) -> Bool {
  @offset <= byte < @offset + @bytes(asked)
}

// How many of the runs have the request at this position.
pub spec fn times(runs: [Run], position: Int) -> Int { runs.count(run => run.has(position)) }

// How many of the runs have this byte of the region.
pub spec fn byte_times(runs: [Run], asked: [Request], byte: Int) -> Int {
  runs.count(run => run.has_byte(asked, byte))
}

pub Run is Addressed {
  fn address(self) -> Size { @offset }
}
