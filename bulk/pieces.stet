// A *piece* sums up a few requests that are neighbors in key order. Most of planning only looks at
// pieces, and opens one only where it has to be divided.
part proofs/pieces

import parallel
import ./batch { Request, Wanted }
import ./lines
import ./scan

// A piece has lone requests, or the first members of a group, or more of that group.
pub type Kind = lone | leading | following

pub data Piece {
  // The position of its first request in key order.
  first: Size = 0,
  count: u8 = 0,
  kind: Kind = :lone,
  bytes: Int = 0,
  // The size of its largest request. For a group, `zones.share_needs` raises it to the group's.
  need: Int = 0,
}

pub fn Piece.end(self) -> Int { @first + @count }

// Adds the requests of the piece that comes next in key order.
pub inline fn Piece.absorb(edit self, next: Piece) {
  (@count, @bytes, @need) = (@count + next.count, @bytes + next.bytes, max(@need, next.need))
}

pub spec fn Piece.has(self, position: Int) -> Bool { @first <= position < @first + @count }

// Sums up the lone requests from `first` up to `end`.
internal fn lone(wanted: Wanted, first: Size, end: Size) -> Piece {
  require first < end <= wanted.blocks.size, end - first < 256
  proved require every position in first..end { lines.group_at(wanted.asked, position) is none }
  claim result.first == first and result.end() == end and result.kind == :lone
  claim lines.is_true(result, wanted.asked)

  var bytes = 0, need = 0
  for i in first..end {
    bytes += wanted.blocks[i].size
    need = max(need, wanted.blocks[i].size)
  }

  Piece { first, count: u8(end - first), bytes, need }
}

pub fn request_count(line: [Piece]) -> Int {
  scan.map_chunks(line.size, (start, end) => line[start..end].sum(piece => Int(piece.count))).sum()
}

// How many pieces a thread takes at a time.
pub const chunk_size = 512

// The need of one of the piece's requests.
pub spec fn Piece.need_of(self, asked: [Request], position: Int) -> Int {
  if @kind == :lone { min(@need, lines.size_at(asked, position)) } else { @need }
}

pub spec fn need_at(line: [Piece], asked: [Request], position: Int) -> Int {
  last = line.last() else return 0
  if last.has(position) {
    last.need_of(asked, position)
  } else {
    need_at(line[..line.size - 1], asked, position)
  }
}

pub type Side = at_most | above

// `kept` is a line of those requests whose needs are on one side of the limit.
pub spec fn is_side(
  kept: [Piece],
  line: [Piece],
  asked: [Request],
  limit: Int,
  side: Side,
) -> Bool {
  lines.is_line(kept, asked) and lines.is_drawn_from(kept, line) and every position: Int {
    lines.times(kept, position)
      == if (need_at(line, asked, position) > limit) == (side == :above) {
        lines.times(line, position)
      } else {
        0
      }
  }
}

// Returns the requests whose needs are at most `limit`, in order.
internal fn needing_at_most(take line: List<Piece>, wanted: Wanted, limit: Int) -> List<Piece> {
  proved require lines.is_line(line, wanted.asked), lines.needs_agree(line, wanted.asked)
  claim is_side(result, line, wanted.asked, limit, :at_most)

  if parallel.find_where(line, piece => piece.need > limit) is none {
    prove every position: Int {
      lines.times(line, position) == 0 or need_at(line, wanted.asked, position) <= limit
    } by {
      need_is_from_a_piece(line, wanted.asked, position)
    }

    return line
  }

  choose(line, wanted, limit, :at_most)
}

// Returns the others.
internal fn needing_more(line: [Piece], wanted: Wanted, limit: Int) -> List<Piece> {
  proved require lines.is_line(line, wanted.asked), lines.needs_agree(line, wanted.asked)
  claim is_side(result, line, wanted.asked, limit, :above)

  choose(line, wanted, limit, :above)
}

inline fn choose(line: [Piece], wanted: Wanted, limit: Int, side: Side) -> List<Piece> {
  proved require lines.is_line(line, wanted.asked), lines.needs_agree(line, wanted.asked)
  claim is_side(result, line, wanted.asked, limit, side)

  chunks = scan.map_chunks(
    line.size,
    (start, end) => choose_among(line, start, end, wanted, limit, side),
    chunk_size,
  )
  proof chunks_are_chosen(chunks, line, wanted.asked, limit, side)
  proof choice_is_line(scan.joined(chunks), line, wanted.asked, limit, side)
  scan.flatten(chunks, Piece {})
}

inline fn choose_among(
  line: [Piece],
  start: Int,
  end: Int,
  wanted: Wanted,
  limit: Int,
  side: Side,
) -> List<Piece> {
  require 0 <= start <= end <= line.size
  proved require lines.is_line(line, wanted.asked), lines.needs_agree(line, wanted.asked)
  claim is_chosen(result, line, wanted.asked, start, end, limit, side)

  var kept = List<Piece>()
  for i in start..end { add_chosen(edit kept, line[i], wanted, limit, side) }

  kept
}

inline fn add_chosen(edit kept: List<Piece>, piece: Piece, wanted: Wanted, limit: Int, side: Side) {
  proved require lines.is_true(piece, wanted.asked)
  claim (old kept).is_prefix_of(kept)
    and is_choice(kept[old kept.size..], piece, wanted.asked, limit, side)

  if piece.kind == :lone and piece.need > limit {
    add_divided(edit kept, piece, wanted, limit, side)
  } else if (piece.need > limit) == (side == :above) {
    kept.push(piece)
  }
}

fn add_divided(edit kept: List<Piece>, piece: Piece, wanted: Wanted, limit: Int, side: Side) {
  proved require lines.is_true(piece, wanted.asked), piece.kind == :lone, piece.need > limit
  claim (old kept).is_prefix_of(kept)
    and is_choice(kept[old kept.size..], piece, wanted.asked, limit, side)

  spec var added = List<Piece>()
  var first: Int = piece.first
  for i in piece.first..piece.end() + 1 {
    invariant kept == old kept + added
      and piece.first <= first <= i
      and (i <= piece.end() or first == i)
    invariant every position in first..i { piece.offers(wanted.asked, position, limit, side) }
    invariant every position: Int {
      lines.times(added, position)
        == Int(position < first and piece.offers(wanted.asked, position, limit, side))
    }

    if i < piece.end() and (wanted.blocks[i].size > limit) == (side == :above) { continue }
    if first < i {
      part = lone(wanted, first, i)
      kept.push(part)
      spec added = added + [part]
    }

    first = i + 1
  }
}
