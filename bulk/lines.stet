// The terms and lemmas that proofs use for lines. None of this is compiled.
//
// A *line* is some of a batch's pieces, in the order that they're to be placed. It has no request
// twice, and has each group wholly or not at all, with the group's pieces next to each other.
import ./batch { Request }
import ./pieces { Piece }

pub spec fn size_at(asked: [Request], position: Int) -> Int { asked.get(position)?.size else 0 }
pub spec fn group_at(asked: [Request], position: Int) -> Int? { (try asked.get(position)).group }

// The two requests are in the same group.
pub spec fn are_mates(asked: [Request], a: Int, b: Int) -> Bool {
  group_at(asked, a) is not none and group_at(asked, a) == group_at(asked, b)
}

pub spec fn bytes_before(asked: [Request], end: Int) -> Int {
  decreases end

  if end <= 0 { 0 } else { bytes_before(asked, end - 1) + size_at(asked, end - 1) }
}

// The bytes of a lone request, or of the whole group that a request is in.
pub spec fn demand(asked: [Request], position: Int) -> Int {
  opaque

  group = group_at(asked, position) else return size_at(asked, position)
  batch.group_bytes(asked, group)
}

// How many of the pieces have the request at this position.
pub spec fn times(line: [Piece], position: Int) -> Int { line.count(piece => piece.has(position)) }

pub spec fn is_true(piece: Piece, asked: [Request]) -> Bool {
  (first, end) = (piece.first, piece.first + piece.count)
  first < end <= asked.size
    and piece.bytes == bytes_before(asked, end) - bytes_before(asked, first)
    and (every position in first..end { group_at(asked, position) == group_at(asked, first) })
    and (piece.kind == :lone) == (group_at(asked, first) is none)
    and (piece.kind != :leading
      or every position in 0..first { not are_mates(asked, position, first) })
}

pub spec fn is_chained(line: [Piece], asked: [Request]) -> Bool {
  every i, piece in line {
    piece.kind != :following or (i > 0 and are_mates(asked, line[i - 1].first, piece.first))
  }
}

pub spec fn is_whole(line: [Piece], asked: [Request]) -> Bool {
  every a: Int {
    every b: Int {
      not are_mates(asked, a, b) or times(line, a) == times(line, b)
    }
  }
}

pub spec fn is_line(line: [Piece], asked: [Request]) -> Bool {
  (every piece in line { is_true(piece, asked) })
    and is_chained(line, asked)
    and (every position: Int { times(line, position) <= 1 })
    and is_whole(line, asked)
}

// No group has pieces on both sides of this index.
pub spec fn is_boundary(line: [Piece], at: Int) -> Bool {
  at == line.size or (0 <= at < line.size and line[at].kind != :following)
}

// The line's pieces of groups are all from `source`, unchanged.
pub spec fn is_drawn_from(line: [Piece], source: [Piece]) -> Bool {
  every piece in line { piece.kind == :lone or source.has(piece) }
}

pub spec fn needs_agree(line: [Piece], asked: [Request]) -> Bool {
  every a in line {
    every b in line { not are_mates(asked, a.first, b.first) or a.need == b.need }
  }
}

pub proof fn drawn_needs_agree(line: [Piece], source: [Piece], asked: [Request]) {
  require is_line(line, asked), is_drawn_from(line, source), needs_agree(source, asked)
  claim needs_agree(line, asked)
}

pub proof fn bytes_add_up(asked: [Request], first: Int, end: Int) {
  require 0 <= first <= end <= asked.size
  decreases end
  claim bytes_before(asked, end) - bytes_before(asked, first)
    == asked[first..end].sum(request => Int(request.size))

  if first < end { bytes_add_up(asked, first, end - 1) }
}

pub proof fn bytes_rise(asked: [Request], first: Int, end: Int) {
  require first <= end
  decreases end - first
  claim bytes_before(asked, first) <= bytes_before(asked, end)

  if first < end { bytes_rise(asked, first, end - 1) }
}

pub proof fn mates_demand_alike(asked: [Request], a: Int, b: Int) {
  claim if are_mates(asked, a, b) { demand(asked, a) == demand(asked, b) }
  claim if group_at(asked, a) is none { demand(asked, a) == size_at(asked, a) }
}

// Where the group starts that has the piece at this index.
pub spec fn leader_of(line: [Piece], at: Int) -> Int {
  decreases at

  if 0 < at < line.size and line[at].kind == :following { leader_of(line, at - 1) } else { at }
}

pub proof fn leader_leads(line: [Piece], asked: [Request], at: Int) {
  require is_chained(line, asked), 0 <= at < line.size
  decreases at

  spec leader = leader_of(line, at)
  claim 0 <= leader <= at and line[leader].kind != :following
  claim every i in leader + 1..at + 1 { line[i].kind == :following }
  claim every i in leader..at + 1 {
    group_at(asked, line[i].first) == group_at(asked, line[at].first)
  }

  if at > 0 { leader_leads(line, asked, at - 1) }
}

pub proof fn mates_share_leader(line: [Piece], asked: [Request], i: Int, j: Int) {
  require is_line(line, asked),
    0 <= i < line.size,
    0 <= j < line.size,
    are_mates(asked, line[i].first, line[j].first)
  claim leader_of(line, i) == leader_of(line, j)

  // Both leaders start at the group's lowest position, and only one piece has that.
  (a, b) = (leader_of(line, i), leader_of(line, j))
  prove line[a].first == line[b].first by {
    leader_leads(line, asked, i)
    leader_leads(line, asked, j)
  }
}

proof fn mate_is_on_same_side(line: [Piece], asked: [Request], at: Int, a: Int, b: Int) {
  require is_line(line, asked),
    is_boundary(line, at),
    are_mates(asked, a, b),
    times(line[..at], a) > 0
  claim times(line[at..], b) == 0

  if line[..at].find_where(piece => piece.has(a)) is some(i)
      and line[at..].find_where(piece => piece.has(b)) is some(j) {
    mates_share_leader(line, asked, i, at + j)
    leader_leads(line, asked, i)
    leader_leads(line, asked, at + j)
  }
}

pub proof fn prefix_is_whole(line: [Piece], asked: [Request], at: Int) {
  require is_line(line, asked), is_boundary(line, at)
  claim is_whole(line[..at], asked)

  prove every a: Int {
    every b: Int {
      not are_mates(asked, a, b) or times(line[..at], a) == times(line[..at], b)
    }
  } by {
    if times(line[..at], a) > 0 { mate_is_on_same_side(line, asked, at, a, b) }
    if times(line[..at], b) > 0 { mate_is_on_same_side(line, asked, at, b, a) }
  }
}

pub proof fn slice_is_line(line: [Piece], asked: [Request], start: Int, end: Int) {
  require is_line(line, asked), is_boundary(line, start), is_boundary(line, end), start <= end
  claim is_line(line[start..end], asked)
  claim every position: Int {
    times(line[start..end], position)
      == times(line[..end], position) - times(line[..start], position)
  }

  prefix_is_whole(line, asked, start)
}

pub proof fn lines_join(front: [Piece], back: [Piece], asked: [Request]) {
  require is_line(front, asked), is_line(back, asked)
  require every position: Int { times(front, position) + times(back, position) <= 1 }
  claim is_line(front + back, asked)
  claim every position: Int {
    times(front + back, position) == times(front, position) + times(back, position)
  }
}

// The bytes of the requests before `end` that the line has.
spec fn bytes_in(line: [Piece], asked: [Request], end: Int) -> Int {
  decreases end

  if end <= 0 { return 0 }
  bytes_in(line, asked, end - 1)
    + if times(line, end - 1) > 0 { size_at(asked, end - 1) } else { 0 }
}

proof fn piece_adds_bytes(line: [Piece], piece: Piece, asked: [Request], end: Int) {
  require 0 <= end <= asked.size,
    asked.size <= 1 << 56,
    every position: Int { times(line + [piece], position) <= 1 }
  decreases end
  claim bytes_in(line + [piece], asked, end)
    == bytes_in(line, asked, end)
      + bytes_before(asked, min(end, piece.first + piece.count))
      - bytes_before(asked, min(end, piece.first))

  if end > 0 { piece_adds_bytes(line, piece, asked, end - 1) }
}

proof fn pieces_add_up(line: [Piece], asked: [Request]) {
  require asked.size <= 1 << 56, every piece in line { is_true(piece, asked) }
  require every position: Int { times(line, position) <= 1 }
  decreases line.size
  claim line.sum(piece => piece.bytes) == bytes_in(line, asked, asked.size)

  if line.last() is some(last) {
    front = line[..line.size - 1]
    pieces_add_up(front, asked)
    piece_adds_bytes(front, last, asked, asked.size)
  }
}

proof fn members_add_up(line: [Piece], asked: [Request], group: Int, end: Int) {
  require 0 <= end <= asked.size,
    every position in 0..end {
      times(line, position) == 0 or group_at(asked, position) == group
    }

  decreases end
  claim bytes_in(line, asked, end) <= batch.group_bytes(asked[..end], group)

  if end > 0 { members_add_up(line, asked, group, end - 1) }
}

// The pieces from `start` up to `end` are one group, so they total no more than its demand.
pub proof fn group_is_within_demand(line: [Piece], asked: [Request], start: Int, end: Int) {
  require is_line(line, asked),
    asked.size <= 1 << 56,
    0 <= start < end <= line.size,
    is_boundary(line, end)
  require line[start].kind == :leading, every i in start + 1..end { line[i].kind == :following }
  claim every piece in line[start..end] {
    piece.bytes >= 0 and are_mates(asked, piece.first, line[start].first)
  }

  claim every position: Int {
    times(line[start..end], position) == 0
      or line[start..end].sum(piece => piece.bytes) <= demand(asked, position)
  }

  own = line[start..end]
  leader_leads(line, asked, end - 1)
  prove every piece in own { piece.bytes >= 0 } by {
    bytes_rise(asked, piece.first, piece.first + piece.count)
  }

  prove every position: Int {
    times(own, position) == 0 or are_mates(asked, position, line[start].first)
  }

  pieces_add_up(own, asked)
  if group_at(asked, line[start].first) is some(group) {
    members_add_up(own, asked, group, asked.size)
  }
}
