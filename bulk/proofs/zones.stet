// Why cutting a line, and sharing needs within its groups, keeps it a line.
part of zones

proof fn first_is_trimmed(part: [Piece], trimmed: Piece, asked: [Request]) {
  require lines.is_line(part, asked), part.size > 0, part[0].kind == :lone, trimmed.kind == :lone
  require lines.is_true(trimmed, asked),
    part[0].first <= trimmed.first,
    trimmed.end() == part[0].end()

  spec after = part.with_item_at(0, trimmed)
  claim every position: Int {
    lines.times(after, position)
      == lines.times(part, position) - Int(part[0].first <= position < trimmed.first)
  }

  claim lines.is_line(after, asked)
}

pub proof fn dealt_is_within(line: [Piece], cut: Cut, position: Int) {
  require cut.is_in(line)
  claim 0 <= dealt(line, cut, position) <= lines.times(line, position)
}

spec fn differ_in_needs(line: [Piece], original: [Piece]) -> Bool {
  line.size == original.size
    and every i, piece in line { piece == Piece { ..original[i], need: piece.need } }
}

// The piece's need is no more than its group's demand, unless that's more than is free.
pub spec fn is_fair(piece: Piece, asked: [Request], free: Int) -> Bool {
  piece.kind == :lone
    or piece.need <= lines.demand(asked, piece.first)
    or free < lines.demand(asked, piece.first)
}

spec fn shares_need(line: [Piece], i: Int, asked: [Request], free: Int) -> Bool {
  0 <= i < line.size
    and is_fair(line[i], asked, free)
    and (line[i].kind != :following or (i > 0 and line[i - 1].need == line[i].need))
}

proof fn need_is_from_leader(line: [Piece], asked: [Request], free: Int, at: Int) {
  require 0 <= at < line.size, every i in 0..line.size { shares_need(line, i, asked, free) }
  decreases at
  claim line.get(lines.leader_of(line, at))?.need == line[at].need

  if at > 0 { need_is_from_leader(line, asked, free, at - 1) }
}

proof fn needs_are_shared(line: [Piece], original: [Piece], asked: [Request], free: Int) {
  require lines.is_line(original, asked), differ_in_needs(line, original)
  require every i in 0..line.size { shares_need(line, i, asked, free) }
  claim lines.is_line(line, asked)
    and lines.needs_agree(line, asked)
    and every piece in line { is_fair(piece, asked, free) }
  claim every position: Int {
    lines.times(line, position) == lines.times(original, position)
  }

  prove every position: Int {
    lines.times(line, position) == lines.times(original, position)
  }

  prove every i, a in line {
    every j, b in line {
      not lines.are_mates(asked, a.first, b.first) or a.need == b.need
    }
  } by {
    lines.mates_share_leader(line, asked, i, j)
    need_is_from_leader(line, asked, free, i)
    need_is_from_leader(line, asked, free, j)
  }
}
