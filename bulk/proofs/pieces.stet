// Why choosing requests by their needs leaves a line.
part of pieces

// The piece has this request, and its need is on that side of the limit.
spec fn Piece.offers(self, asked: [Request], position: Int, limit: Int, side: Side) -> Bool {
  @has(position) and (@need_of(asked, position) > limit) == (side == :above)
}

spec fn Piece.is_kept_member(self, limit: Int, side: Side) -> Bool {
  @kind != :lone and (@need > limit) == (side == :above)
}

// `kept` is what was chosen from the pieces from `start` up to `end`.
spec fn is_chosen(
  kept: [Piece],
  line: [Piece],
  asked: [Request],
  start: Int,
  end: Int,
  limit: Int,
  side: Side,
) -> Bool {
  0 <= start <= end <= line.size
    and (every piece in kept { lines.is_true(piece, asked) })
    and lines.is_drawn_from(kept, line)
    and (every i, piece in kept {
      piece.kind != :following
        or if i > 0 {
          lines.are_mates(asked, kept[i - 1].first, piece.first)
        } else {
          start > 0
            and line[start - 1].is_kept_member(limit, side)
            and lines.are_mates(asked, line[start - 1].first, piece.first)
        }
    })
    and (start < end or kept.size == 0)
    and (start == end
      or not line[end - 1].is_kept_member(limit, side)
      or kept.last() == line[end - 1])
    and every position: Int {
      lines.times(kept, position)
        == line[start..end].count(piece => piece.offers(asked, position, limit, side))
    }
}

proof fn choices_join(
  front: [Piece],
  back: [Piece],
  line: [Piece],
  asked: [Request],
  start: Int,
  middle: Int,
  end: Int,
  limit: Int,
  side: Side,
) {
  require is_chosen(front, line, asked, start, middle, limit, side),
    is_chosen(back, line, asked, middle, end, limit, side)
  claim is_chosen(front + back, line, asked, start, end, limit, side)
}

spec fn is_choice(kept: [Piece], piece: Piece, asked: [Request], limit: Int, side: Side) -> Bool {
  (every each in kept {
    lines.is_true(each, asked) and (each.kind == :lone) == (piece.kind == :lone)
  })
    and (piece.kind == :lone
      or kept == if piece.is_kept_member(limit, side) { [piece] } else { [] })
    and every position: Int {
      lines.times(kept, position) == Int(piece.offers(asked, position, limit, side))
    }
}

proof fn chunks_are_chosen(
  chunks: [List<Piece>],
  line: [Piece],
  asked: [Request],
  limit: Int,
  side: Side,
) {
  require every n, chunk in chunks {
    is_chosen(chunk, line, asked, n * chunk_size, min((n + 1) * chunk_size, line.size), limit, side)
  }

  decreases chunks.size
  claim is_chosen(
    scan.joined(chunks),
    line,
    asked,
    0,
    min(chunks.size * chunk_size, line.size),
    limit,
    side,
  )

  if chunks.last() is some(last) {
    n = chunks.size - 1
    chunks_are_chosen(chunks[..n], line, asked, limit, side)
    choices_join(
      scan.joined(chunks[..n]),
      last,
      line,
      asked,
      0,
      n * chunk_size,
      min((n + 1) * chunk_size, line.size),
      limit,
      side,
    )
  }
}

proof fn need_decides(line: [Piece], asked: [Request], position: Int, limit: Int, side: Side) {
  require lines.times(line, position) <= 1
  decreases line.size
  claim line.count(piece => piece.offers(asked, position, limit, side))
    == if (need_at(line, asked, position) > limit) == (side == :above) {
      lines.times(line, position)
    } else {
      0
    }

  if line.size > 0 {
    need_decides(line[..line.size - 1], asked, position, limit, side)
  }
}

pub proof fn need_is_from_a_piece(line: [Piece], asked: [Request], position: Int) {
  require lines.times(line, position) > 0
  decreases line.size
  claim any piece in line {
    piece.has(position) and piece.need_of(asked, position) == need_at(line, asked, position)
  }

  if line.last() is some(last) and not last.has(position) {
    need_is_from_a_piece(line[..line.size - 1], asked, position)
  }
}

proof fn choice_is_line(kept: [Piece], line: [Piece], asked: [Request], limit: Int, side: Side) {
  require lines.is_line(line, asked),
    lines.needs_agree(line, asked),
    is_chosen(kept, line, asked, 0, line.size, limit, side)
  claim is_side(kept, line, asked, limit, side)

  prove every position: Int {
    lines.times(kept, position)
      == if (need_at(line, asked, position) > limit) == (side == :above) {
        lines.times(line, position)
      } else {
        0
      }
  } by {
    need_decides(line, asked, position, limit, side)
  }

  prove every a: Int {
    every b: Int {
      not lines.are_mates(asked, a, b) or lines.times(kept, a) == lines.times(kept, b)
    }
  } by {
    if lines.times(line, a) > 0 {
      need_is_from_a_piece(line, asked, a)
      need_is_from_a_piece(line, asked, b)
      prove need_at(line, asked, a) == need_at(line, asked, b)
    }
  }
}
