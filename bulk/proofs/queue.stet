// Why sorting the sections by their leaders' ranks gives a line with every request.
part of queue

// The lowest rank in a section's group, or its own if it has no group.
spec fn is_leader(sorted: [Section], rank: Int, leader: Int) -> Bool {
  0 <= leader <= rank < sorted.size
    and sorted[leader].group == sorted[rank].group
    and if sorted[rank].group is none {
      leader == rank
    } else {
      every earlier in 0..leader { sorted[earlier].group != sorted[rank].group }
    }
}

spec fn has_rank(list: [Tagged], rank: Int) -> Bool {
  any each in list { each.rank == rank }
}

spec fn ties_rise(list: [Tagged]) -> Bool {
  every j in 0..list.size {
    every i in 0..j { list[i].tag != list[j].tag or list[i].rank < list[j].rank }
  }
}

spec fn tags_rise(list: [Tagged]) -> Bool {
  every j in 0..list.size {
    every i in 0..j { list[i].tag <= list[j].tag }
  }
}

// Every section is there, tagged with its leader, and each group's are in key order.
spec fn is_tagged(list: [Tagged], sorted: [Section]) -> Bool {
  (every each in list { is_leader(sorted, each.rank, each.tag) })
    and (every rank in 0..sorted.size { has_rank(list, rank) })
    and ties_rise(list)
}

// The sections of groups are there, tagged with their groups' numbers, in order of group and rank.
spec fn is_by_group(list: [Tagged], sorted: [Section]) -> Bool {
  (every each in list {
    0 <= each.rank < sorted.size and sorted[each.rank].group == each.tag
  })
    and (every rank, section in sorted { section.group is none or has_rank(list, rank) })
    and ties_rise(list)
    and tags_rise(list)
}

proof fn sections_are_apart(sorted: [Section], asked: [Request], i: Int, j: Int) {
  require batch.cover(sorted, asked, 0), 0 <= i < j < sorted.size
  decreases j
  claim sorted[i].piece.first + sorted[i].piece.count <= sorted[j].piece.first

  if i + 1 < j { sections_are_apart(sorted, asked, i, j - 1) }
}

// The rank of the section that has a position.
spec fn rank_at(sorted: [Section], position: Int, end: Int) -> Int {
  decreases end

  if 0 < end <= sorted.size and position < sorted[end - 1].piece.first {
    rank_at(sorted, position, end - 1)
  } else {
    end - 1
  }
}

proof fn section_has(sorted: [Section], asked: [Request], position: Int, end: Int) {
  require batch.cover(sorted, asked, 0),
    0 <= end <= sorted.size,
    0 <= position < batch.end_of(sorted, end, 0)
  decreases end

  spec rank = rank_at(sorted, position, end)
  claim 0 <= rank < end
    and sorted[rank].piece.has(position)
    and lines.group_at(asked, position) == sorted[rank].group

  if end > 0 and position < sorted[end - 1].piece.first {
    section_has(sorted, asked, position, end - 1)
  }
}

spec fn is_piece_for(piece: Piece, each: Tagged, sorted: [Section]) -> Bool {
  0 <= each.rank < sorted.size
    and piece == Piece { ..sorted[each.rank].piece, kind: piece.kind }
    and (piece.kind == :lone) == (sorted[each.rank].group is none)
    and (piece.kind == :following) == (each.tag != each.rank)
}

proof fn piece_is_true(sorted: [Section], asked: [Request], each: Tagged, piece: Piece) {
  require batch.cover(sorted, asked, 0),
    is_leader(sorted, each.rank, each.tag),
    is_piece_for(piece, each, sorted)
  claim lines.is_true(piece, asked) and piece.need <= piece.bytes
  claim lines.group_at(asked, piece.first) == sorted[each.rank].group

  if piece.kind == :leading {
    prove every position in 0..piece.first {
      not lines.are_mates(asked, position, piece.first)
    } by {
      section_has(sorted, asked, position, each.rank)
    }
  }
}

proof fn queue_is_line(sorted: [Section], asked: [Request], list: [Tagged], line: [Piece]) {
  require batch.cover(sorted, asked, 0),
    is_tagged(list, sorted),
    tags_rise(list),
    line.size == list.size
  require every i, piece in line { is_piece_for(piece, list[i], sorted) }
  claim is_queue(line, asked)

  prove every i, piece in line {
    lines.is_true(piece, asked)
      and piece.need <= piece.bytes
      and lines.group_at(asked, piece.first) == sorted[list[i].rank].group
  } by {
    piece_is_true(sorted, asked, list[i], piece)
  }

  prove every j, piece in line {
    piece.kind != :following or (j > 0 and list[j - 1].tag == list[j].tag)
  } by {
    prove is_leader(sorted, list[j].rank, list[j].tag) and has_rank(list, list[j].tag)
  }

  prove every j in 0..line.size {
    every i in 0..j { list[i].rank != list[j].rank }
  }

  prove every position: Int {
    lines.times(line, position) == Int(0 <= position < asked.size)
  } by {
    prove every j in 0..line.size {
      every i in 0..j { not (line[i].has(position) and line[j].has(position)) }
    } by {
      sections_are_apart(
        sorted,
        asked,
        min(list[i].rank, list[j].rank),
        max(list[i].rank, list[j].rank),
      )
    }

    if 0 <= position < asked.size { section_has(sorted, asked, position, sorted.size) }
  }
}
