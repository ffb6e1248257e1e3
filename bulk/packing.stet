// Packs requests into holes, a run at a time. A piece whose total fits is never opened.
import ./batch { Wanted }
import ./holes { Span }
import ./ledger
import ./pieces { Piece }
import ./rooms { Rooms }
import ./runs { Run }

// The runs that were placed, and the requests that were left out, in order.
pub data Packed { placed: List<Run> = [], left: List<Piece> = [] }

// Puts each request in the first hole that holds it, along with as many of the next as also fit. If
// no hole holds one, its whole group is left out. The line has each group wholly or not at all.
pub simd fn pack<R: Rooms>(line: [Piece], wanted: Wanted, holes: [Span], edit space: R) -> Packed {
  var placed = List<Run>(), left = List<Piece>()
  placed.reserve_exact(min(pieces.request_count(line), line.size + 3 * holes.size / 2))

  // The hole that's being filled. Its room is kept here until it's closed, and is -1 if there's
  // none.
  var hole: Size = 0, hole_end = 0, room = -1
  var next = 0, leader = 0, runs_before_leader = 0
  while next < line.size {
    piece = line[next]
    if piece.kind == :leading { (leader, runs_before_leader) = (next, placed.size) }
    next += 1
    if piece.bytes <= room {
      placed.push(Run.new(hole_end - room, piece.first, piece.end()))
      room -= piece.bytes
      continue
    }

    // A group's pieces can be anywhere.
    for later in line[next..].first_items(4) { wanted.blocks.prefetch(later.first) }
    waiting = wanted.blocks[..piece.end()]
    var i = piece.first
    while i < waiting.size {
      size = waiting[i].size
      if size > room {
        found = space.first_fit(size)
        if room >= 0 { space.give_back(hole, room) }
        room = -1
        hole = found else {
          if piece.kind != :lone { break }
          leave_out(edit left, piece, i, size)
          i += 1
          continue
        }

        (hole_end, room) = (holes[hole].end(), space.take_room(hole))
        holes.prefetch(hole + 32)
      }

      (first, offset) = (i, hole_end - room)
      while i < waiting.size and waiting[i].size <= room {
        wanted.blocks.prefetch(i + ledger.blocks_ahead)
        room -= waiting[i].size
        i += 1
      }

      placed.push(Run.new(offset, first, i))
    }

    if i < waiting.size {
      take_back(placed[runs_before_leader..], holes, edit space)
      placed.truncate(runs_before_leader)
      while next < line.size and line[next].kind == :following { next += 1 }
      left.extend(line[leader..next])
    }
  }

  if room >= 0 { space.give_back(hole, room) }
  Packed { placed, left }
}

// Adds request i of a lone piece, and keeps it with its neighbor if that was left out too.
fn leave_out(edit left: List<Piece>, piece: Piece, i: Size, size: Size) {
  if i > piece.first and edit left.last() is some(last) and last.end() == i {
    last = Piece {
      ..last,
      count: last.count + 1,
      bytes: last.bytes + size,
      need: max(last.need, size),
    }
  } else {
    left.push(Piece { first: i, count: 1, bytes: size, need: size })
  }
}

// Undoes the latest runs. They were the last to go in their holes, so no gaps are left.
fn take_back<R: Rooms>(latest: [Run], holes: [Span], edit space: R) {
  for run in reverse latest {
    hole = holes.partition_point(each => each.offset <= run.offset) - 1
    space.give_back(hole, holes[hole].end() - run.offset)
  }
}
