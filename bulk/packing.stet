// Packs requests into holes, a run at a time. A piece whose total fits is never opened.
part proofs/packing

import ./batch { Asked, Request, Wanted }
import ./holes { Span }
import ./lines
import ./pieces { Piece }
import ./rooms { Rooms }
import ./runs { Run }
import ./scan
import ./spending { are_apart, is_spent, outgrows, room_fits, spare, spare_changes }

// The runs that were placed, and the requests that were left out, in order.
pub data Packed { placed: List<Run> = [], left: List<Piece> = [] }

// Each of the line's requests is in one run or else is left, and no group is divided.
pub spec fn is_divided(line: [Piece], placed: [Run], left: [Piece], asked: [Request]) -> Bool {
  lines.is_line(left, asked) and lines.is_drawn_from(left, line) and every position: Int {
    runs.times(placed, position) + lines.times(left, position) == lines.times(line, position)
  }
}

pub spec fn rooms_of<R: Rooms>(space: R, count: Int) -> [Int] {
  range_list(0, count).map(hole => Int(space.room_of(hole)))
}

// Puts each request in the first hole that holds it, along with as many of the next as also fit. If
// no hole holds one, its whole group is left out.
internal simd fn pack<R: Rooms>(
  line: [Piece],
  wanted: Wanted,
  holes: [Span],
  edit space: R,
) -> Packed {
  spec asked = wanted.asked
  spec start = rooms_of(old space, holes.size)
  proved require lines.is_line(line, asked), are_apart(holes), room_fits(holes, start)
  claim is_divided(line, result.placed, result.left, asked)
  claim is_spent(holes, start, rooms_of(space, holes.size), result.placed, asked)
  claim every position: Int {
    lines.times(result.left, position) == 0
      or outgrows(lines.demand(asked, position), rooms_of(space, holes.size))
  }

  blocks = wanted.blocks
  var placed = List<Run>(), left = List<Piece>()
  placed.reserve_exact(min(pieces.request_count(line), line.size + 3 * holes.size / 2))
  spec job = Job { line, asked: wanted.asked, holes, start: rooms_of(space, holes.size) }
  spec var work = Work { placed: [], left: [], rooms: job.start }
  spec var saved = work

  // The hole that's being filled. Its room is kept here until it's closed, and is -1 if there's
  // none.
  var hole: Size = 0, hole_end = 0, room = -1
  var next = 0, leader = 0, runs_before_leader = 0
  while next < line.size {
    invariant 0 <= next <= line.size
      and job.has_done(work, next, 0, 0)
      and work.placed == placed
      and work.left == left
    invariant is_in_step(space, work.rooms, hole, room)
      and (room < 0 or hole_end == holes[hole].end())
    invariant lines.is_boundary(line, next)
      or (is_in_group(line, leader, next)
        and runs_before_leader == saved.placed.size
        and job.can_undo(work, saved, leader, bytes_of(line, leader, next)))

    piece = line[next]
    if piece.kind == :leading {
      (leader, runs_before_leader) = (next, placed.size)
      spec saved = work
    }

    spec (at, spent) = (next, bytes_of(line, leader, next))
    next += 1
    prove lines.is_true(piece, job.asked)
    proof lines.bytes_rise(job.asked, piece.first, piece.end())
    prove piece.kind == :lone
      or (is_in_group(line, leader, next)
        and job.can_undo(work, saved, leader, spent)
        and bytes_of(line, leader, next) == spent + piece.bytes)
    if piece.bytes <= room {
      run = Run.new(hole_end - room, piece.first, piece.end())
      placed.push(run)
      room -= piece.bytes
      proof run_is_placed(job, work, run, hole, at, piece.first)

      spec work = work.with_run(run, hole, job.asked)
      proof piece_is_done(job, work, at)
      continue
    }

    // A group's pieces can be anywhere.
    for later in line[next..].first_items(4) { blocks.prefetch(later.first) }
    waiting = blocks[..piece.end()]
    var i = piece.first
    while i < waiting.size {
      spec in_piece = lines.bytes_before(job.asked, i) - lines.bytes_before(job.asked, piece.first)

      invariant piece.first <= i <= waiting.size
        and job.has_done(work, at, piece.first, i)
        and work.placed == placed
        and work.left == left
      invariant is_in_step(space, work.rooms, hole, room)
        and (room < 0 or hole_end == holes[hole].end())
      invariant piece.kind == :lone or job.can_undo(work, saved, leader, spent + in_piece)

      size = waiting[i].size
      if size > room {
        found = space.first_fit(size)
        prove found is not none or outgrows(size, work.rooms)
        if room >= 0 { space.give_back(hole, room) }
        room = -1
        hole = found else {
          if piece.kind != :lone { break }
          leave_out(edit left, piece, i, size, wanted.asked, line)
          proof request_is_left(job, work, left, at, piece.first, i)
          spec work = Work { ..work, left }
          i += 1
          continue
        }

        (hole_end, room) = (holes[hole].end(), space.take_room(hole))
        holes.prefetch(hole + 32)
      }

      (first, offset) = (i, hole_end - room)
      while i < waiting.size and waiting[i].size <= room {
        invariant first <= i <= waiting.size and room >= 0
        invariant room
          == work.rooms[hole]
            - (lines.bytes_before(job.asked, i) - lines.bytes_before(job.asked, first))

        blocks.prefetch(i + scan.prefetch_distance)
        room -= waiting[i].size
        i += 1
      }

      run = Run.new(offset, first, i)
      placed.push(run)
      proof run_is_placed(job, work, run, hole, at, piece.first)
      proof if piece.kind != :lone {
        run_can_be_undone(
          job,
          work,
          saved,
          run,
          hole,
          leader,
          spent + lines.bytes_before(job.asked, first) - lines.bytes_before(job.asked, piece.first),
        )
      }

      spec work = work.with_run(run, hole, job.asked)
    }

    if i < waiting.size {
      prove rooms_of(space, holes.size) == work.rooms
      take_back(placed[runs_before_leader..], holes, edit space)
      placed.truncate(runs_before_leader)
      while next < line.size and line[next].kind == :following {
        invariant at < next and is_in_group(line, leader, next)

        next += 1
      }

      left.extend(line[leader..next])
      proof group_is_left(job, work, saved, leader, at, next, i)
      spec work = Work { ..saved, left: saved.left + line[leader..next] }
      prove rooms_of(space, holes.size) == work.rooms
    } else {
      proof piece_is_done(job, work, at)
    }
  }

  if room >= 0 { space.give_back(hole, room) }
  prove rooms_of(space, holes.size) == work.rooms and line[..next] == line
  Packed { placed, left }
}

// Adds request i of a lone piece, and keeps it with its neighbor if that was left out too.
fn leave_out(
  edit left: List<Piece>,
  piece: Piece,
  i: Size,
  size: Size,
  asked: Asked,
  line: [Piece],
) {
  proved require is_left(left, line, asked),
    lines.is_true(piece, asked),
    piece.kind == :lone,
    piece.has(i)
  proved require size == lines.size_at(asked, i)
  claim has_left_out(old left, left, line, asked, i)

  request = Piece { first: i, count: 1, bytes: size, need: size }
  if i > piece.first and edit left.last() is some(last) and last.end() == i {
    last.absorb(request)
  } else {
    left.push(request)
  }

  prove every other: Int {
    lines.times(left, other) == lines.times(old left, other) + Int(other == i)
  }
}

// Undoes the latest runs. They were the last to go in their holes, so no gaps are left.
fn take_back<R: Rooms>(latest: [Run], holes: [Span], edit space: R) {
  proved require are_apart(holes), undone(latest, holes, rooms_of(space, holes.size)) is not none
  claim undone(latest, holes, rooms_of(old space, holes.size)) == rooms_of(space, holes.size)

  for n, run in reverse latest {
    invariant undone(latest[..n], holes, rooms_of(space, holes.size))
      == undone(latest, holes, rooms_of(old space, holes.size))

    spec before = rooms_of(space, holes.size)
    hole = holes.partition_point(each => each.offset <= run.offset) - 1
    space.give_back(hole, holes[hole].end() - run.offset)
    prove rooms_of(space, holes.size) == before.with_item_at(hole, holes[hole].end() - run.offset)
  }
}
