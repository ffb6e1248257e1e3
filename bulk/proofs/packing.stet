// What's true at each step of packing, and why undoing a group's runs restores it.
part of packing

// What `pack` was given. `start` has each hole's room at the time.
spec data Job { line: List<Piece>, asked: List<Request>, holes: List<Span>, start: List<Int> }

// The state of a job.
spec data Work { placed: List<Run>, left: List<Piece>, rooms: List<Int> }

spec fn Job.is_valid(self) -> Bool {
  lines.is_line(@line, @asked)
    and @asked.size <= 1 << 56
    and are_apart(@holes)
    and room_fits(@holes, @start)
}

// The work has dealt with the first `count` pieces, and with the positions from `first` up to
// `end`.
spec fn Job.has_done(self, work: Work, count: Int, first: Int, end: Int) -> Bool {
  0 <= count <= @line.size
    and first <= end
    and is_spent(@holes, @start, work.rooms, work.placed, @asked)
    and (every position: Int {
      runs.times(work.placed, position) + lines.times(work.left, position)
        == lines.times(@line[..count], position) + Int(first <= position < end)
    })
    and is_left(work.left, @line, @asked)
    and every position: Int {
      lines.times(work.left, position) == 0 or outgrows(lines.demand(@asked, position), work.rooms)
    }
}

spec fn is_left(left: [Piece], line: [Piece], asked: [Request]) -> Bool {
  (every piece in left { lines.is_true(piece, asked) })
    and lines.is_chained(left, asked)
    and lines.is_whole(left, asked)
    and lines.is_drawn_from(left, line)
}

// The rooms once these runs have been taken back, if each was the last to go in its hole.
spec fn undone(latest: [Run], holes: [Span], rooms: [Int]) -> List<Int>? {
  run = latest.last() else return rooms
  hole = try holes.find_where(each => each.offset <= run.offset <= each.offset + each.size)
  room = holes[hole].offset + holes[hole].size - run.offset
  if hole >= rooms.size or room < rooms[hole] { return none }
  undone(latest[..latest.size - 1], holes, rooms.with_item_at(hole, room))
}

// The group at `leader` has placed `spent` bytes since the work was as `saved`.
spec fn Job.can_undo(self, work: Work, saved: Work, leader: Int, spent: Int) -> Bool {
  @has_done(saved, leader, 0, 0)
    and saved.left == work.left
    and saved.placed.is_prefix_of(work.placed)
    and undone(work.placed[saved.placed.size..], @holes, work.rooms) == saved.rooms
    and saved.rooms.size == work.rooms.size
    and every hole, room in work.rooms { saved.rooms[hole] - spent <= room }
}

spec fn Work.with_run(self, run: Run, hole: Int, asked: [Request]) -> Work {
  if not (0 <= hole < @rooms.size) { return self }
  Work {
    placed: @placed + [run],
    left: @left,
    rooms: @rooms.with_item_at(hole, @rooms[hole] - run.bytes(asked)),
  }
}

// The run is at the front of the hole's room, and fits there.
spec fn Job.is_next_in(self, work: Work, run: Run, hole: Int) -> Bool {
  0 <= hole < @holes.size
    and work.rooms.size == @holes.size
    and run.bytes(@asked) <= work.rooms[hole]
    and run.offset == @holes[hole].offset + @holes[hole].size - work.rooms[hole]
}

proof fn run_is_placed(job: Job, work: Work, run: Run, hole: Int, count: Int, first: Int) {
  require job.has_done(work, count, first, run.first()), job.is_next_in(work, run, hole)
  claim job.has_done(work.with_run(run, hole, job.asked), count, first, run.end())

  lines.bytes_rise(job.asked, run.first(), run.end())
  after = work.with_run(run, hole, job.asked)
  prove every byte: Int {
    spare(job.holes, after.rooms, byte)
      == spare(job.holes, work.rooms, byte) - Int(run.has_byte(job.asked, byte))
  } by {
    spare_changes(job.holes, work.rooms, hole, after.rooms[hole], byte)
  }
}

proof fn run_can_be_undone(
  job: Job,
  work: Work,
  saved: Work,
  run: Run,
  hole: Int,
  leader: Int,
  spent: Int,
) {
  require job.is_valid(), job.can_undo(work, saved, leader, spent), job.is_next_in(work, run, hole)
  require room_fits(job.holes, work.rooms)
  claim job.can_undo(
    work.with_run(run, hole, job.asked),
    saved,
    leader,
    spent + run.bytes(job.asked),
  )
}

proof fn piece_is_done(job: Job, work: Work, count: Int) {
  require 0 <= count < job.line.size
  require job.has_done(
    work,
    count,
    job.line[count].first,
    job.line[count].first + job.line[count].count,
  )
  claim job.has_done(work, count + 1, 0, 0)
}

// `left` has gained just the lone request at this position.
spec fn has_left_out(
  before: [Piece],
  left: [Piece],
  line: [Piece],
  asked: [Request],
  position: Int,
) -> Bool {
  is_left(left, line, asked) and every other: Int {
    lines.times(left, other) == lines.times(before, other) + Int(other == position)
  }
}

proof fn request_is_left(
  job: Job,
  work: Work,
  left: [Piece],
  count: Int,
  first: Int,
  position: Int,
) {
  require job.has_done(work, count, first, position),
    has_left_out(work.left, left, job.line, job.asked, position)
  require lines.group_at(job.asked, position) is none,
    outgrows(lines.size_at(job.asked, position), work.rooms)
  claim job.has_done(Work { ..work, left }, count, first, position + 1)
}

// The group from `leader` up to `end` got as far as this position, in the piece at `at`.
proof fn group_is_left(
  job: Job,
  work: Work,
  saved: Work,
  leader: Int,
  at: Int,
  end: Int,
  position: Int,
) {
  require job.is_valid(), 0 <= leader <= at < end <= job.line.size, lines.is_boundary(job.line, end)
  require job.line[leader].kind == :leading,
    every i in leader + 1..end { job.line[i].kind == :following }
  require job.line[at].has(position), outgrows(lines.size_at(job.asked, position), work.rooms)

  spec in_piece =
    lines.bytes_before(job.asked, position) - lines.bytes_before(job.asked, job.line[at].first)

  require job.can_undo(work, saved, leader, bytes_of(job.line, leader, at) + in_piece)

  claim job.has_done(Work { ..saved, left: saved.left + job.line[leader..end] }, end, 0, 0)

  (line, own) = (job.line, job.line[leader..end])
  lines.slice_is_line(line, job.asked, leader, end)
  lines.group_is_within_demand(line, job.asked, leader, end)
  lines.bytes_rise(job.asked, position + 1, line[at].first + line[at].count)
  prove line[at + 1..end].sum(piece => piece.bytes) >= 0
  prove every other: Int {
    lines.times(saved.left + own, other) == lines.times(saved.left, other) + lines.times(own, other)
  }
}

spec fn bytes_of(line: [Piece], start: Int, end: Int) -> Int {
  if 0 <= start <= end <= line.size { line[start..end].sum(piece => piece.bytes) } else { 0 }
}

// The pieces from `leader` up to `end` are the first of a group.
spec fn is_in_group(line: [Piece], leader: Int, end: Int) -> Bool {
  0 <= leader < end <= line.size
    and line[leader].kind == :leading
    and every i in leader + 1..end { line[i].kind == :following }
}

// `space` has the work's rooms, apart from that of the hole that's being filled.
spec fn is_in_step<R: Rooms>(space: R, rooms: [Int], hole: Int, room: Int) -> Bool {
  (room < 0 or (0 <= hole < rooms.size and rooms[hole] == room)) and every each, bytes in rooms {
    space.room_of(each) == if room >= 0 and each == hole { 0 } else { bytes }
  }
}
