// The terms and lemmas that proofs use for where the holes' bytes go. None of this is compiled.
import ./batch { Request }
import ./holes { Span }
import ./runs { Run }

// Like tidy holes, except that one may be empty.
pub spec fn are_apart(holes: [Span]) -> Bool {
  every j in 0..holes.size {
    every i in 0..j { holes[i].offset + holes[i].size < holes[j].offset }
  }
}

pub spec fn room_fits(holes: [Span], rooms: [Int]) -> Bool {
  rooms.size == holes.size and every i, room in rooms { 0 <= room <= holes[i].size }
}

// No hole has room for this many bytes.
pub spec fn outgrows(bytes: Int, rooms: [Int]) -> Bool {
  every room in rooms { room < bytes }
}

pub spec fn is_in_room(hole: Span, room: Int, byte: Int) -> Bool {
  hole.offset + hole.size - room <= byte < hole.offset + hole.size
}

// How many of the holes have this byte in their room.
pub spec fn spare(holes: [Span], rooms: [Int], byte: Int) -> Int {
  claim result >= 0

  if holes.size == 0 or rooms.size != holes.size { return 0 }
  last = holes.size - 1
  spare(holes[..last], rooms[..last], byte) + Int(is_in_room(holes[last], rooms[last], byte))
}

// The runs have exactly the bytes that the holes' rooms have lost.
pub spec fn is_spent(
  holes: [Span],
  before: [Int],
  after: [Int],
  placed: [Run],
  asked: [Request],
) -> Bool {
  before.size == holes.size
    and after.size == holes.size
    and (every i, room in after { 0 <= room <= before[i] })
    and every byte: Int {
      runs.byte_times(placed, asked, byte) + spare(holes, after, byte) == spare(holes, before, byte)
    }
}

pub proof fn spare_changes(holes: [Span], rooms: [Int], hole: Int, room: Int, byte: Int) {
  require rooms.size == holes.size, 0 <= hole < holes.size
  decreases holes.size
  claim spare(holes, rooms.with_item_at(hole, room), byte)
    == spare(holes, rooms, byte)
      - Int(is_in_room(holes[hole], rooms[hole], byte))
      + Int(is_in_room(holes[hole], room, byte))

  last = holes.size - 1
  if hole < last {
    spare_changes(holes[..last], rooms[..last], hole, room, byte)
  }
}

pub proof fn spare_splits(holes: [Span], rooms: [Int], middle: Int, end: Int, byte: Int) {
  require rooms.size == holes.size, 0 <= middle <= end <= holes.size
  decreases end
  claim spare(holes[..end], rooms[..end], byte)
    == spare(holes[..middle], rooms[..middle], byte)
      + spare(holes[middle..end], rooms[middle..end], byte)

  if middle < end { spare_splits(holes, rooms, middle, end - 1, byte) }
}
