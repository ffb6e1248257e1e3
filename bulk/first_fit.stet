// Finds the first hole that has enough room, in logarithmic time.

// Holes are searched in leaves of a cache line each, which keeps the tree small and quick to build.
const leaf_size = 8

// A binary tree over a list of each hole's room, which the caller keeps. Node 1 is the root, the
// children of node n are 2n and 2n + 1, and each has the most room of any hole below it.
pub type Finder { most_room: List<Int>, first_leaf: Int }

// There has to be at least one hole, though it may be full.
pub fn Finder.new(room: [Int]) -> Finder {
  require not room.is_empty()

  leaf_count = room.size.ceil_div(leaf_size)
  var first_leaf = 1
  while first_leaf < leaf_count { first_leaf *= 2 }

  var most_room = List.filled(2 * first_leaf, 0)
  for leaf in 0..leaf_count { most_room[first_leaf + leaf] = most_in_leaf(room, leaf) }
  for node in reverse 1..first_leaf {
    most_room[node] = max(most_room[2 * node], most_room[2 * node + 1])
  }

  Finder { most_room, first_leaf }
}

pub fn Finder.find(self, room: [Int], size: Int) -> Int? {
  if size > @most_room[1] { return none }

  var node = 1
  while node < @first_leaf { node = 2 * node + Int(@most_room[2 * node] < size) }
  var hole = (node - @first_leaf) * leaf_size
  while room[hole] < size { hole += 1 }
  hole
}

// Call this whenever a hole's room has changed.
pub fn Finder.update(edit self, room: [Int], hole: Int) {
  var node = @first_leaf + hole / leaf_size, most = most_in_leaf(room, hole / leaf_size)
  while node > 0 {
    @most_room[node] = most
    most = max(most, @most_room[node ^ 1])
    node >>= 1
  }
}

fn most_in_leaf(room: [Int], leaf: Int) -> Int { most_of(room.chunk_up_to(leaf, leaf_size)) }

// The most room that any of these holes has.
pub fn most_of(room: [Int]) -> Int {
  var most = 0
  for bytes in room { most = max(most, bytes) }
  most
}
