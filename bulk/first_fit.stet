// Finds the first hole that has enough room, in logarithmic time.

// Holes are searched in leaves of a cache line each, which keeps the tree small and quick to build.
const leaf_size = 8

// A binary tree over a list of each hole's room, which the caller keeps. Node 1 is the root, the
// children of node n are 2n and 2n + 1, and each has the most room of any hole below it.
pub type Finder { most_room: List<Int>, first_leaf: Size }
  where first_leaf > 0, most_room.size == 2 * first_leaf
  claim every node in 1..@first_leaf { is_above_children(@most_room, node) }

spec fn is_above_children(most_room: [Int], node: Int) -> Bool {
  0 < node
    and 2 * node + 1 < most_room.size
    and most_room[node] >= max(most_room[2 * node], most_room[2 * node + 1])
}

// The tree knows that this hole may have this much room.
pub spec fn Finder.allows(self, hole: Int, bytes: Int) -> Bool {
  0 <= hole < @first_leaf * leaf_size and bytes <= @most_room[@first_leaf + hole / leaf_size]
}

pub spec fn Finder.is_for(self, room: [Int]) -> Bool {
  every hole, bytes in room { @allows(hole, bytes) }
}

proof fn root_has_most(finder: Finder, node: Int) {
  require 1 <= node < finder.most_room.size
  decreases node
  claim finder.most_room[node] <= finder.most_room[1]

  if node > 1 { root_has_most(finder, node / 2) }
}

// There has to be at least one hole, though it may be full.
pub fn Finder.new(room: [Int]) -> Finder {
  require not room.is_empty()
  claim result.is_for(room)

  leaf_count = room.size.ceil_div(leaf_size)
  var first_leaf = 1
  while first_leaf < leaf_count { first_leaf *= 2 }

  var most_room = List.filled(2 * first_leaf, 0)
  for leaf in 0..leaf_count {
    invariant every hole in 0..min(leaf * leaf_size, room.size) {
      room[hole] <= most_room[first_leaf + hole / leaf_size]
    }

    most_room[first_leaf + leaf] = most_in_leaf(room, leaf)
  }

  for node in reverse 1..first_leaf {
    invariant every done in node..first_leaf { is_above_children(most_room, done) }

    most_room[node] = max(most_room[2 * node], most_room[2 * node + 1])
  }

  Finder { most_room, first_leaf }
}

internal fn Finder.find(self, room: [Int], size: Int) -> Size? {
  proved require @is_for(room)
  claim if result is some(hole) {
    hole < room.size and room[hole] >= size
  } else {
    every bytes in room { bytes < size }
  }

  prove every hole, bytes in room { bytes <= @most_room[1] } by {
    root_has_most(self, @first_leaf + hole / leaf_size)
  }

  if size > @most_room[1] { return none }

  var node = 1
  while node < @first_leaf { node = 2 * node + Int(@most_room[2 * node] < size) }
  var hole = (node - @first_leaf) * leaf_size
  while room[hole] < size { hole += 1 }
  hole
}

// Call this whenever a hole's room has changed.
internal fn Finder.update(edit self, room: [Int], hole: Int) {
  require 0 <= hole < room.size
  proved require room.size <= @first_leaf * leaf_size,
    every other, bytes in room { other == hole or @allows(other, bytes) }
  claim @is_for(room)

  var node = @first_leaf + hole / leaf_size, most = most_in_leaf(room, hole / leaf_size)
  while node > 0 {
    invariant every other in 1..@first_leaf {
      other == node or is_above_children(@most_room, other)
    }

    invariant node == 0
      or node >= @first_leaf
      or most >= max(@most_room[2 * node], @most_room[2 * node + 1])
    invariant every other, bytes in room {
      bytes
        <= if @first_leaf + other / leaf_size == node {
          most
        } else {
          @most_room[@first_leaf + other / leaf_size]
        }
    }

    @most_room[node] = most
    most = max(most, @most_room[node ^ 1])
    node >>= 1
  }
}

fn most_in_leaf(room: [Int], leaf: Size) -> Int {
  require leaf * leaf_size <= room.size
  claim every hole, bytes in room { hole / leaf_size != leaf or bytes <= result }

  var most = 0
  for hole in leaf * leaf_size..min((leaf + 1) * leaf_size, room.size) {
    most = max(most, room[hole])
  }

  most
}
