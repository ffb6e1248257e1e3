import random

test "it finds what a search from the start would, as holes shrink and grow" {
  count = each(1, leaf_size, leaf_size + 1, 5 * leaf_size, 131)
  var rng = random.new(count)
  var room = List.filled_by(count, _ => rng.below(100))
  var finder = Finder.new(room)
  for _ in 0..500 {
    for size in [0, rng.below(100), 99, 100] {
      expect finder.find(room, size) == room.find_where(bytes => bytes >= size)
    }

    hole = rng.below(count)
    room[hole] = rng.below(100)
    finder.update(room, hole)
  }
}
