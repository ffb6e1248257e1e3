import random

test "a larger size never has a lower grade" (a: Size, b: Size) {
  expect grade_of(min(a, b)) <= grade_of(max(a, b))
}

test "it finds what a search from the start would, even among holes of one grade" {
  (count, per_zone) = each((1, zone_size), (40, 7), (zone_size, zone_size), (1300, zone_size))
  base = each(0, 4090, 1 << 40)
  var rng = random.new(count)
  var room = List.filled_by(count, _ => base + rng.below(100))
  var all = List.filled(count.ceil_div(per_zone), Zone.new())
  for k, edit zone in all {
    zone.open(room.chunk_up_to(k, per_zone).map(size => Span { offset: 0, size }))
  }

  var space = Everywhere.new(all, per_zone)
  for _ in 0..3000 {
    size = base + rng.below(101)
    found = space.first_fit(size)
    expect found == room.find_where(bytes => bytes >= size)

    hole = found else rng.below(count)
    expect space.take_room(hole) == room[hole]
    room[hole] = base + rng.below(if rng.chance(0.1) { 100 } else { 10 })
    space.give_back(hole, room[hole])
  }
}
