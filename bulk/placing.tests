// Compares placement with a plain version that takes one request at a time, and has no running
// totals, trees or threads. The zones are tiny, so that small inputs go through rounds and tiers.
import random
import ./batch { Batch, Request, unplaced }
import ./offsets { write }
import ./queue
import ../tests/plain { Unit }

// Most sizes are small, and a few are ten times as large.
fn skewed_size(edit rng: random.Rng, typical: Int) -> Int {
  rng.below(if rng.chance(0.1) { 10 * typical } else { typical })
}

fn compare(edit rng: random.Rng, hole_count: Int, unit_count: Int, tuning: Tuning) {
  typical_hole = 1 + rng.below(90)
  holes = List.filled_by(hole_count, i => Span {
    offset: 1000 * i,
    size: 1 + skewed_size(edit rng, typical_hole),
  })

  var units = List<Unit>(), requests = List<Request>()
  for number in 0..unit_count {
    members = if rng.chance(0.3) { 1 + rng.below(6) } else { 1 }
    group: Int? = if members > 1 { number } else { none }
    sizes = List.filled_by(members, _ => skewed_size(edit rng, 10))
    units.push(Unit { position: requests.size, sizes })
    for size in sizes { requests.push(Request { key: requests.size, size, group }) }
  }

  var sorted = Batch.new(requests)
  found = place(holes, queue.line_up(sorted.sections, sorted.asked), sorted.wanted(), tuning)
  count = write(edit sorted.blocks, found.placed, 0, sorted.asked)
  expect count == sorted.blocks.count(block => block.serial != unplaced)
  layout = plain.Layout {
    offsets: sorted.blocks.map(block => if block.serial == unplaced {
      plain.unplaced
    } else {
      Int(block.offset)
    }),
    room: List.filled_by(
      hole_count,
      i => found.zones[i / tuning.holes_per_zone].room[i % tuning.holes_per_zone],
    ),
  }

  Tuning { holes_per_zone, short_line, max_rounds } = tuning
  expected = plain.place(holes, units, plain.Tuning { holes_per_zone, short_line, max_rounds })
  expect layout == expected

  // The plain version shares the design, so the rules that zones could break are checked too.
  for unit in units {
    offsets = layout.offsets[unit.position..unit.position + unit.sizes.size]
    if offsets.has(plain.unplaced) {
      expect offsets.all(offset => offset == plain.unplaced)
      expect layout.room.all(bytes => bytes < unit.sizes.sum())
    }
  }
}

test "placement matches the plain version" (seed: u32) {
  var rng = random.new(seed)
  for _ in 0..20 {
    tuning = Tuning {
      holes_per_zone: 1 + rng.below(10),
      short_line: rng.below(5),
      max_rounds: rng.below(4),
    }

    compare(edit rng, 1 + rng.below(30), rng.below(60), tuning)
  }
}

test "placement matches the plain version over several chunks" {
  set_time_limit(120s)
  var rng = random.new(each(1, 2))
  (hole_count, tuning) = each((1200, Tuning {}), (900, Tuning { holes_per_zone: 7 }))
  compare(edit rng, hole_count, 2 * scan.chunk_size, tuning)
}
