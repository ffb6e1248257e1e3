// Compares placement with a plain version that takes one request at a time, and has no running
// totals, trees or threads. The zones are tiny, so that small inputs go through rounds and tiers.
import random
import ./queue { Request }

// A group or a lone request, and its position in the queue.
data Unit { position: Int, sizes: List<Int> }

fn Unit.largest(self) -> Int { @sizes.max() else panic("a unit has a request") }

fn Layout.plain_pack(edit self, units: [Unit], holes: [Span], zone: [Int]) {
  var current: Int? = none
  for unit in units {
    var room = copy @room, offsets = List<Int>()
    for size in unit.sizes {
      if not (current is some(last) and room[last] >= size) {
        current = zone.first_where(hole => room[hole] >= size)
      }

      hole = current else break
      offsets.push(holes[hole].offset + holes[hole].size - room[hole])
      room[hole] -= size
    }

    if offsets.size == unit.sizes.size {
      @room = room
      for i, offset in offsets { @offsets[unit.position + i] = offset }
    }
  }
}

fn Layout.plain_round(edit self, round: Int, units: [Unit], holes: [Span], zone_list: [[Int]]) {
  demand = units.sum(unit => unit.sizes.sum())
  mean = demand / units.sum(unit => unit.sizes.size)
  supply = @room.filter(bytes => bytes >= mean).sum()
  var next = 0, offered = 0, dealt = 0
  for zone in zone_list {
    offered += zone.map(hole => @room[hole]).filter(bytes => bytes >= mean).sum()
    due = if round > 0 and 0 < supply < demand { offered * demand / supply } else { offered }
    first = next
    while next < units.size and dealt < due {
      dealt += units[next].sizes.sum()
      next += 1
    }

    @plain_pack(units[first..next], holes, zone)
  }
}

fn plain_tiers(units: [Unit], peaks: [Int]) -> List<List<Unit>> {
  if units.is_empty() { return [] }
  mean = units.sum(unit => unit.largest() * unit.sizes.size) / units.sum(unit => unit.sizes.size)
  limit = peaks.filter(peak => peak >= mean).sorted()[0]
  var tiers = plain_tiers(units.filter(unit => unit.largest() > limit), peaks)
  tiers.push(units.filter(unit => unit.largest() <= limit))
  tiers
}

fn plain_place(holes: [Span], units: [Unit], tuning: Tuning) -> Layout {
  count = units.sum(unit => unit.sizes.size)
  sizes = holes.map(hole => Int(hole.size))
  everywhere = List.filled_by(holes.size, hole => hole)
  var layout = Layout { offsets: List.filled(count, unplaced), room: copy sizes }
  if holes.size <= tuning.holes_per_zone or count <= tuning.short_line {
    layout.plain_pack(units, holes, everywhere)
    return layout
  }

  zone_list = everywhere.chunks(tuning.holes_per_zone).list()
  peaks = zone_list.filter_map(zone => zone.map(hole => sizes[hole]).max())
  free = sizes.sum()
  hopeful = units.filter(unit => unit.sizes.sum() <= free and peaks.any(n => n >= unit.largest()))
  for tier in plain_tiers(hopeful, peaks) {
    var waiting = copy tier
    for round in 0..tuning.max_rounds {
      before = waiting.sum(unit => unit.sizes.size)
      if before <= tuning.short_line { break }
      layout.plain_round(round, waiting, holes, zone_list)
      waiting.retain(unit => layout.offsets[unit.position] == unplaced)
      waiting.retain(unit => layout.room.any(bytes => bytes >= unit.largest()))
      if round > 0 and 16 * waiting.sum(unit => unit.sizes.size) > 15 * before { break }
    }

    layout.plain_pack(waiting, holes, everywhere)
  }

  layout
}

// Most sizes are small, and a few are ten times as large.
fn skewed_size(edit rng: random.Rng, typical: Int) -> Int {
  rng.below(if rng.chance(0.1) { 10 * typical } else { typical })
}

fn compare(edit rng: random.Rng, hole_count: Int, unit_count: Int, tuning: Tuning) {
  typical_hole = 1 + rng.below(90)
  holes = List.filled_by(hole_count, i => Span {
    offset: 1000 * i,
    size: 1 + skewed_size(edit rng, typical_hole),
  })

  var units = List<Unit>(), requests = List<Request>()
  for number in 0..unit_count {
    members = if rng.chance(0.3) { 1 + rng.below(6) } else { 1 }
    group: Int? = if members > 1 { number } else { none }
    sizes = List.filled_by(members, _ => skewed_size(edit rng, 10))
    units.push(Unit { position: requests.size, sizes })
    for size in sizes { requests.push(Request { key: requests.size, size, group }) }
  }

  layout = place(holes, Queue.new(requests), tuning)
  expect layout == plain_place(holes, units, tuning)

  // The plain version shares the design, so the rules that zones could break are checked too.
  for unit in units {
    offsets = layout.offsets[unit.position..unit.position + unit.sizes.size]
    if offsets.has(unplaced) {
      expect offsets.all(offset => offset == unplaced)
      expect layout.room.all(bytes => bytes < unit.sizes.sum())
    }
  }
}

test "placement matches the plain version" (seed: u32) {
  var rng = random.new(seed)
  for _ in 0..20 {
    tuning = Tuning {
      holes_per_zone: 1 + rng.below(10),
      short_line: rng.below(5),
      max_rounds: rng.below(4),
    }

    compare(edit rng, 1 + rng.below(30), rng.below(60), tuning)
  }
}

test "placement matches the plain version over several chunks" {
  set_time_limit(120s)
  var rng = random.new(each(1, 2))
  (hole_count, tuning) = each((1200, Tuning {}), (900, Tuning { holes_per_zone: 7 }))
  compare(edit rng, hole_count, 2 * scan.chunk_size, tuning)
}
