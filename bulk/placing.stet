// Divides a queue of requests among the holes.
//
// Packing is sequential, and costs a step for each run. That's next to nothing with a few large
// holes, but a fragmented heap has about as many runs as requests. So its holes are split into
// *zones*, which are packed at the same time. A *round* deals each zone a stretch of the waiting
// requests, and what doesn't fit waits for the next. Last comes a *sweep*, which packs into all the
// holes as one zone, so that nothing is deferred just because it was dealt to the wrong one.
import parallel
import ./batch { Wanted }
import ./holes { Span }
import ./packing
import ./pieces { Piece }
import ./rooms { Everywhere, Zone }
import ./runs { Run }
import ./scan
import ./zones { Cut, Excess }

// These decide offsets, so they must never depend on the machine. Tests pass smaller ones.
pub data Tuning {
  holes_per_zone: rooms.HolesPerZone = 512,
  // A line of up to this many requests goes straight to the sweep.
  short_line: Int = 2048,
  max_rounds: Int = 8,
}

// `placed` has the runs of each zone's rounds, and of each sweep.
pub type Layout { tuning: Tuning, zones: List<Zone>, pub placed: List<List<Run>> }

pub fn place(
  holes: [Span],
  take queue: List<Piece>,
  wanted: Wanted,
  tuning: Tuning = Tuning {},
) -> Layout {
  // A request for no bytes has to succeed even in a full region, so it's given an empty hole.
  if holes.is_empty() {
    lay_out([Span { offset: 0, size: 0 }], queue, wanted, tuning)
  } else {
    lay_out(holes, queue, wanted, tuning)
  }
}

fn lay_out(holes: [Span], take queue: List<Piece>, wanted: Wanted, tuning: Tuning) -> Layout {
  var layout = Layout.new(holes, tuning)
  if holes.size <= tuning.holes_per_zone or wanted.blocks.size <= tuning.short_line {
    layout.sweep(queue, wanted, holes)
    return layout
  }

  free = parallel.reduce(holes, 0, (sum, hole) => sum + hole.size, (a, b) => a + b)
  zones.share_needs(edit queue, free, wanted.asked)
  for tier in take zones.tiers(queue, wanted, layout.zones) {
    var line = tier, count = pieces.request_count(line)
    for round in 0..tuning.max_rounds {
      if count <= tuning.short_line { break }
      line = layout.round(line, wanted, holes, if round == 0 { :held_back } else { :spread })
      before = replace(edit count, pieces.request_count(line))

      // If spreading settles under a sixteenth of the line, doing so again deals much the same.
      if round > 0 and 16 * (before - count) < before { break }
    }

    layout.sweep(line, wanted, holes)
  }

  layout
}

fn Layout.new(holes: [Span], tuning: Tuning) -> Layout {
  var all = List.filled(holes.size.ceil_div(tuning.holes_per_zone), Zone.new())
  all.parallel_each((k, edit zone) => zone.open(holes.chunk_up_to(k, tuning.holes_per_zone)))
  Layout { tuning, zones: all, placed: [] }
}

// Returns what's still waiting afterward.
fn Layout.round(
  edit self,
  line: [Piece],
  wanted: Wanted,
  holes: [Span],
  excess: Excess,
) -> List<Piece> {
  var all = @zones.take()
  cuts = zones.deal(line, wanted, all, excess)
  var left = List.filled(all.size, List<Piece>()), placed = List.filled(all.size, List<Run>())
  parallel.each_index(all.size, k => {
    if cuts[k] != cuts[k + 1] {
      share = zones.between(line, wanted, cuts[k], cuts[k + 1])
      packed =
        packing.pack(share, wanted, holes.chunk_up_to(k, @tuning.holes_per_zone), edit all[k])
      placed[k] = take packed.placed
      left[k] = take packed.left
    }
  })

  @zones = all
  @placed.append(placed.into_filtered(list => not list.is_empty()))
  left.push(zones.between(line, wanted, cuts[@zones.size], Cut { piece: line.size }))
  zones.hopeful(scan.flatten(left, Piece {}), wanted, @zones)
}

fn Layout.sweep(edit self, line: [Piece], wanted: Wanted, holes: [Span]) {
  if line.is_empty() { return }

  var everywhere = Everywhere.new(@zones.take(), @tuning.holes_per_zone)
  @placed.push(packing.pack(line, wanted, holes, edit everywhere).placed)
  @zones = everywhere.into_zones()
}

// Returns what's left of the holes.
pub fn Layout.remaining(self, holes: [Span]) -> List<Span> { @ends(holes, (room, _) => room > 0) }

// Like `remaining`, but leaves out the holes that nothing was taken from.
pub fn Layout.tails(self, holes: [Span]) -> List<Span> {
  @ends(holes, (room, size) => (room > 0) & (room < size))
}

inline fn Layout.ends(self, holes: [Span], test: pure fn(Int, Int) -> Bool) -> List<Span> {
  per_zone = @tuning.holes_per_zone
  bounds = scan.bounds_of(parallel.filled_by(@zones.size, k => {
    var count = 0
    for i, hole in holes.chunk_up_to(k, per_zone) {
      count += Int(test(@zones[k].room[i], hole.size))
    }

    count
  }))

  var ends = List.filled(bounds[@zones.size], Span { offset: 0, size: 0 })
  parallel.parts(edit ends, bounds, (k, edit part) => {
    own = holes.chunk_up_to(k, per_zone)
    room = @zones[k].room[..]
    var filled = 0, i = 0
    while filled < part.size {
      part[filled] = Span { offset: own[i].end() - room[i], size: room[i] }
      filled += Int(test(room[i], own[i].size))
      i += 1
    }
  })

  ends
}
