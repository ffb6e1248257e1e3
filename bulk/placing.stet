// Divides a queue of requests among the holes.
//
// Packing is sequential, and costs a step for each run. That's next to nothing with a few large
// holes, but a fragmented heap has about as many runs as requests. So its holes are split into
// *zones*, which are packed at the same time. A *round* deals each zone a stretch of the waiting
// requests, and what doesn't fit waits for the next. Last comes a *sweep*, which packs into all the
// holes as one zone, so that nothing is deferred just because it was dealt to the wrong one.
import parallel
import ./holes { Span }
import ./packing { Line, Run }
import ./queue { Queue }
import ./scan
import ./zones

// The offset of a request that wasn't placed. An optional would double the list's size.
pub const unplaced = -1

// These decide offsets, so they must never depend on the machine. Tests pass smaller ones.
pub data Tuning {
  holes_per_zone: Int = 512,
  // A line of up to this many requests goes straight to the sweep.
  short_line: Int = 2048,
  max_rounds: Int = 8,
}

// An offset for each request in the queue, and the room that's left at the end of each hole.
pub data Layout { offsets: List<Int>, room: List<Int> }

pub fn place(holes: [Span], queue: Queue, tuning: Tuning = Tuning {}) -> Layout {
  // A request for no bytes has to succeed even in a full region, so it's given an empty hole.
  if holes.is_empty() {
    Layout { offsets: lay_out([Span { offset: 0, size: 0 }], queue, tuning).offsets, room: [] }
  } else {
    lay_out(holes, queue, tuning)
  }
}

fn lay_out(holes: [Span], queue: Queue, tuning: Tuning) -> Layout {
  count = queue.sizes.size
  var layout = Layout {
    offsets: List.filled(count, unplaced),
    room: parallel.map(holes, hole => Int(hole.size)),
  }

  if holes.size <= tuning.holes_per_zone or count <= tuning.short_line {
    layout.sweep(Line.new(queue, parallel.filled_by(count, i => i)), holes)
    return layout
  }

  bounds = zones.split(holes.size, tuning.holes_per_zone)
  needs = zones.needs_of(queue, layout.room)
  for tier in take zones.tiers(needs, layout.room, bounds) {
    var waiting = tier
    for round in 0..tuning.max_rounds {
      before = waiting.size
      if before <= tuning.short_line { break }
      line = Line.new(queue, waiting)
      cuts = zones.deal(line, layout.room, bounds, if round == 0 { :held_back } else { :spread })
      layout.pack_zones(line, cuts, holes, bounds)
      waiting = layout.still_waiting(waiting, needs)

      // If spreading settles under a sixteenth of the line, doing so again deals much the same.
      if round > 0 and 16 * (before - waiting.size) < before { break }
    }

    layout.sweep(Line.new(queue, waiting), holes)
  }

  layout
}

// Dropping what no hole can hold keeps it from taking a share of the next round.
fn Layout.still_waiting(self, waiting: [Int], needs: [Int]) -> List<Int> {
  largest = zones.largest_hole(@room)
  scan.filter(waiting, i => (@offsets[i] == unplaced) & (needs[i] <= largest))
}

fn Layout.sweep(edit self, line: Line, holes: [Span]) {
  @pack_zones(line, [0, line.waiting.size], holes, [0, holes.size])
}

// Packs the line from `cuts[k]` up to `cuts[k + 1]` into the holes from `bounds[k]` up to
// `bounds[k + 1]`, for each zone k.
fn Layout.pack_zones(edit self, line: Line, cuts: [Int], holes: [Span], bounds: [Int]) {
  runs = parallel.map_parts(edit @room, bounds, (zone, edit room) => {
    if cuts[zone] == cuts[zone + 1] { return List<Run>() }
    packing.pack(line, cuts[zone], cuts[zone + 1], holes[bounds[zone]..bounds[zone + 1]], edit room)
  })

  @write_offsets(line, cuts, runs)
}

// One run may have most of the line, so this splits the work by chunks of the line and not by zone.
fn Layout.write_offsets(edit self, line: Line, cuts: [Int], runs: [List<Run>]) {
  dealt = cuts[runs.size]
  var parts =
    List.filled_by(dealt.ceil_div(scan.chunk_size), k => line.waiting[k * scan.chunk_size])
  parts.push(@offsets.size)

  parallel.parts(edit @offsets, parts, (chunk, edit offsets) => {
    start = chunk * scan.chunk_size
    end = min(start + scan.chunk_size, dealt)
    first_zone = cuts.partition_point(cut => cut <= start) - 1
    for zone in runs[first_zone..cuts.partition_point(cut => cut < end)] {
      for run in zone[zone.partition_point(run => run.end <= start)..] {
        if run.first >= end { break }
        for i in max(run.first, start)..min(run.end, end) {
          offsets[line.waiting[i] - parts[chunk]] = run.offset + line.bytes(run.first, i)
        }
      }
    }
  })
}
