// Decides which requests each zone of holes is offered. A *line* is some of the queue's pieces, in
// order, and has each group wholly or not at all.
import parallel
import ./batch { Wanted }
import ./pieces { Piece }
import ./rooms { Zone }
import ./scan

// A place where a line can be divided without splitting a group: after `skip` requests of a piece.
pub data Cut { piece: Int, skip: Int = 0 }

// Returns the part of the line between two cuts.
pub fn between(line: [Piece], wanted: Wanted, start: Cut, end: Cut) -> List<Piece> {
  if start == end { return [] }

  var part = copy line[start.piece..end.piece]
  if end.skip > 0 {
    first = line[end.piece].first
    part.push(pieces.lone(wanted, first, first + end.skip))
  }

  if start.skip > 0 {
    part[0] = pieces.lone(wanted, part[0].first + start.skip, part[0].end())
  }

  part
}

// What to do if the line needs more than the zones have: leave its end undealt, which favors low
// keys, or give every zone more than it can take, so that it can pick out what fits its last gaps.
pub type Excess = held_back | spread

// Lays the running totals of the zones' room beside those of the line, and deals each group or lone
// request to the zone that it starts in. Returns the cuts between the zones' stretches.
pub fn deal(line: [Piece], wanted: Wanted, zones: [Zone], excess: Excess) -> List<Cut> {
  require not line.is_empty()

  totals = scan.running_totals(line.size, i => line[i].bytes)
  demand = totals[line.size]

  // Slivers aren't counted, or their zones would be dealt the same misfits in every round.
  mean = Int(demand / pieces.request_count(line))
  shares: List<Size> = parallel.map(zones, zone => usable_room(zone, mean))

  supply = shares.sum()
  is_scaled = excess == :spread and 0 < supply < demand
  var cuts = parallel.map(scan.bounds_of(shares), before => {
    var start = i128(before)
    if is_scaled {
      start = start.mul_div(demand, supply, :down) else panic("it's at most the demand")
    }

    first_from(line, wanted, totals, start)
  })

  var piece = 0
  for edit cut in cuts {
    piece = max(piece, cut.piece)
    while piece < line.size and line[piece].kind == :following { piece += 1 }
    cut.piece = piece
  }

  cuts
}

simd fn usable_room(zone: Zone, smallest: Int) -> Int {
  if zone.peak() < smallest { return 0 }
  var total = 0
  for bytes in zone.room {
    total += if bytes >= smallest { bytes } else { 0 }
  }

  total
}

// Finds the first request whose running total is at least `start`. If that's inside a piece of a
// group, it gives the piece's end.
fn first_from(line: [Piece], wanted: Wanted, totals: [i128], start: i128) -> Cut {
  next = totals[..line.size].partition_point(total => total < start)
  if line.get(next - 1) is some(piece) and piece.kind == :lone and start <= totals[next] {
    var total = totals[next - 1]
    for skip, block in wanted.blocks[piece.first..piece.end()] {
      if total >= start { return Cut { piece: next - 1, skip } }
      total += block.size
    }
  }

  Cut { piece: next }
}

// A request is hopeless unless some hole is as large as its *need*. This gives a group's pieces the
// largest of their needs, so a test of needs never splits a group. If the group is larger than the
// `free` bytes of all the holes together, they get a need that no hole meets.
pub fn share_needs(edit line: [Piece], free: Int) {
  parallel.parts(edit line, whole_group_chunks(line), (_, edit part) => {
    var first = 0
    for end in 1..=part.size {
      if end < part.size and part[end].kind == :following { continue }
      if part[first].kind == :leading {
        var total: i128 = 0, need = 0
        for piece in part[first..end] {
          (total, need) = (total + piece.bytes, max(need, piece.need))
        }

        for edit piece in part[first..end] {
          piece.need = if total > free { Int.max_value() } else { need }
        }
      }

      first = end
    }
  })
}

// Returns the bounds of the line's chunks, each stretched to the end of its last group.
fn whole_group_chunks(line: [Piece]) -> List<Int> {
  var parts: List<Int> = [0], at = 0
  while at < line.size {
    at = min(at + pieces.chunk_size, line.size)
    while at < line.size and line[at].kind == :following { at += 1 }
    parts.push(at)
  }

  parts
}

// Splits the requests that aren't hopeless into tiers, to be placed in turn. Those that only some
// zones can hold go first. Otherwise small requests could be dealt the one large hole, while the
// request that needs it was failing elsewhere.
pub fn tiers(take line: List<Piece>, wanted: Wanted, zones: [Zone]) -> List<List<Piece>> {
  peaks = parallel.map(zones, zone => zone.peak())
  var found = List<List<Piece>>(), rest = hopeful(line, wanted, zones)
  while not rest.is_empty() {
    // The limit is at least the mean, so each tier has a request.
    total = parallel.reduce(rest, i128(0), (sum, piece) => sum + total_need(piece), (a, b) => a + b)
    mean = Int(total / pieces.request_count(rest))
    limit = peaks.filter(peak => peak >= mean).min() else panic("no need is above the largest hole")
    larger = pieces.needing_more(rest, wanted, limit)
    found.push(pieces.needing_at_most(replace(edit rest, larger), wanted, limit))
  }

  found.reverse()
  found
}

fn total_need(piece: Piece) -> Int {
  if piece.kind == :lone { piece.bytes } else { piece.need * piece.count }
}

// Drops what no hole can hold, which keeps it from taking a share of a round.
pub fn hopeful(take line: List<Piece>, wanted: Wanted, zones: [Zone]) -> List<Piece> {
  largest = parallel.reduce(zones, 0, (most, zone) => max(most, zone.peak()), (a, b) => max(a, b))
  pieces.needing_at_most(line, wanted, largest)
}
