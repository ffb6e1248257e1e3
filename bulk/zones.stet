// Decides which requests each zone of holes is offered.
part proofs/zones

import parallel
import ./batch { Asked, Request, Wanted }
import ./lines
import ./pieces { Piece }
import ./rooms { Zone }
import ./scan

// A place where a line can be divided without splitting a group: after `skip` requests of a piece.
pub data Cut { piece: Size, skip: u8 = 0 }

pub fn Cut.is_after(self, other: Cut) -> Bool {
  @piece > other.piece or (@piece == other.piece and @skip > other.skip)
}

// It's between two pieces, or inside a lone one.
pub spec fn Cut.is_on(self, line: [Piece]) -> Bool {
  @piece <= line.size
    and (@skip == 0
      or (@piece < line.size and line[@piece].kind == :lone and @skip < line[@piece].count))
}

pub spec fn Cut.is_in(self, line: [Piece]) -> Bool {
  @is_on(line) and lines.is_boundary(line, @piece)
}

// How many times the line has this request before the cut.
pub spec fn dealt(line: [Piece], cut: Cut, position: Int) -> Int {
  piece = line.get(cut.piece) else return lines.times(line, position)
  lines.times(line[..cut.piece], position) + Int(piece.first <= position < piece.first + cut.skip)
}

// Returns the part of the line between two cuts.
internal fn between(line: [Piece], wanted: Wanted, start: Cut, end: Cut) -> List<Piece> {
  proved require lines.is_line(line, wanted.asked),
    start.is_in(line),
    end.is_in(line),
    not start.is_after(end)
  claim lines.is_line(result, wanted.asked) and lines.is_drawn_from(result, line)
  claim every position: Int {
    lines.times(result, position) == dealt(line, end, position) - dealt(line, start, position)
  }

  if start == end { return [] }

  var part = copy line[start.piece..end.piece]
  proof lines.slice_is_line(line, wanted.asked, start.piece, end.piece)
  if end.skip > 0 {
    first = line[end.piece].first
    last = pieces.lone(wanted, first, first + end.skip)
    proof lines.lines_join(part, [last], wanted.asked)

    part.push(last)
  }

  if start.skip > 0 {
    trimmed = pieces.lone(wanted, part[0].first + start.skip, part[0].end())
    proof first_is_trimmed(part, trimmed, wanted.asked)
    part[0] = trimmed
  }

  part
}

// What to do if the line needs more than the zones have: leave its end undealt, which favors low
// keys, or give every zone more than it can take, so that it can pick out what fits its last gaps.
pub type Excess = held_back | spread

// Lays the running totals of the zones' room beside those of the line, and deals each group or lone
// request to the zone that it starts in. Returns the cuts between the zones' portions.
internal fn deal(line: [Piece], wanted: Wanted, zones: [Zone], excess: Excess) -> List<Cut> {
  require not line.is_empty()
  proved require lines.is_boundary(line, 0)
  claim result.size == zones.size + 1
    and result[0] == Cut { piece: 0 }
    and every cut in result { cut.is_in(line) }
  claim every k in 1..result.size { not result[k - 1].is_after(result[k]) }

  totals = scan.running_totals(line.size, i => line[i].bytes)
  demand = totals[line.size]

  // Slivers aren't counted, or their zones would be dealt the same misfits in every round.
  mean = Int(demand / pieces.request_count(line))
  shares: List<Size> = parallel.map(zones, zone => usable_room(zone, mean))

  supply = shares.sum()
  is_scaled = excess == :spread and 0 < supply < demand
  var cuts = parallel.map(scan.bounds_of(shares), before => {
    var start = i128(before)
    if is_scaled {
      start = start.mul_div(demand, supply, :down) else panic("it's at most the demand")
    }

    first_from(line, wanted, totals, start)
  })

  // A cut inside a group moves to the group's end, and takes along any that it passes.
  var last = Cut { piece: 0 }
  cuts[0] = last
  for k in 1..cuts.size {
    invariant last == cuts[k - 1] and cuts[0] == Cut { piece: 0 }

    if cuts[k].is_after(last) { last = cuts[k] }
    while last.piece < line.size and line[last.piece].kind == :following {
      invariant last.is_on(line) and not cuts[k - 1].is_after(last)

      last.piece += 1
    }

    cuts[k] = last
  }

  cuts
}

simd fn usable_room(zone: Zone, smallest: Int) -> Int {
  if zone.peak() < smallest { return 0 }
  var total = 0
  for bytes in zone.room {
    total += if bytes >= smallest { bytes } else { 0 }
  }

  total
}

// Finds the first request whose running total is at least `start`. If that's inside a piece of a
// group, it gives the piece's end.
fn first_from(line: [Piece], wanted: Wanted, totals: [i128], start: i128) -> Cut {
  require totals.size == line.size + 1
  claim result.is_on(line)

  next = totals[..line.size].partition_point(total => total < start)
  if line.get(next - 1) is some(piece) and piece.kind == :lone and start <= totals[next] {
    var total = totals[next - 1]
    for skip, block in wanted.blocks[piece.first..piece.end()] {
      if total >= start { return Cut { piece: next - 1, skip: u8(skip) } }
      total += block.size
    }
  }

  Cut { piece: next }
}

// A request is hopeless unless some hole is as large as its *need*. This gives a group's pieces the
// largest of their needs, so a test of needs never splits a group. If the group is larger than the
// `free` bytes of all the holes together, they get a need that no hole meets.
internal fn share_needs(edit line: [Piece], free: Int, asked: Asked) {
  proved require lines.is_line(line, asked),
    asked.size <= 1 << 56,
    every piece in line { piece.need <= piece.bytes }
  claim lines.is_line(line, asked)
    and lines.needs_agree(line, asked)
    and every piece in line { is_fair(piece, asked, free) }
  claim every position: Int {
    lines.times(line, position) == lines.times(old line, position)
  }

  bounds = whole_group_chunks(line)
  parallel.parts(edit line, bounds, (k, edit part) => {
    prove part == (old line)[bounds[k]..bounds[k + 1]]
    proof lines.slice_is_line(old line, asked, bounds[k], bounds[k + 1])
    share_needs_in(edit part, free, asked)
  })

  proof needs_are_shared(line, old line, asked, free)
}

fn share_needs_in(edit line: [Piece], free: Int, asked: Asked) {
  proved require lines.is_line(line, asked),
    asked.size <= 1 << 56,
    every piece in line { piece.need <= piece.bytes }
  claim differ_in_needs(line, old line)
    and every i in 0..line.size { shares_need(line, i, asked, free) }

  var first = 0
  for end in 1..line.size + 1 {
    invariant differ_in_needs(line, old line)
      and 0 <= first < end
      and line[first..] == (old line)[first..]
    invariant lines.is_boundary(old line, first) and (end <= line.size or first == line.size)
    invariant every i in first + 1..end { (old line)[i].kind == :following }
    invariant every i in 0..first { shares_need(line, i, asked, free) }

    if end < line.size and line[end].kind == :following { continue }
    if line[first].kind == :leading {
      proof lines.group_is_within_demand(old line, asked, first, end)
      var total: i128 = 0, need = 0
      for i in first..end {
        invariant total == (old line)[first..i].sum(piece => piece.bytes) and need <= total

        (total, need) = (total + line[i].bytes, max(need, line[i].need))
      }

      shared = if total > free { Int.max_value() } else { need }
      for i in first..end { line[i].need = shared }
    }

    first = end
  }
}

// Returns the bounds of the line's chunks, each extended to the end of its last group.
fn whole_group_chunks(line: [Piece]) -> List<Int> {
  proved require lines.is_boundary(line, 0)
  claim result.size > 0 and result[0] == 0 and result[result.size - 1] == line.size
  claim every at in result { lines.is_boundary(line, at) }
  claim every k in 1..result.size { 0 <= result[k - 1] <= result[k] <= line.size }

  var parts: List<Int> = [0], at = 0
  while at < line.size {
    at = min(at + pieces.chunk_size, line.size)
    while at < line.size and line[at].kind == :following { at += 1 }
    parts.push(at)
  }

  parts
}

// `count` is how many times the line has this request, unless no hole is as large as it needs.
pub spec fn is_kept_if_hopeful(
  count: Int,
  line: [Piece],
  asked: [Request],
  zones: [Zone],
  position: Int,
) -> Bool {
  count == lines.times(line, position)
    or (count == 0 and every zone in zones {
      every bytes in zone.room { bytes < pieces.need_at(line, asked, position) }
    })
}

pub spec fn times_in(tiers: [List<Piece>], position: Int) -> Int {
  tiers.sum(tier => lines.times(tier, position))
}

// Splits the requests that aren't hopeless into tiers, to be placed in turn. Those that only some
// zones can hold go first. Otherwise small requests could be dealt the one large hole, while the
// request that needs it was failing elsewhere.
internal fn tiers(take line: List<Piece>, wanted: Wanted, zones: [Zone]) -> List<List<Piece>> {
  proved require lines.is_line(line, wanted.asked), lines.needs_agree(line, wanted.asked)
  claim every tier in result {
    lines.is_line(tier, wanted.asked) and lines.is_drawn_from(tier, line)
  }

  claim every position: Int {
    is_kept_if_hopeful(times_in(result, position), line, wanted.asked, zones, position)
  }

  spec given = line
  peaks = parallel.map(zones, zone => zone.peak()).sorted()
  var found = List<List<Piece>>(), rest = hopeful(line, wanted, zones), higher = peaks[..]
  while not rest.is_empty() {
    invariant every tier in found {
      lines.is_line(tier, wanted.asked) and lines.is_drawn_from(tier, given)
    }

    invariant every position: Int {
      is_kept_if_hopeful(
        times_in(found, position) + lines.times(rest, position),
        given,
        wanted.asked,
        zones,
        position,
      )
    }

    decreases higher.size

    // The limit is at least the mean, so each tier has a request. What's left all needs more.
    proof lines.drawn_needs_agree(rest, given, wanted.asked)
    total = parallel.reduce(rest, i128(0), (sum, piece) => sum + total_need(piece), (a, b) => a + b)
    mean = Int(total / pieces.request_count(rest))
    at = higher.partition_point(peak => peak < mean)
    if at == higher.size { panic("no need is above the largest hole") }
    limit = higher[at]
    higher = higher[at + 1..]
    larger = pieces.needing_more(rest, wanted, limit)
    found.push(pieces.needing_at_most(replace(edit rest, larger), wanted, limit))
  }

  found.reverse()
  found
}

fn total_need(piece: Piece) -> Int {
  if piece.kind == :lone { piece.bytes } else { piece.need * piece.count }
}

// Drops what no hole can hold, which keeps it from taking a share of a round.
internal fn hopeful(take line: List<Piece>, wanted: Wanted, zones: [Zone]) -> List<Piece> {
  proved require lines.is_line(line, wanted.asked), lines.needs_agree(line, wanted.asked)
  claim lines.is_line(result, wanted.asked) and lines.is_drawn_from(result, line)
  claim every position: Int {
    is_kept_if_hopeful(lines.times(result, position), line, wanted.asked, zones, position)
  }

  peaks = parallel.map(zones, zone => zone.peak())
  largest = peaks.max() else 0

  pieces.needing_at_most(line, wanted, largest)
}
