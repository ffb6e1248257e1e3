// Divides a queue of requests among the holes.
//
// Packing is sequential, and costs a step for each run. That's next to nothing with a few large
// holes, but a fragmented heap has about as many runs as requests. So its holes are split into
// *zones*, which are packed at the same time. A *round* deals each zone a portion of the waiting
// requests, and what doesn't fit waits for the next. Last comes a *sweep*, which packs into all the
// holes as one zone, so that nothing is deferred just because it was dealt to the wrong one.
part proofs/placing

import parallel
import ./batch { Request, Wanted }
import ./holes as spans { Span, are_tidy }
import ./lines
import ./packing { Packed }
import ./pieces { Piece }
import ./queue as queueing
import ./rooms { Everywhere, HolesPerZone, Zone }
import ./runs { Run }
import ./scan { joined }
import ./spending
import ./zones { Cut, Excess }

// These decide offsets, so they must never depend on the machine. Tests pass smaller ones.
pub data Tuning {
  holes_per_zone: HolesPerZone = 512,
  // A line of up to this many requests goes straight to the sweep.
  short_line: Int = 2048,
  max_rounds: Int = 8,
}

// `placed` has the runs of each zone's rounds, and of each sweep.
pub type Layout { tuning: Tuning, zones: List<Zone>, pub placed: List<List<Run>> }

// The room that's left in each of the first `count` holes.
pub spec fn Layout.rooms(self, count: Int) -> [Int] {
  rooms_in(@zones, @tuning.holes_per_zone, count)
}

// How many times the request at this position has been placed.
pub spec fn Layout.times(self, position: Int) -> Int { runs.times(joined(@placed), position) }

pub spec fn sizes_of(holes: [Span]) -> [Int] { holes.map(hole => Int(hole.size)) }

pub spec fn Layout.has_rooms_for(self, holes: [Span]) -> Bool {
  holes.size <= @zones.size * @tuning.holes_per_zone
    and spending.room_fits(holes, @rooms(holes.size))
}

// The runs have exactly the bytes that the holes have lost, and no group has been divided.
pub spec fn Layout.is_for(self, holes: [Span], asked: [Request]) -> Bool {
  @has_rooms_for(holes)
    and spending.is_spent(holes, sizes_of(holes), @rooms(holes.size), joined(@placed), asked)
    and every a: Int {
      every b: Int { not lines.are_mates(asked, a, b) or @times(a) == @times(b) }
    }
}

// Each request was placed once, or else needs room and no hole has enough left.
pub spec fn Layout.is_finished(self, holes: [Span], asked: [Request]) -> Bool {
  @is_for(holes, asked) and every position: Int {
    demand = lines.demand(asked, position)
    @times(position) == Int(0 <= position < asked.size)
      or (@times(position) == 0 and demand > 0 and spending.outgrows(demand, @rooms(holes.size)))
  }
}

internal fn place(
  holes: [Span],
  take queue: List<Piece>,
  wanted: Wanted,
  tuning: Tuning = Tuning {},
) -> Layout {
  proved require are_tidy(holes), queueing.is_queue(queue, wanted.asked)
  claim result.is_finished(holes, wanted.asked)

  if not holes.is_empty() { return lay_out(holes, queue, wanted, tuning) }

  // A request for no bytes has to succeed even in a full region, so it's given an empty hole.
  empty = [Span { offset: 0, size: 0 }]
  lay_out(empty, queue, wanted, tuning)
}

fn lay_out(holes: [Span], take queue: List<Piece>, wanted: Wanted, tuning: Tuning) -> Layout {
  require not holes.is_empty()
  proved require spending.are_apart(holes), queueing.is_queue(queue, wanted.asked)
  claim result.is_finished(holes, wanted.asked)

  var layout = Layout.new(holes, tuning)
  if holes.size <= tuning.holes_per_zone or wanted.blocks.size <= tuning.short_line {
    layout.sweep(queue, wanted, holes)
  } else {
    layout.place_by_tiers(queue, wanted, holes)
  }

  prove layout.accounts_for([], [], holes.size, wanted.asked) and layout.rooms(holes.size)[0] >= 0
  layout
}

fn Layout.new(holes: [Span], tuning: Tuning) -> Layout {
  claim result.tuning == tuning
    and result.placed == []
    and result.rooms(holes.size) == sizes_of(holes)
  claim (result.zones.size - 1) * tuning.holes_per_zone
    < holes.size
    <= result.zones.size * tuning.holes_per_zone

  per_zone = tuning.holes_per_zone
  var all = List.filled(holes.size.ceil_div(per_zone), Zone.new())
  all.parallel_each((k, edit zone) => zone.open(holes_of(holes, k, per_zone)))

  prove every i, hole in holes { rooms.room_in(all, per_zone, i) == hole.size }

  Layout { tuning, zones: all, placed: [] }
}

// Returns zone k's holes.
inline fn holes_of(holes: [Span], k: Size, per_zone: HolesPerZone) -> [Span] {
  claim result == own_holes(holes, k, per_zone)

  holes[min(k * per_zone, holes.size)..].first_items(per_zone)
}

fn Layout.place_by_tiers(edit self, take queue: List<Piece>, wanted: Wanted, holes: [Span]) {
  spec asked = wanted.asked
  proved require @is_open(holes, asked), @placed == [], queueing.is_queue(queue, asked)
  claim @is_open(holes, asked) and @accounts_for([], [], holes.size, asked)

  free = free_bytes_in(holes)
  zones.share_needs(edit queue, free, wanted.asked)
  spec shared = queue
  var tiers = zones.tiers(queue, wanted, @zones)
  prove every tier in tiers { has_needs(tier, wanted.asked, free) }

  prove every position: Int {
    zones.times_in(tiers, position) == lines.times(shared, position)
      or (zones.times_in(tiers, position) == 0
        and spending.outgrows(lines.demand(wanted.asked, position), @rooms(holes.size)))
  } by {
    hopeless_outgrows(
      self,
      holes,
      shared,
      wanted.asked,
      free,
      position,
      zones.times_in(tiers, position),
    )
  }

  spec all = tiers
  for n, tier in take tiers {
    invariant @is_open(holes, wanted.asked)
      and @accounts_for([], all[n..], holes.size, wanted.asked)

    var line = tier, count = pieces.request_count(line)
    for round in 0..@tuning.max_rounds {
      // Each request is placed, is known not to fit, or is in this line or a later tier.
      invariant @accounts_for(line, all[n + 1..], holes.size, wanted.asked)

      if count <= @tuning.short_line { break }
      spec (earlier, offered) = (self, line)
      line =
        @round(line, wanted, holes, if round == 0 { :held_back } else { :spread }, proof_only(free))
      proof settling_keeps_account(
        earlier,
        self,
        offered,
        line,
        all[n + 1..],
        holes.size,
        wanted.asked,
      )
      before = replace(edit count, pieces.request_count(line))

      // If spreading settles under a sixteenth of the line, doing so again deals much the same.
      if round > 0 and 16 * (before - count) < before { break }
    }

    spec unswept = self
    @sweep(line, wanted, holes)
    proof settling_keeps_account(unswept, self, line, [], all[n + 1..], holes.size, wanted.asked)
  }
}

fn free_bytes_in(holes: [Span]) -> Int {
  claim every hole in holes { hole.size <= result }

  sums = scan.map_chunks(holes.size, (start, end) => holes[start..end].sum(hole => Int(hole.size)))
  prove every n, sum in sums {
    sum >= 0 and every i in n * scan.chunk_size..min((n + 1) * scan.chunk_size, holes.size) {
      holes[i].size <= sum
    }
  }

  prove every i, hole in holes { hole.size <= sums[i / scan.chunk_size] <= sums.sum() }
  sums.sum()
}

// Returns what's still waiting afterward. No hole is larger than `free`.
fn Layout.round(
  edit self,
  line: [Piece],
  wanted: Wanted,
  holes: [Span],
  excess: Excess,
  free: ProofOnly<Int>,
) -> List<Piece> {
  spec asked = wanted.asked
  proved require @is_open(holes, asked),
    has_needs(line, asked, free),
    every hole in holes { hole.size <= free }
  claim @is_open(holes, asked) and has_needs(result, asked, free)
  claim @has_settled(old self, line, result, holes.size, asked)

  left = @pack_zones(line, wanted, holes, excess)
  spec unplaced = left
  rest = zones.hopeful(left, wanted, @zones)
  prove every position: Int {
    lines.times(rest, position) == lines.times(unplaced, position)
      or (lines.times(rest, position) == 0
        and spending.outgrows(lines.demand(wanted.asked, position), @rooms(holes.size)))
  } by {
    hopeless_outgrows(
      self,
      holes,
      unplaced,
      wanted.asked,
      free,
      position,
      lines.times(rest, position),
    )
  }

  rest
}

// Deals the line among the zones, packs them all at once, and returns what wasn't placed.
fn Layout.pack_zones(
  edit self,
  line: [Piece],
  wanted: Wanted,
  holes: [Span],
  excess: Excess,
) -> List<Piece> {
  spec asked = wanted.asked
  proved require @is_open(holes, asked), lines.is_line(line, asked)
  claim @is_open(holes, asked)
    and lines.is_line(result, asked)
    and lines.is_drawn_from(result, line)
  claim every hole, room in @rooms(holes.size) { room <= (old self).rooms(holes.size)[hole] }
  claim every position: Int { lines.times(result, position) <= lines.times(line, position) }
  claim every position: Int {
    @times(position) - (old self).times(position) + lines.times(result, position)
      == lines.times(line, position)
  }

  per_zone = @tuning.holes_per_zone
  var all = @zones.take()
  spec before = all
  cuts = zones.deal(line, wanted, all, excess)
  prove spending.room_fits(holes, rooms_in(before, per_zone, holes.size))
  prove every k, zone in all { is_zone_for(zone, holes, k, per_zone) } by {
    zone_has_rooms(all, per_zone, holes.size, k)
  }

  var left = List.filled(all.size, List<Piece>()), placed = List.filled(all.size, List<Run>())
  parallel.each_index(all.size, k => {
    invariant every j in k..all.size { all[j] == before[j] }
    invariant every j in 0..k {
      is_packed(placed[j], left[j], line, cuts[j], cuts[j + 1], wanted.asked)
    }

    invariant every j in 0..k {
      is_zone_spent(own_holes(holes, j, per_zone), before[j], all[j], placed[j], wanted.asked)
    }

    packed = pack_zone(edit all[k], k, per_zone, holes, line, cuts[k], cuts[k + 1], wanted)
    placed[k] = take packed.placed
    left[k] = take packed.left
  })

  spec (old_rooms, new_rooms) =
    (rooms_in(before, per_zone, holes.size), rooms_in(all, per_zone, holes.size))
  prove every k, list in placed {
    is_spent_in(
      holes,
      old_rooms,
      new_rooms,
      list,
      wanted.asked,
      zone_start(k, per_zone, holes.size),
      zone_start(k + 1, per_zone, holes.size),
    )
  } by {
    prove is_zone_spent(own_holes(holes, k, per_zone), before[k], all[k], list, wanted.asked)
    zone_has_rooms(before, per_zone, holes.size, k)
    zone_has_rooms(all, per_zone, holes.size, k)
  }

  proof shares_add_up(placed, left, line, cuts, wanted.asked, all.size)
  proof spending_adds_up(holes, old_rooms, new_rooms, placed, wanted.asked, per_zone, all.size)

  undealt = zones.between(line, wanted, cuts[all.size], Cut { piece: line.size })
  spec (added, misfits) = (joined(placed), joined(left))
  prove placed[..all.size] == placed and left[..all.size] == left
  prove every position: Int {
    runs.times(added, position) + lines.times(misfits, position) + lines.times(undealt, position)
      == lines.times(line, position)
  }

  proof lines.lines_join(misfits, undealt, wanted.asked)
  spec rest = undealt
  left.push(undealt)
  @zones = all
  proof filter_flat_map(placed, list => not list.is_empty(), list => list)
  placed.retain(list => not list.is_empty())
  @placed.append(placed)
  prove joined(left) == misfits + rest
  proof runs_are_added(old self, self, holes, line, added, joined(left), wanted.asked)
  scan.flatten(left, Piece {})
}

inline fn pack_zone(
  edit zone: Zone,
  k: Size,
  per_zone: HolesPerZone,
  holes: [Span],
  line: [Piece],
  start: Cut,
  end: Cut,
  wanted: Wanted,
) -> Packed {
  spec asked = wanted.asked
  proved require lines.is_line(line, asked),
    start.is_in(line),
    end.is_in(line),
    not start.is_after(end)
  proved require spending.are_apart(holes), is_zone_for(zone, holes, k, per_zone)
  claim is_packed(result.placed, result.left, line, start, end, asked)
  claim is_zone_spent(own_holes(holes, k, per_zone), old zone, zone, result.placed, asked)

  if start == end { return Packed {} }
  packing.pack(
    zones.between(line, wanted, start, end),
    wanted,
    holes_of(holes, k, per_zone),
    edit zone,
  )
}

fn Layout.sweep(edit self, line: [Piece], wanted: Wanted, holes: [Span]) {
  spec asked = wanted.asked
  proved require @is_open(holes, asked), lines.is_line(line, asked)
  claim @is_open(holes, asked) and @has_settled(old self, line, [], holes.size, asked)

  if line.is_empty() { return }

  var everywhere = Everywhere.new(@zones.take(), @tuning.holes_per_zone)
  packed = packing.pack(line, wanted, holes, edit everywhere)
  spec (added, left, after) = (packed.placed, packed.left, packing.rooms_of(everywhere, holes.size))
  @placed.push(take packed.placed)
  @zones = everywhere.into_zones()
  prove @rooms(holes.size) == after
  proof runs_are_added(old self, self, holes, line, added, left, wanted.asked)
}

// Which ends of holes to list: all that have room, or just those of holes that were used.
pub type End = remaining | tails

pub inline fn End.includes(self, room: Int, size: Int) -> Bool {
  (room > 0) & ((self == :remaining) | (room < size))
}

// Those of the holes before `end`.
pub spec fn ends_of(holes: [Span], rooms: [Int], kind: End, end: Int) -> [Span] {
  require spending.room_fits(holes, rooms), end <= holes.size
  decreases end

  if end <= 0 { return [] }
  (earlier, hole, room) = (ends_of(holes, rooms, kind, end - 1), holes[end - 1], rooms[end - 1])
  if not kind.includes(room, hole.size) { return earlier }
  earlier + [Span { offset: min(hole.offset + hole.size - room, Size.largest()), size: room }]
}

internal inline fn Layout.ends(self, holes: [Span], kind: End) -> List<Span> {
  proved require @has_rooms_for(holes)
  claim result == ends_of(holes, @rooms(holes.size), kind, holes.size)

  per_zone = @tuning.holes_per_zone
  spec left = @rooms(holes.size)
  counts = parallel.filled_by(@zones.size, k => @count_ends(holes, k, kind))
  bounds = scan.bounds_of(counts)
  prove every k in 0..bounds.size {
    bounds[k] == ends_of(holes, left, kind, zone_start(k, per_zone, holes.size)).size
  }

  var ends = List.filled(bounds[@zones.size], Span { offset: 0, size: 0 })
  spec all = ends_of(holes, left, kind, holes.size)
  parallel.parts(edit ends, bounds, (k, edit part) => {
    invariant ends.size == all.size and every j in 0..bounds[k] { ends[j] == all[j] }

    own = holes_of(holes, k, per_zone)
    room = @zones[k].room[..]
    spec start = zone_start(k, per_zone, holes.size)
    var filled = 0, i = 0
    while filled < part.size {
      invariant bounds[k] + filled == ends_of(holes, left, kind, start + i).size

      part[filled] = Span { offset: own[i].end() - room[i], size: room[i] }
      proof rooms.hole_is_in_zone(start + i, per_zone, k, i)
      prove own[i] == holes[start + i] and room[i] == left[start + i]
      proof if kind.includes(room[i], own[i].size) {
        end_is_at(holes, left, kind, start + i, holes.size)
      }

      filled += Int(kind.includes(room[i], own[i].size))
      i += 1
    }
  })

  ends
}

inline fn Layout.count_ends(self, holes: [Span], k: Size, kind: End) -> Size {
  require k < @zones.size
  proved require @has_rooms_for(holes)
  spec left = @rooms(holes.size)
  spec start = zone_start(k, @tuning.holes_per_zone, holes.size)
  claim result
    == ends_of(holes, left, kind, zone_start(k + 1, @tuning.holes_per_zone, holes.size)).size
      - ends_of(holes, left, kind, start).size

  var count = 0
  for i, hole in holes_of(holes, k, @tuning.holes_per_zone) {
    invariant count
      == ends_of(holes, left, kind, start + i).size - ends_of(holes, left, kind, start).size

    count += Int(kind.includes(@zones[k].room[i], hole.size))
  }

  count
}
