// Why zones that are packed by themselves add up to a layout of all the holes.
part of placing

spec fn rooms_in(zones: [Zone], per_zone: HolesPerZone, count: Int) -> [Int] {
  range_list(0, count).map(hole => Int(rooms.room_in(zones, per_zone, hole)))
}

// The holes from this number on belong to zone k or a later one.
spec fn zone_start(k: Int, per_zone: Int, count: Int) -> Int { max(min(k * per_zone, count), 0) }

spec fn own_holes(holes: [Span], k: Int, per_zone: HolesPerZone) -> [Span] {
  holes[zone_start(k, per_zone, holes.size)..zone_start(k + 1, per_zone, holes.size)]
}

spec fn is_zone_for(zone: Zone, holes: [Span], k: Int, per_zone: HolesPerZone) -> Bool {
  own = own_holes(holes, k, per_zone)
  spending.room_fits(own, packing.rooms_of(zone, own.size))
}

proof fn zone_has_rooms(zones: [Zone], per_zone: HolesPerZone, count: Int, k: Int) {
  require 0 <= k < zones.size, 0 <= count <= 1 << 56

  spec (start, end) = (zone_start(k, per_zone, count), zone_start(k + 1, per_zone, count))
  claim start <= end
    and rooms_in(zones, per_zone, count)[start..end] == packing.rooms_of(zones[k], end - start)
}

// The layout is being made for these holes.
spec fn Layout.is_open(self, holes: [Span], asked: [Request]) -> Bool {
  0 < holes.size
    and spending.are_apart(holes)
    and @is_for(holes, asked)
    and (@zones.size - 1) * @tuning.holes_per_zone < holes.size
}

// The request was in `line`, and has been placed, or is in `rest`, or is too large for any hole.
spec fn Layout.has_settled(
  self,
  before: Layout,
  line: [Piece],
  rest: [Piece],
  count: Int,
  asked: [Request],
) -> Bool {
  (every hole, room in @rooms(count) { room <= before.rooms(count)[hole] })
    and every position: Int {
      found = @times(position) - before.times(position) + lines.times(rest, position)
      found == lines.times(line, position)
        or (found == 0 and spending.outgrows(lines.demand(asked, position), @rooms(count)))
    }
}

// Each request has been placed, or is in the line or a later tier, or is too large for any hole.
spec fn Layout.accounts_for(
  self,
  line: [Piece],
  later: [List<Piece>],
  count: Int,
  asked: [Request],
) -> Bool {
  every position: Int {
    found = @times(position) + lines.times(line, position) + zones.times_in(later, position)
    found == Int(0 <= position < asked.size)
      or (found == 0 and spending.outgrows(lines.demand(asked, position), @rooms(count)))
  }
}

proof fn settling_keeps_account(
  before: Layout,
  after: Layout,
  line: [Piece],
  rest: [Piece],
  later: [List<Piece>],
  count: Int,
  asked: [Request],
) {
  require before.accounts_for(line, later, count, asked),
    after.has_settled(before, line, rest, count, asked)
  claim after.accounts_for(rest, later, count, asked)
}

// The line's groups each have one need, which is fair for holes of at most `free` bytes.
spec fn has_needs(line: [Piece], asked: [Request], free: Int) -> Bool {
  lines.is_line(line, asked)
    and lines.needs_agree(line, asked)
    and every piece in line { zones.is_fair(piece, asked, free) }
}

proof fn hopeless_outgrows(
  layout: Layout,
  holes: [Span],
  line: [Piece],
  asked: [Request],
  free: Int,
  position: Int,
  count: Int,
) {
  require layout.is_open(holes, asked),
    has_needs(line, asked, free),
    every hole in holes { hole.size <= free }
  require zones.is_kept_if_hopeful(count, line, asked, layout.zones, position),
    count != lines.times(line, position)
  claim count == 0 and spending.outgrows(lines.demand(asked, position), layout.rooms(holes.size))

  pieces.need_is_from_a_piece(line, asked, position)
  need = pieces.need_at(line, asked, position)

  if line.first_where(piece => piece.has(position) and piece.need_of(asked, position) == need)
      is some(piece) {
    lines.mates_demand_alike(asked, position, piece.first)
  }
}

spec fn is_zone_spent(
  holes: [Span],
  before: Zone,
  after: Zone,
  placed: [Run],
  asked: [Request],
) -> Bool {
  spending.is_spent(
    holes,
    packing.rooms_of(before, holes.size),
    packing.rooms_of(after, holes.size),
    placed,
    asked,
  )
}

// Each request between the cuts is in one run, or else is left.
spec fn is_packed(
  placed: [Run],
  left: [Piece],
  line: [Piece],
  start: Cut,
  end: Cut,
  asked: [Request],
) -> Bool {
  lines.is_line(left, asked) and lines.is_drawn_from(left, line) and every position: Int {
    runs.times(placed, position) + lines.times(left, position)
      == zones.dealt(line, end, position) - zones.dealt(line, start, position)
  }
}

proof fn shares_add_up(
  placed: [List<Run>],
  left: [List<Piece>],
  line: [Piece],
  cuts: [Cut],
  asked: [Request],
  count: Int,
) {
  require 0 <= count <= placed.size,
    left.size == placed.size,
    cuts.size == placed.size + 1,
    lines.is_line(line, asked)
  require every cut in cuts { cut.is_in(line) }, cuts[0] == Cut { piece: 0 }
  require every k in 0..placed.size {
    is_packed(placed[k], left[k], line, cuts[k], cuts[k + 1], asked)
  }

  decreases count
  claim is_packed(joined(placed[..count]), joined(left[..count]), line, cuts[0], cuts[count], asked)

  if count > 0 {
    k = count - 1
    shares_add_up(placed, left, line, cuts, asked, k)
    prove joined(placed[..count]) == joined(placed[..k]) + placed[k]
      and joined(left[..count]) == joined(left[..k]) + left[k]
    prove every position: Int {
      lines.times(joined(left[..k]), position) + lines.times(left[k], position) <= 1
    } by {
      zones.dealt_is_within(line, cuts[count], position)
    }

    lines.lines_join(joined(left[..k]), left[k], asked)
  }
}

spec fn is_spent_in(
  holes: [Span],
  before: [Int],
  after: [Int],
  placed: [Run],
  asked: [Request],
  start: Int,
  end: Int,
) -> Bool {
  0 <= start <= end <= holes.size
    and before.size == holes.size
    and after.size == holes.size
    and spending.is_spent(holes[start..end], before[start..end], after[start..end], placed, asked)
}

proof fn spending_adds_up(
  holes: [Span],
  before: [Int],
  after: [Int],
  placed: [List<Run>],
  asked: [Request],
  per_zone: Int,
  count: Int,
) {
  require 0 <= count <= placed.size, before.size == holes.size, after.size == holes.size
  require every k, list in placed {
    is_spent_in(
      holes,
      before,
      after,
      list,
      asked,
      zone_start(k, per_zone, holes.size),
      zone_start(k + 1, per_zone, holes.size),
    )
  }

  decreases count
  claim is_spent_in(
    holes,
    before,
    after,
    joined(placed[..count]),
    asked,
    0,
    zone_start(count, per_zone, holes.size),
  )

  if count > 0 {
    (middle, end) =
      (zone_start(count - 1, per_zone, holes.size), zone_start(count, per_zone, holes.size))
    spending_adds_up(holes, before, after, placed, asked, per_zone, count - 1)

    prove every byte: Int {
      runs.byte_times(joined(placed[..count]), asked, byte)
          + spending.spare(holes[..end], after[..end], byte)
        == spending.spare(holes[..end], before[..end], byte)
    } by {
      spending.spare_splits(holes, before, middle, end, byte)
      spending.spare_splits(holes, after, middle, end, byte)
    }
  }
}

// `after` has gained these runs from the line, which leaves `left`.
proof fn runs_are_added(
  before: Layout,
  after: Layout,
  holes: [Span],
  line: [Piece],
  added: [Run],
  left: [Piece],
  asked: [Request],
) {
  require before.is_open(holes, asked),
    lines.is_line(line, asked),
    packing.is_divided(line, added, left, asked)
  require after.tuning == before.tuning,
    after.zones.size == before.zones.size,
    joined(after.placed) == joined(before.placed) + added
  require spending.is_spent(holes, before.rooms(holes.size), after.rooms(holes.size), added, asked)
  claim after.is_open(holes, asked) and after.has_settled(before, line, left, holes.size, asked)

  prove every position: Int {
    after.times(position)
      == before.times(position) + lines.times(line, position) - lines.times(left, position)
  }
}

proof fn end_is_at(holes: [Span], rooms: [Int], kind: End, hole: Int, end: Int) {
  require spending.room_fits(holes, rooms),
    0 <= hole < end <= holes.size,
    kind.includes(rooms[hole], holes[hole].size)
  require holes[hole].offset + holes[hole].size - rooms[hole] <= Size.largest()
  decreases end
  claim ends_of(holes, rooms, kind, end).get(ends_of(holes, rooms, kind, hole).size) is some(span)
    and span.size == rooms[hole]
    and span.offset == holes[hole].offset + holes[hole].size - rooms[hole]

  if hole + 1 < end { end_is_at(holes, rooms, kind, hole, end - 1) }
}

pub proof fn remaining_is_spare(holes: [Span], rooms: [Int], end: Int) {
  require spending.room_fits(holes, rooms), spending.are_apart(holes), 0 <= end <= holes.size
  require every hole in holes { hole.offset + hole.size <= Size.largest() }
  decreases end

  spec left = ends_of(holes, rooms, :remaining, end)
  claim are_tidy(left)
  claim every span in left {
    any i in 0..end {
      span.size == rooms[i] and span.offset + span.size == holes[i].offset + holes[i].size
    }
  }

  claim every byte: Int {
    spans.times(left, byte) == spending.spare(holes[..end], rooms[..end], byte)
  }

  if end > 0 { remaining_is_spare(holes, rooms, end - 1) }
}

// The end of a hole is a tail just when the byte before it was free too.
pub proof fn tails_follow_free_bytes(holes: [Span], rooms: [Int], end: Int) {
  require spending.room_fits(holes, rooms), are_tidy(holes), 0 <= end <= holes.size
  require every hole in holes { hole.offset + hole.size <= Size.largest() }
  decreases end

  spec left = ends_of(holes, rooms, :remaining, end)
  claim ends_of(holes, rooms, :tails, end)
    == left.filter(span => spans.times(holes, span.offset - 1) > 0)

  if end > 0 { tails_follow_free_bytes(holes, rooms, end - 1) }
}

pub proof fn all_is_spare(holes: [Span], byte: Int) {
  decreases holes.size
  claim spending.spare(holes, sizes_of(holes), byte) == spans.times(holes, byte)

  if holes.size > 0 { all_is_spare(holes[..holes.size - 1], byte) }
}
