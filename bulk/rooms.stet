// Tracks each hole's *room*, which is the free bytes at its end, and finds the first with enough.
part proofs/rooms

import parallel
import ./first_fit { Finder }
import ./holes { Span }

// A packer takes all of a hole's room while it fills that hole, and gives back what's left. So the
// costly half of an update overlaps the filling, and the next search doesn't wait for the other.
internal trait Rooms {
  spec room_of(self, hole: Int) -> Size

  first_fit(edit self, size: Size) -> Size?
    claim every hole: Size { @room_of(hole) == (old self).room_of(hole) }
    claim if result is none {
      every hole: Size { @room_of(hole) < size }
    }

  take_room(edit self, hole: Size) -> Size
    claim result == (old self).room_of(hole)
    claim every other: Size {
      @room_of(other) == if other == hole { 0 } else { (old self).room_of(other) }
    }

  give_back(edit self, hole: Size, bytes: Size)
    proved require @room_of(hole) <= bytes
    claim every other: Size {
      @room_of(other) == if other == hole { bytes } else { (old self).room_of(other) }
    }
}

// A size rounded down to ten significant bits, so that a vector can compare 16 of them at once.
inline fn grade_of(bytes: Size) -> i16 {
  claim result == grade(bytes)

  dropped = (u64(bytes) | 512).bit_width() - 10
  i16((dropped << 9) + (bytes >> dropped))
}

const row_size = 16
const row_count = 32
pub const zone_size = row_size * row_count

// Up to 512 holes, in rows. Spare holes at the end have no room, so they're never the first to fit.
pub type Zone {
  pub readonly room: [Size; zone_size],
  grades: [i16; zone_size],
  // The highest grade in each row.
  best: [i16; row_count],
}
  claim every i in 0..zone_size { @grades[i] == grade(@room[i]) }
  claim every row in 0..row_count { is_best(@grades, row, @best[row]) }

pub inline fn Zone.new() -> Zone {
  claim every bytes in result.room { bytes == 0 }

  Zone { room: [0; zone_size], grades: [0; zone_size], best: [0; row_count] }
}

pub simd fn Zone.open(edit self, holes: [Span]) {
  require holes.size <= zone_size
  claim every i, hole in holes { @room[i] == hole.size }
  claim every i in holes.size..zone_size { @room[i] == (old @room)[i] }

  for i, hole in holes { (@room[i], @grades[i]) = (hole.size, grade_of(hole.size)) }

  prove every i in 0..zone_size { @grades[i] >= 0 }
  for row in 0..holes.size.ceil_div(row_size) { @best[row] = best_in(@grades, row) }
}

inline fn best_in(all: [i16; zone_size], row: Int) -> i16 {
  require 0 <= row < row_count
  proved require every each in all { each >= 0 }
  claim is_best(all, row, result)

  grades = all.chunk(row, row_size)
  var best: i16 = 0
  for k in 0..row_size {
    invariant if k == 0 {
      best == 0
    } else {
      any i in row * row_size..row * row_size + k { all[i] == best }
    }

    best = max(best, grades[k])
  }

  best
}

// The most room that any hole has.
pub simd fn Zone.peak(self) -> Size {
  claim (every bytes in @room { bytes <= result }) and (result == 0 or @room.has(result))

  var top: i16 = 0, peak: Size = 0
  for best in @best { top = max(top, best) }

  var rows = reaching(@best, top)
  while rows != 0 {
    invariant every i in 0..zone_size {
      @best[i / row_size] < top or has_bit(rows, i / row_size) or @room[i] <= peak
    }

    peak = max(peak, @peak_in(rows.trailing_zeros()))
    rows &= rows - 1
  }

  proof peak_is_in_best_rows(self, top, peak)
  peak
}

inline fn Zone.peak_in(self, row: Int) -> Size {
  require 0 <= row < row_count
  claim (every i in 0..zone_size { i / row_size != row or @room[i] <= result })
    and (result == 0 or @room.has(result))

  var peak: Size = 0
  for k in 0..row_size { peak = max(peak, @room[row * row_size + k]) }

  peak
}

// Has a bit for each of the grades that's at least `wanted`, and sets all the bits after those.
inline fn reaching(grades: [i16], wanted: i16) -> u32 {
  require grades.size <= 32
  claim every k, each in grades { has_bit(result, k) == (each >= wanted) }
  claim every k in grades.size..32 { has_bit(result, k) }

  var lower: u32 = 0
  for k in 0..grades.size {
    invariant every j in 0..32 { has_bit(lower, j) == (j < k and grades[j] < wanted) }

    lower |= if grades[k] < wanted { u32(1) << k } else { 0 }
  }

  ~lower
}

pub Zone is Rooms {
  spec fn room_of(self, hole: Int) -> Size { @room.get(hole) else 0 }

  inline fn first_fit(edit self, size: Size) -> Size? {
    wanted = grade_of(size)
    prove every i in 0..zone_size { @grades[i] >= wanted or @room[i] < size } by {
      grades_rise(size, @room[i])
    }

    rows = reaching(@best, wanted)
    prove every i in 0..rows.trailing_zeros() * row_size { @room[i] < size } by {
      prove is_best(@grades, i / row_size, @best[i / row_size]) and not has_bit(rows, i / row_size)
    }

    if rows == 0 {
      prove @room[0] < size
      return none
    }

    row = rows.trailing_zeros()
    columns = reaching(@grades.chunk(row, row_size), wanted)
    hole = row * row_size + columns.trailing_zeros()
    prove has_bit(columns, row_size)
    prove every i in row * row_size..hole { @room[i] < size }

    if @room[hole] >= size { hole } else { @search_after(hole, size) }
  }

  inline fn take_room(edit self, hole: Size) -> Size {
    @grades[hole] = 0
    prove every i in 0..zone_size { @grades[i] >= 0 }
    @best[hole / row_size] = best_in(@grades, hole / row_size)
    replace(edit @room[hole], 0)
  }

  inline fn give_back(edit self, hole: Size, bytes: Size) {
    given = grade_of(bytes)
    proof grades_rise(@room_of(hole), bytes)
    (@room[hole], @grades[hole]) = (bytes, given)
    @best[hole / row_size] = max(@best[hole / row_size], given)
    prove is_best(old @grades, hole / row_size, (old @best)[hole / row_size])
    prove is_best(@grades, hole / row_size, @best[hole / row_size])
  }
}

// This is for when a hole has the right grade, but is a little too small.
simd fn Zone.search_after(self, hole: Size, size: Size) -> Size? {
  require hole < zone_size
  claim if result is none {
    every i in hole..zone_size { @room[i] < size }
  }

  hole + try @room[hole..].find_where(bytes => bytes >= size)
}

pub type HolesPerZone = Int where 0 < it <= zone_size

// The room of a hole, by its number among all the zones' holes.
pub spec fn room_in(zones: [Zone], per_zone: HolesPerZone, hole: Int) -> Size {
  if 0 <= hole and hole / per_zone < zones.size {
    zones[hole / per_zone].room[hole % per_zone]
  } else {
    0
  }
}

// All the zones as one. A zone's entry in `peaks` may be too high, until a search there fails.
pub type Everywhere {
  pub readonly zones: List<Zone>,
  pub readonly holes_per_zone: HolesPerZone,
  peaks: List<Int>,
  finder: Finder,
} where peaks.size == zones.size, zones.size > 0
  claim @finder.is_for(@peaks) and every k, zone in @zones {
    every bytes in zone.room { bytes <= @peaks[k] }
  }

pub fn Everywhere.new(take zones: List<Zone>, holes_per_zone: HolesPerZone) -> Everywhere {
  require not zones.is_empty()
  claim result.zones == zones and result.holes_per_zone == holes_per_zone

  peaks = parallel.map(zones, zone => Int(zone.peak()))
  finder = Finder.new(peaks)
  Everywhere { zones, holes_per_zone, peaks, finder }
}

pub fn Everywhere.into_zones(take self) -> List<Zone> { take @zones }

inline fn Everywhere.set_peak(edit self, zone: Size, peak: Int) {
  require zone < @zones.size
  proved require every bytes in @zones[zone].room { bytes <= peak }
  claim @zones == old @zones
    and @holes_per_zone == old @holes_per_zone
    and @peaks == (old @peaks).with_item_at(zone, peak)

  @peaks[zone] = peak
  @finder.update(@peaks, zone)
}

pub Everywhere is Rooms {
  spec fn room_of(self, hole: Int) -> Size { room_in(@zones, @holes_per_zone, hole) }

  inline fn first_fit(edit self, size: Size) -> Size? {
    claim @holes_per_zone == old @holes_per_zone and @zones.size == old @zones.size
    claim terminates

    loop {
      decreases @peaks.count(peak => peak >= size)

      k = @finder.find(@peaks, size) else return none

      if @zones[k].first_fit(size) is some(hole) { return k * @holes_per_zone + hole }

      @set_peak(k, @zones[k].peak())
    }
  }

  inline fn take_room(edit self, hole: Size) -> Size {
    claim @holes_per_zone == old @holes_per_zone and @zones.size == old @zones.size

    @zones[hole / @holes_per_zone].take_room(hole % @holes_per_zone)
  }

  inline fn give_back(edit self, hole: Size, bytes: Size) {
    claim @holes_per_zone == old @holes_per_zone and @zones.size == old @zones.size

    k = hole / @holes_per_zone
    if bytes > @peaks[k] { @set_peak(k, bytes) }
    @zones[k].give_back(hole % @holes_per_zone, bytes)
  }
}
