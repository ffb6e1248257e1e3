// Tracks each hole's *room*, which is the free bytes at its end, and finds the first with enough.
import parallel
import ./first_fit { Finder }
import ./holes { Span }

// A packer takes all of a hole's room while it fills that hole, and gives back what's left. So the
// costly half of an update overlaps the filling, and the next search doesn't wait for the other.
pub trait Rooms {
  first_fit(edit self, size: Size) -> Int?
  take_room(edit self, hole: Int) -> Size

  // Sets a hole's room, which mustn't shrink.
  give_back(edit self, hole: Int, bytes: Size)
}

// A size rounded down to ten significant bits, so that a vector can compare 16 of them at once.
inline fn grade_of(bytes: Size) -> i16 {
  dropped = (u64(bytes) | 512).bit_width() - 10
  i16((dropped << 9) + (bytes >> dropped))
}

const row_size = 16
const row_count = 32
pub const zone_size = row_size * row_count

// Up to 512 holes, in rows. Spare holes at the end have no room, so they're never the first to fit.
pub type Zone {
  pub readonly room: [Size; zone_size],
  grades: [i16; zone_size],
  // The highest grade in each row.
  best: [i16; row_count],
}

pub inline fn Zone.new() -> Zone {
  Zone { room: [0; zone_size], grades: [0; zone_size], best: [0; row_count] }
}

pub simd fn Zone.open(edit self, holes: [Span]) {
  for i, hole in holes { (@room[i], @grades[i]) = (hole.size, grade_of(hole.size)) }
  for row in 0..holes.size.ceil_div(row_size) { @best[row] = @best_in(row) }
}

inline fn Zone.best_in(self, row: Int) -> i16 {
  grades = @grades.chunk(row, row_size)
  var best: i16 = 0
  for k in 0..row_size { best = max(best, grades[k]) }
  best
}

// The most room that any hole has.
pub simd fn Zone.peak(self) -> Int {
  var top: i16 = 0, peak = 0
  for grade in @best { top = max(top, grade) }
  var rows = @rows_reaching(top)
  while rows != 0 {
    for bytes in @room.chunk(rows.trailing_zeros(), row_size) { peak = max(peak, bytes) }
    rows &= rows - 1
  }

  peak
}

inline fn Zone.rows_reaching(self, grade: i16) -> u32 {
  var lower: u32 = 0
  for k in 0..row_count {
    lower |= if @best[k] < grade { u32(1) << k } else { 0 }
  }

  ~lower
}

pub Zone is Rooms {
  inline fn first_fit(edit self, size: Size) -> Int? {
    grade = grade_of(size)
    rows = @rows_reaching(grade)
    if rows == 0 { return none }

    row = rows.trailing_zeros()
    grades = @grades.chunk(row, row_size)
    var lower: u32 = 0
    for k in 0..row_size {
      lower |= if grades[k] < grade { u32(1) << k } else { 0 }
    }

    hole = row * row_size + (~lower).trailing_zeros()
    if @room[hole] >= size { hole } else { @search_after(hole, size) }
  }

  inline fn take_room(edit self, hole: Int) -> Size {
    @grades[hole] = 0
    @best[hole / row_size] = @best_in(hole / row_size)
    replace(edit @room[hole], 0)
  }

  inline fn give_back(edit self, hole: Int, bytes: Size) {
    grade = grade_of(bytes)
    (@room[hole], @grades[hole]) = (bytes, grade)
    @best[hole / row_size] = max(@best[hole / row_size], grade)
  }
}

// This is for when a hole has the right grade, but is a little too small.
simd fn Zone.search_after(self, hole: Int, size: Size) -> Int? {
  hole + try @room[hole..].find_where(bytes => bytes >= size)
}

// All the zones as one. A zone's entry in `peaks` may be too high, until a search there fails.
pub type Everywhere { pub zones: List<Zone>, holes_per_zone: Int, peaks: List<Int>, finder: Finder }

pub fn Everywhere.new(take zones: List<Zone>, holes_per_zone: Int) -> Everywhere {
  peaks = parallel.map(zones, zone => zone.peak())
  finder = Finder.new(peaks)
  Everywhere { zones, holes_per_zone, peaks, finder }
}

inline fn Everywhere.set_peak(edit self, zone: Int, peak: Int) {
  @peaks[zone] = peak
  @finder.update(@peaks, zone)
}

pub Everywhere is Rooms {
  inline fn first_fit(edit self, size: Size) -> Int? {
    loop {
      k = try @finder.find(@peaks, size)
      if @zones[k].first_fit(size) is some(hole) { return k * @holes_per_zone + hole }
      @set_peak(k, @zones[k].peak())
    }
  }

  inline fn take_room(edit self, hole: Int) -> Size {
    @zones[hole / @holes_per_zone].take_room(hole % @holes_per_zone)
  }

  inline fn give_back(edit self, hole: Int, bytes: Size) {
    k = hole / @holes_per_zone
    @zones[k].give_back(hole % @holes_per_zone, bytes)
    if bytes > @peaks[k] { @set_peak(k, bytes) }
  }
}
