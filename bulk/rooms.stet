// Tracks each hole's *room*, which is the free bytes at its end, and finds the first with enough.
import ./first_fit { Finder }
import ./holes { Span }

pub trait Rooms {
  first_fit(self, size: Int) -> Int?
  room_of(self, hole: Int) -> Int
  set_room(edit self, hole: Int, bytes: Int)
}

pub const zone_size = 512

// Up to 512 holes, under a tree with eight children to a node. Each node has the most room of any
// hole below it. Spare holes at the end have no room, so they're never the first to fit.
pub type Zone { pub readonly room: [Int; zone_size], twigs: [Int; 64], limbs: [Int; 8] }

pub fn Zone.new() -> Zone { Zone { room: [0; zone_size], twigs: [0; 64], limbs: [0; 8] } }

pub simd fn Zone.open(edit self, holes: [Span]) {
  for i, hole in holes { @room[i] = hole.size }
  for twig in 0..holes.size.ceil_div(8) { @twigs[twig] = most_of(@room.chunk(twig, 8)) }
  for limb in 0..8 { @limbs[limb] = most_of(@twigs.chunk(limb, 8)) }
}

pub inline fn Zone.peak(self) -> Int { most_of(@limbs) }

pub Zone is Rooms {
  inline fn first_fit(self, size: Int) -> Int? {
    limb = first_of(@limbs, size)
    if limb == 8 { return none }
    twig = 8 * limb + first_of(@twigs.chunk(limb, 8), size)
    8 * twig + first_of(@room.chunk(twig, 8), size)
  }

  inline fn room_of(self, hole: Int) -> Int { @room[hole] }

  inline fn set_room(edit self, hole: Int, bytes: Int) {
    @room[hole] = bytes
    @twigs[hole >> 3] = most_of(@room.chunk(hole >> 3, 8))
    @limbs[hole >> 6] = most_of(@twigs.chunk(hole >> 6, 8))
  }
}

// Returns the first of a node's children that has this much room, or 8.
inline fn first_of(children: [Int], size: Int) -> Int {
  require children.size == 8

  var found: u32 = 0
  for k in 0..8 {
    found |= if children[k] < size { u32(1) << k } else { 0 }
  }

  (~found).trailing_zeros()
}

inline fn most_of(children: [Int]) -> Int {
  require children.size == 8

  low = max(max(children[0], children[1]), max(children[2], children[3]))
  max(low, max(max(children[4], children[5]), max(children[6], children[7])))
}

// All the zones as one.
pub type Everywhere { pub zones: List<Zone>, holes_per_zone: Int, peaks: List<Int>, finder: Finder }

pub fn Everywhere.new(take zones: List<Zone>, holes_per_zone: Int) -> Everywhere {
  peaks = zones.map(zone => zone.peak())
  finder = Finder.new(peaks)
  Everywhere { zones, holes_per_zone, peaks, finder }
}

pub Everywhere is Rooms {
  inline fn first_fit(self, size: Int) -> Int? {
    k = try @finder.find(@peaks, size)
    k * @holes_per_zone + try @zones[k].first_fit(size)
  }

  inline fn room_of(self, hole: Int) -> Int {
    @zones[hole / @holes_per_zone].room_of(hole % @holes_per_zone)
  }

  inline fn set_room(edit self, hole: Int, bytes: Int) {
    k = hole / @holes_per_zone
    @zones[k].set_room(hole % @holes_per_zone, bytes)
    peak = @zones[k].peak()
    if replace(edit @peaks[k], peak) != peak { @finder.update(@peaks, k) }
  }
}
