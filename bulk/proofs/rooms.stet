// Why a search by grades never misses a hole that has enough room.
part of rooms

spec fn grade(bytes: Size) -> Int {
  opaque

  (dropped_from(bytes) << 9) + (bytes >> dropped_from(bytes))
}

spec fn dropped_from(bytes: Size) -> Int { min(max((u64(bytes) | 512).bit_width() - 10, 0), 63) }

proof fn ten_bits_are_kept(bytes: Size) {
  claim bytes >> dropped_from(bytes) < 1024 by bits
  claim dropped_from(bytes) == 0 or bytes >> dropped_from(bytes) >= 512 by bits
}

proof fn grades_rise(a: Size, b: Size) {
  claim if a <= b { grade(a) <= grade(b) } by {
    ten_bits_are_kept(a)
    ten_bits_are_kept(b)
    prove dropped_from(a) <= dropped_from(b) by bits
  }

  claim 0 == grade(0) <= grade(a)
}

spec fn has_bit(mask: u32, k: Int) -> Bool { 0 <= k < 32 and (mask >> k) & 1 == 1 }

spec fn is_best(grades: [i16], row: Int, best: Int) -> Bool {
  0 <= row
    and (row + 1) * row_size <= grades.size
    and (every i in row * row_size..(row + 1) * row_size { grades[i] <= best })
    and any i in row * row_size..(row + 1) * row_size { grades[i] == best }
}

pub proof fn hole_is_in_zone(hole: Int, per_zone: Int, k: Int, i: Int) {
  require 0 < per_zone, 0 <= hole, 0 <= k, 0 <= i < per_zone
  claim (hole == k * per_zone + i) == (hole / per_zone == k and hole % per_zone == i)
}

proof fn peak_is_in_best_rows(zone: Zone, top: Int, peak: Int) {
  require every best in zone.best { best <= top }
  require top == 0 or any row in 0..row_count { zone.best[row] == top }
  require every i in 0..zone_size { zone.best[i / row_size] < top or zone.room[i] <= peak }
  claim every i in 0..zone_size { zone.room[i] <= peak }

  if top > 0 {
    if zone.grades.find_where(each => each == top) is some(highest) {
      prove every i in 0..zone_size { zone.room[i] <= peak } by {
        grades_rise(zone.room[highest], zone.room[i])
      }
    }
  }
}
