// Why only one stretch has to be tried for each last hole.
part of choosing

// An empty pin is at 0, and no other starts where a hole does.
pub spec fn are_outside(pins: [Block], free: [Span]) -> Bool {
  every pin in pins {
    if pin.size == 0 {
      pin.offset == 0
    } else {
      every hole in free { pin.offset != hole.offset }
    }
  }
}

spec fn are_walls(is_walled: [Bool], free: [Span], pins: [Block]) -> Bool {
  is_walled.size == free.size + 1 and every k in 1..free.size {
    is_walled[k] == any pin in pins { free[k - 1].offset < pin.offset <= free[k].offset }
  }
}

proof fn open_from_wall(free: [Span], pins: [Block], is_walled: [Bool], wall: Int, last: Int) {
  require holes.are_tidy(free), are_walls(is_walled, free, pins), 0 <= wall <= last < free.size
  require are_outside(pins, free)
  require wall == 0 or is_walled[wall], every k in wall + 1..last + 1 { not is_walled[k] }
  claim every stretch: Stretch {
    stretch.last != last or stretch.is_open(free, pins) == (wall <= stretch.first <= last)
  }

  prove every k in wall..last + 1 {
    every pin in pins { not (free[wall].offset < pin.offset <= free[k].offset) }
  }
}

spec fn are_totals(totals: [Int], free: [Span], count: Int) -> Bool {
  0 <= count <= free.size < totals.size
    and (every k in 0..count + 1 { totals[k] == holes.total(free[..k]) })
    and every j in 0..count {
      every i in 0..j { free[i].offset - totals[i] < free[j].offset - totals[j] }
    }
}

proof fn totals_are_running(free: [Span], totals: [Int], count: Int) {
  require holes.are_tidy(free), 0 <= count <= free.size, totals.size == free.size + 1
  require totals[0] == 0, every k, hole in free { totals[k + 1] == totals[k] + hole.size }
  decreases count
  claim are_totals(totals, free, count)

  if count > 0 { totals_are_running(free, totals, count - 1) }
}

// Of the stretches that end at the same hole, those that start higher have less room and cost less.
proof fn compare_all(free: [Span], totals: [Int], stretch: Stretch) {
  require are_totals(totals, free, free.size), stretch.first <= stretch.last < free.size
  claim every other: Stretch {
    not (other.first <= other.last == stretch.last)
      or (other.room(free) == totals[other.last + 1] - totals[other.first]
        and (other.first >= stretch.first or stretch.cost(free) < other.cost(free)))
  }
}
