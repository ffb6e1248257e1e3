// Chooses which holes to join, so that as few bytes as possible have to move.
part proofs/choosing

import parallel
import ./holes { Span }
import ./ledger { Block }
import ./scan

// The holes from `first` to `last`, including both.
pub data Stretch { first: Size, last: Size }

// It's a stretch of these holes, and no pinned block is between them.
pub spec fn Stretch.is_open(self, free: [Span], pins: [Block]) -> Bool {
  @first <= @last < free.size and every pin in pins {
    pin.size == 0 or not (free[@first].offset < pin.offset < free[@last].offset)
  }
}

// The total size of its holes.
pub spec fn Stretch.room(self, free: [Span]) -> Int {
  if @first <= @last < free.size { holes.total(free[@first..@last + 1]) } else { 0 }
}

// The allocated bytes between its first and last holes.
pub spec fn Stretch.cost(self, free: [Span]) -> Int {
  if not (@first <= @last < free.size) { return 0 }
  free[@last].offset + free[@last].size - free[@first].offset - @room(free)
}

pub spec fn Stretch.is_enough(self, free: [Span], pins: [Block], size: Int) -> Bool {
  @is_open(free, pins) and @room(free) >= size
}

pub spec fn Stretch.is_no_worse(self, other: Stretch, free: [Span]) -> Bool {
  @cost(free) < other.cost(free) or (@cost(free) == other.cost(free) and @first <= other.first)
}

pub spec fn Stretch.is_best(self, free: [Span], pins: [Block], size: Int) -> Bool {
  @is_enough(free, pins, size) and every other: Stretch {
    not other.is_enough(free, pins, size) or @is_no_worse(other, free)
  }
}

// No stretch has more room than this, and one has just this much, unless it's 0.
pub spec fn is_most_room(largest: Int, free: [Span], pins: [Block]) -> Bool {
  (every stretch: Stretch {
    not stretch.is_open(free, pins) or stretch.room(free) <= largest
  }) and (largest == 0 or any stretch: Stretch { stretch.is_enough(free, pins, largest) })
}

// No stretch has more free bytes than `largest`.
pub data NoStretch { largest: Size }

// Of the stretches that have `size` free bytes and no pin between their holes, returns the one with
// the fewest allocated bytes, or the lowest of those that tie.
internal fn cheapest(free: [Span], pins: [Block], size: Int) -> Stretch fails NoStretch {
  require size > 0
  proved require holes.are_tidy(free), are_outside(pins, free)
  claim if succeeds { result.is_best(free, pins, size) }
  claim if fails refusal {
    refusal.largest < size and is_most_room(refusal.largest, free, pins)
  }

  is_walled = walls(free, pins)
  totals = scan.bounds_of(free.map(hole => hole.size))
  proof totals_are_running(free, totals, free.size)
  var best: Stretch? = none, fewest = 0, largest = 0
  spec var widest = Stretch { first: 0, last: 0 }

  // `wall` is the first hole after the latest pin. A stretch only gets dearer as it grows, so
  // `first` is kept as high as it can be.
  var wall = 0, first = 0
  for last in 0..free.size {
    invariant 0 <= wall <= first <= max(last - 1, 0)
    invariant first == wall or totals[last] - totals[first] >= size

    // The latest pin so far is the one before `wall`.
    invariant (wall == 0 or is_walled[wall]) and every k in wall + 1..last { not is_walled[k] }
    invariant largest >= 0 and (largest == 0 or widest.is_enough(free, pins, largest))
    invariant if best is some(found) {
      found.is_enough(free, pins, size) and fewest == found.cost(free) and found.first <= first
    }

    invariant every other: Stretch {
      not (other.last < last and other.is_open(free, pins)) or other.room(free) <= largest
    }

    invariant every other: Stretch {
      not (other.last < last and other.is_enough(free, pins, size))
        or (best is some(found) and found.is_no_worse(other, free))
    }

    if is_walled[last] { (wall, first) = (last, last) }
    proof open_from_wall(free, pins, is_walled, wall, last)
    spec whole = Stretch { first: wall, last }
    spec widest = if whole.room(free) > largest { whole } else { widest }
    largest = max(largest, totals[last + 1] - totals[wall])
    while totals[last + 1] - totals[first + 1] >= size {
      invariant first == wall or totals[last + 1] - totals[first] >= size

      first += 1
    }

    proof compare_all(free, totals, Stretch { first, last })
    if totals[last + 1] - totals[first] < size { continue }

    cost = free[last].offset - free[first].offset - (totals[last] - totals[first])
    if best is none or cost < fewest { (best, fewest) = (Stretch { first, last }, cost) }
  }

  best else fail NoStretch { largest }
}

// Returns whether a pin comes between each hole and the one before it. An empty block is at 0, so
// it's never between two holes.
fn walls(free: [Span], pins: [Block]) -> List<Bool> {
  proved require holes.are_tidy(free)
  claim are_walls(result, free, pins)

  next_holes = parallel.map(pins, pin => free.partition_point(hole => hole.offset < pin.offset))
  var is_walled = List.filled(free.size + 1, false)
  for k in next_holes { is_walled[k] = true }
  is_walled
}
