// Chooses which holes to join, so that as few bytes as possible have to move.
import parallel
import ./holes { Span }
import ./ledger { Block }
import ./scan

// The holes from `first` to `last`, including both.
pub data Stretch { first: Size, last: Size }

// No stretch has more free bytes than `largest`.
pub data NoStretch { largest: Size }

// Of the stretches that have `size` free bytes and no pin between their holes, returns the one with
// the fewest allocated bytes, or the lowest of those that tie.
internal fn cheapest(free: [Span], pins: [Block], size: Int) -> Stretch fails NoStretch {
  require size > 0

  is_walled = walls(free, pins)
  totals = scan.bounds_of(free.map(hole => hole.size))
  var best: Stretch? = none, fewest = 0, largest = 0

  // `wall` is the first hole after the latest pin. A stretch only gets dearer as it grows, so
  // `first` is kept as high as it can be.
  var wall = 0, first = 0
  for last in 0..free.size {
    if is_walled[last] { (wall, first) = (last, last) }
    largest = max(largest, totals[last + 1] - totals[wall])
    while totals[last + 1] - totals[first + 1] >= size { first += 1 }
    if totals[last + 1] - totals[first] < size { continue }

    cost = free[last].offset - free[first].offset - (totals[last] - totals[first])
    if best is none or cost < fewest { (best, fewest) = (Stretch { first, last }, cost) }
  }

  best else fail NoStretch { largest }
}

// Returns whether a pin comes between each hole and the one before it. An empty block is at 0, so
// it's never between two holes.
fn walls(free: [Span], pins: [Block]) -> List<Bool> {
  next_holes = parallel.map(pins, pin => free.partition_point(hole => hole.offset < pin.offset))
  var is_walled = List.filled(free.size + 1, false)
  for k in next_holes { is_walled[k] = true }
  is_walled
}
