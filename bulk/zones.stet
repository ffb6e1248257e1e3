// Decides which requests each zone of holes is offered. `room` is the free bytes of each hole, and
// zone k has the holes from `bounds[k]` up to `bounds[k + 1]`.
import parallel
import ./first_fit { most_of }
import ./packing { Line }
import ./queue { Queue }
import ./scan

pub fn split(hole_count: Int, holes_per_zone: Int) -> List<Int> {
  List.filled_by(hole_count.ceil_div(holes_per_zone) + 1, k => min(k * holes_per_zone, hole_count))
}

pub fn largest_hole(room: [Int]) -> Int {
  most_of(scan.map_chunks(room.size, (start, end) => most_of(room[start..end])))
}

// What to do if the line needs more than the zones have: leave its end undealt, which favors low
// keys, or give every zone more than it can take, so that it can pick out what fits its last gaps.
pub type Excess = held_back | spread

// Lays the running totals of the zones' room beside those of the line, and deals each group or lone
// request to the zone that it starts in. Returns the cuts between the zones' stretches.
pub fn deal(line: Line, room: [Int], bounds: [Int], excess: Excess) -> List<Int> {
  require not line.waiting.is_empty()

  count = line.waiting.size
  demand = line.totals[count]

  // Slivers aren't counted, or their zones would be dealt the same misfits in every round.
  mean = Int(demand / count)
  shares = parallel.filled_by(bounds.size - 1, k => {
    room[bounds[k]..bounds[k + 1]].sum(bytes => bytes * Int(bytes >= mean))
  })

  supply = shares.sum()
  is_scaled = excess == :spread and 0 < supply < demand
  var cuts = parallel.map(scan.bounds_of(shares), before => {
    var start = i128(before)
    if is_scaled {
      start = start.mul_div(demand, supply, :down) else panic("it's at most the demand")
    }

    line.totals[..count].partition_point(total => total < start)
  })

  for k in 1..cuts.size { cuts[k] = line.cut_from(max(cuts[k - 1], cuts[k])) }
  cuts
}

// Returns each request's *need*: it's hopeless unless some hole is that large. A group's members
// all get the size of the largest, so a test of needs never splits a group. If the group is larger
// than all the holes together, they get a need that no hole meets.
pub fn needs_of(queue: Queue, room: [Int]) -> List<Int> {
  free = scan.map_chunks(room.size, (start, end) => room[start..end].sum()).sum()
  var largest = parallel.map(queue.sizes, size => size)
  parts = whole_group_chunks(queue.is_joined)
  parallel.parts(edit largest, parts, (k, edit part) => {
    is_joined = queue.is_joined[parts[k]..]
    var first = 0
    for end in 1..=part.size {
      if end < part.size and is_joined[end] { continue }
      if end - first > 1 {
        edit group = part[first..end]
        need = if group.sum(size => i128(size)) > free { Int.max_value() } else { most_of(group) }
        group.fill(need)
      }

      first = end
    }
  })

  largest
}

// Returns the bounds of the queue's chunks, each stretched to the end of its last group.
fn whole_group_chunks(is_joined: [Bool]) -> List<Int> {
  var parts: List<Int> = [0], at = 0
  while at < is_joined.size {
    at = min(at + scan.chunk_size, is_joined.size)
    while at < is_joined.size and is_joined[at] { at += 1 }
    parts.push(at)
  }

  parts
}

// Splits the requests that aren't hopeless into tiers, to be placed in turn. Those that only some
// zones can hold go first. Otherwise small requests could be dealt the one large hole, while the
// request that needs it was failing elsewhere.
pub fn tiers(needs: [Int], room: [Int], bounds: [Int]) -> List<List<Int>> {
  peaks = parallel.filled_by(bounds.size - 1, k => most_of(room[bounds[k]..bounds[k + 1]]))
  largest = most_of(peaks)
  var found = List<List<Int>>(), rest = scan.select(needs.size, i => needs[i] <= largest)
  while not rest.is_empty() {
    // The limit is at least the mean, so each tier has a request.
    total = parallel.reduce(rest, i128(0), (sum, i) => sum + needs[i], (a, b) => a + b)
    mean = Int(total / rest.size)
    limit = peaks.filter(peak => peak >= mean).min() else panic("no need is above the largest hole")
    found.push(scan.filter(rest, i => needs[i] <= limit))
    rest = scan.filter(rest, i => needs[i] > limit)
  }

  found.reverse()
  found
}
