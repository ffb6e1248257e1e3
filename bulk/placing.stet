// Divides a queue of requests among the holes.
//
// The running totals of the sizes say how many requests in a row fit in a hole. Packing only notes
// where each such run starts, and the offsets inside the runs are then worked out in parallel.
import parallel
import ./first_fit { Finder }
import ./holes { Span }
import ./scan

// The offset of a request that wasn't placed. An optional would double the list's size.
pub const unplaced = -1

// An offset for each request in the queue, and the room that's left at the end of each hole.
pub data Layout { offsets: List<Int>, room: List<Int> }

// The requests from `first` up to `end` lie end to end, from `offset` on.
type Run { first: Int, end: Int, offset: Int }

pub fn place(holes: [Span], sizes: [Int]) -> Layout {
  // A request for no bytes has to succeed even in a full region, so it's given an empty hole.
  if holes.is_empty() {
    Layout { offsets: lay_out([Span { offset: 0, size: 0 }], sizes).offsets, room: [] }
  } else {
    lay_out(holes, sizes)
  }
}

fn lay_out(holes: [Span], sizes: [Int]) -> Layout {
  var room = parallel.map(holes, hole => Int(hole.size))
  totals = scan.running_totals(sizes.size, i => sizes[i])
  runs = pack(totals, holes, edit room)

  var offsets = List.filled(sizes.size, unplaced)
  offsets.parallel_chunks(scan.chunk_size, (start, edit chunk) => {
    end = start + chunk.size
    for run in runs[runs.partition_point(run => run.end <= start)..] {
      if run.first >= end { break }
      for i in max(run.first, start)..min(run.end, end) {
        chunk[i - start] = run.offset + Int(totals[i] - totals[run.first])
      }
    }
  })

  Layout { offsets, room }
}

// Puts a request in the first hole that holds it, along with as many of the next as also fit.
fn pack(totals: [i128], holes: [Span], edit room: [Int]) -> List<Run> {
  count = totals.size - 1
  var finder = Finder.new(room), runs = List<Run>(), first = 0
  while first < count {
    hole = finder.find(room, Int(totals[first + 1] - totals[first])) else {
      first += 1
      continue
    }

    limit = totals[first] + room[hole]
    end = scan.end_of_run(first + 1, count, i => totals[i + 1] <= limit)
    runs.push(Run { first, end, offset: holes[hole].end() - room[hole] })
    room[hole] = Int(limit - totals[end])
    finder.update(room, hole)
    first = end
  }

  runs
}
