// Divides a queue of requests among the holes.
//
// Packing only notes where each run of requests starts, and the offsets inside the runs are then
// worked out in parallel.
import parallel
import ./holes { Span }
import ./packing { Line }
import ./queue { Queue }
import ./scan

// The offset of a request that wasn't placed. An optional would double the list's size.
pub const unplaced = -1

// An offset for each request in the queue, and the room that's left at the end of each hole.
pub data Layout { offsets: List<Int>, room: List<Int> }

pub fn place(holes: [Span], queue: Queue) -> Layout {
  // A request for no bytes has to succeed even in a full region, so it's given an empty hole.
  if holes.is_empty() {
    Layout { offsets: lay_out([Span { offset: 0, size: 0 }], queue).offsets, room: [] }
  } else {
    lay_out(holes, queue)
  }
}

fn lay_out(holes: [Span], queue: Queue) -> Layout {
  var room = parallel.map(holes, hole => Int(hole.size))
  waiting = parallel.filled_by(queue.sizes.size, i => i)
  line = Line.new(queue, waiting)
  runs = packing.pack(line, 0, waiting.size, holes, edit room)

  var offsets = List.filled(waiting.size, unplaced)
  offsets.parallel_chunks(scan.chunk_size, (start, edit chunk) => {
    end = start + chunk.size
    for run in runs[runs.partition_point(run => run.end <= start)..] {
      if run.first >= end { break }
      for i in max(run.first, start)..min(run.end, end) {
        chunk[i - start] = run.offset + line.bytes(run.first, i)
      }
    }
  })

  Layout { offsets, room }
}
