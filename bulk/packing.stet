// Packs requests into holes, a run at a time.
//
// The running totals of the sizes say how many requests in a row fit in a hole, so the work depends
// on the number of runs, and hardly at all on how long they are.
import ./first_fit { Finder }
import ./holes { Span }
import ./queue { Queue }
import ./scan

// Some of a queue's requests, with the running totals of their sizes. `waiting` has their positions
// in the queue, in order, and has each group wholly or not at all.
pub data Line { queue: read Queue, waiting: [Int], totals: List<i128> }

pub fn Line.new(queue: Queue, waiting: [Int]) -> Line {
  Line { queue, waiting, totals: scan.running_totals(waiting.size, i => queue.sizes[waiting[i]]) }
}

pub fn Line.bytes(self, first: Int, end: Int) -> Int { Int(@totals[end] - @totals[first]) }

// A cut is a place where the line can be divided without splitting a group.
fn Line.is_cut(self, at: Int) -> Bool { at == @waiting.size or not @queue.is_joined[@waiting[at]] }

pub fn Line.cut_from(self, start: Int) -> Int {
  var at = start
  while not @is_cut(at) { at += 1 }
  at
}

fn Line.cut_up_to(self, end: Int) -> Int {
  var at = end
  while not @is_cut(at) { at -= 1 }
  at
}

// The line's requests from `first` up to `end` lie end to end, from `offset` on.
pub data Run { first: Int, end: Int, hole: Int, offset: Int }

// Puts each request from `start` up to `stop` in the first hole that holds it, along with as many
// of the next as also fit. If no hole holds one, its whole group is left out. Both ends have to be
// cuts. `room` is what's free at the end of each hole.
pub fn pack(line: Line, start: Int, stop: Int, holes: [Span], edit room: [Int]) -> List<Run> {
  var finder = Finder.new(room), runs = List<Run>(), first = start
  while first < stop {
    if finder.find(room, line.bytes(first, first + 1)) is some(hole) {
      limit = line.totals[first] + room[hole]
      end = scan.end_of_run(first + 1, stop, i => line.totals[i + 1] <= limit)
      runs.push(Run { first, end, hole, offset: holes[hole].end() - room[hole] })
      room[hole] -= line.bytes(first, end)
      finder.update(room, hole)
      first = end
    } else {
      take_back(line, line.cut_up_to(first), edit runs, edit room, edit finder)
      first = line.cut_from(first + 1)
    }
  }

  runs
}

// Undoes the packing of everything from `cut` on. Those requests were the last to go in their
// holes, so no gaps are left.
fn take_back(line: Line, cut: Int, edit runs: List<Run>, edit room: [Int], edit finder: Finder) {
  while runs.last() is some(run) and run.end > cut {
    room[run.hole] += line.bytes(max(run.first, cut), run.end)
    finder.update(room, run.hole)
    if run.first < cut {
      runs[runs.size - 1].end = cut
      return
    }

    _ = runs.pop()
  }
}
