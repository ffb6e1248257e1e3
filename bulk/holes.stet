// The free parts of a region. A list of holes is in address order, and none is empty or touches the
// next.
import parallel
import ./scan

// The bytes from `offset` up to `offset + size`.
pub data Span { offset: Size, size: Size }

pub fn Span.end(self) -> Int { @offset + @size }

// Returns the holes once the freed spans have joined them. The spans may come in any order, but
// none may be empty, or overlap a hole or another span.
pub fn with_freed(holes: [Span], take freed: List<Span>) -> List<Span> {
  parallel.sort_by_int(edit freed, span => span.offset)
  coalesce(merge(holes, freed))
}

// Each chunk of the result finds its own starting point in the two lists, by binary search.
fn merge(left: [Span], right: [Span]) -> List<Span> {
  var merged = List.filled(left.size + right.size, Span { offset: 0, size: 0 })
  merged.parallel_chunks(scan.chunk_size, (start, edit chunk) => {
    var l = count_from_left(left, right, start)
    var r = start - l
    for edit span in chunk {
      if r == right.size or (l < left.size and left[l].offset < right[r].offset) {
        span = left[l]
        l += 1
      } else {
        span = right[r]
        r += 1
      }
    }
  })

  merged
}

// How many of the `count` lowest spans of both lists are in `left`.
fn count_from_left(left: [Span], right: [Span], count: Int) -> Int {
  scan.end_of_run(max(count - right.size, 0), min(count, left.size), l => {
    left[l].offset < right[count - l - 1].offset
  })
}

// Joins each run of spans that touch into one.
fn coalesce(spans: [Span]) -> List<Span> {
  firsts = scan.select(spans.size, i => i == 0 or spans[i - 1].end() != spans[i].offset)
  parallel.filled_by(firsts.size, run => {
    offset = spans[firsts[run]].offset
    next = if run + 1 < firsts.size { firsts[run + 1] } else { spans.size }
    Span { offset, size: spans[next - 1].end() - offset }
  })
}

// Returns what's left of the holes, given the room at the end of each.
pub fn remaining(holes: [Span], room: [Int]) -> List<Span> {
  ends(holes, room, scan.select(holes.size, i => room[i] > 0))
}

// Like `remaining`, but leaves out the holes that nothing was taken from.
pub fn tails(holes: [Span], room: [Int]) -> List<Span> {
  ends(holes, room, scan.select(holes.size, i => 0 < room[i] < holes[i].size))
}

fn ends(holes: [Span], room: [Int], chosen: [Int]) -> List<Span> {
  parallel.map(chosen, i => Span { offset: holes[i].end() - room[i], size: room[i] })
}
