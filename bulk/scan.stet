// Parallel prefix sums, and the selection that's built on them.
//
// Each takes two passes over fixed chunks of its input. The first totals each chunk, and the second
// fills each chunk's part of the result, starting from the total of the chunks before it.
import parallel

// How many items a thread takes at a time. No result depends on it.
pub const chunk_size = 4096

// How many items ahead a pass over a long list of blocks or requests fetches them.
pub const prefetch_distance = 64

// Returns `f(start, end)` for each chunk of `0..count`, in order.
pub inline fn map_chunks<T>(
  count: Int,
  f: pure fn(Int, Int) -> T,
  size: Int = chunk_size,
) -> List<T> {
  parallel.filled_by(count.ceil_div(size), chunk => f(chunk * size, min((chunk + 1) * size, count)))
}

// Returns `count + 1` totals, where total i is the sum of the sizes before i. A million sizes can
// add up to more than an Int holds.
pub fn running_totals(count: Int, size_of: pure fn(Int) -> Int) -> List<i128> {
  require count >= 0
  claim result.size == count + 1

  sums = map_chunks(count, (start, end) => {
    var sum: i128 = 0
    for i in start..end { sum += size_of(i) }
    sum
  })

  var carried: List<i128> = [0]
  for chunk, sum in sums { carried.push(carried[chunk] + sum) }

  var totals = List.filled(count + 1, i128(0))
  totals[1..].parallel_chunks(chunk_size, (start, edit chunk) => {
    var sum = carried[start / chunk_size]
    for i in 0..chunk.size {
      sum += size_of(start + i)
      chunk[i] = sum
    }
  })

  totals
}

// The indexes before `end` of the items that pass the test.
pub spec fn passing<T: Exact>(items: [T], end: Int, test: fn(T) -> Bool) -> [Int] {
  require end <= items.size
  decreases end
  claim every i in result { 0 <= i < end and test(items[i]) }
  claim every j in 0..result.size {
    every i in 0..j { result[i] < result[j] }
  }

  if end <= 0 { return [] }
  earlier = passing(items, end - 1, test)
  if test(items[end - 1]) { earlier + [end - 1] } else { earlier }
}

proof fn passing_is_at<T: Exact>(items: [T], i: Int, end: Int, test: fn(T) -> Bool) {
  require 0 <= i < end <= items.size, test(items[i])
  decreases end
  claim passing(items, end, test).get(passing(items, i, test).size) == i

  if i + 1 < end { passing_is_at(items, i, end - 1, test) }
}

inline fn count_passing<T: Plain>(
  items: [T],
  start: Int,
  end: Int,
  test: pure fn(T) -> Bool,
) -> Size {
  require 0 <= start <= end <= items.size
  claim result == passing(items, end, test).size - passing(items, start, test).size

  var passed = 0
  for i in start..end { passed += Int(test(items[i])) }

  passed
}

// Returns the indexes of the items that pass the test, in order.
pub fn select<T: Plain>(items: [T], test: pure fn(T) -> Bool) -> List<Int> {
  claim result == passing(items, items.size, test)
  claim every i, item in items { not test(item) or result.has(i) } by {
    passing_is_at(items, i, items.size, test)
  }

  counts = map_chunks(items.size, (start, end) => count_passing(items, start, end, test))
  bounds = bounds_of(counts)

  prove every k in 0..bounds.size {
    bounds[k] == passing(items, min(k * chunk_size, items.size), test).size
  }

  var selected = List.filled(bounds[counts.size], 0)
  parallel.parts(edit selected, bounds, (chunk, edit part) => {
    invariant every j in 0..bounds[chunk] { selected[j] == passing(items, items.size, test)[j] }

    // Every index is stored, and one that fails is overwritten, which saves a branch.
    var filled = 0, i = chunk * chunk_size
    while filled < part.size {
      invariant 0 <= i <= items.size
        and 0 <= filled <= part.size
        and bounds[chunk] + filled == passing(items, i, test).size

      part[filled] = i
      proof if i < items.size and test(items[i]) { passing_is_at(items, i, items.size, test) }
      filled += Int(test(items[i]))
      i += 1
    }
  })

  selected
}

pub spec fn joined<T: Exact>(lists: [List<T>]) -> [T] { lists.flat_map(list => list) }

// Joins the lists on all threads. A list is quickest to make if `blank` is all zeros.
pub inline fn flatten<T: Plain>(take lists: List<List<T>>, blank: T) -> List<T> {
  claim result == joined(lists)

  if lists.size == 1 { return lists.remove(0) }

  bounds = bounds_of(lists.map(list => list.size))
  var all = List.filled(bounds[lists.size], blank)
  parallel.parts(edit all, bounds, (k, edit part) => {
    invariant 0 <= bounds[k] <= all.size and all[..bounds[k]] == joined(lists[..k])

    part.copy_from(lists[k])
  })

  all
}

// Returns where each chunk of `0..count` starts, and where the last ends.
pub inline fn chunk_bounds(count: Size, size: Size) -> List<Size> {
  require size > 0
  claim result.size > 0 and result[0] == 0 and result[result.size - 1] == count
  claim every k, bound in result { bound == min(k * size, count) }
  claim every k in 0..result.size {
    every j in 0..=k { result[j] <= result[k] <= count }
  }

  List.filled_by(count.ceil_div(size) + 1, k => min(k * size, count))
}

// Lays parts of these sizes end to end, and returns where each starts and where the last ends.
pub fn bounds_of(sizes: [Size]) -> List<Size> {
  claim result.size == sizes.size + 1 and result[0] == 0
  claim every k, size in sizes { result[k + 1] == result[k] + size }
  claim every k in 0..result.size {
    every j in 0..=k { result[j] <= result[k] }
  }

  var bounds: List<Size> = [0]
  for i, size in sizes { bounds.push(bounds[i] + size) }
  bounds
}

pub proof fn filter_is_slice<T: Exact>(items: [T], start: Int, end: Int, test: fn(T) -> Bool) {
  require 0 <= start <= end <= items.size
  require every i, item in items { test(item) == (start <= i < end) }
  claim items.filter(test) == items[start..end]

  prove items[..start].filter(test) == [] and items[end..].filter(test) == []
  prove items[start..end].filter(test) == items[start..end]
}
