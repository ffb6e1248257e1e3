// Puts a batch's requests in an order that doesn't depend on how they arrived.
import parallel
import ./scan

// Asks for `size` bytes, which may be 0. No two requests in a batch may have the same key. Those
// with the same `group` are indivisible: either all of them are placed, or all are deferred.
pub data Request { key: Int, size: Size, group: Int? = none }

pub fn in_key_order(requests: [Request]) -> List<Request> {
  var sorted = parallel.map(requests, request => request)
  parallel.sort_by_int(edit sorted, request => request.key)
  sorted
}

// Returns the lowest key that's used twice.
pub fn repeated_key(sorted: [Request]) -> Int? {
  repeats = scan.select(sorted.size, i => i > 0 and sorted[i - 1].key == sorted[i].key)
  sorted[try repeats.first()].key
}

// The requests in the order that they're placed in. That's key order, except that a group's members
// move up behind the one with the lowest key. So the number that names a group affects nothing.
pub type Queue {
  pub readonly sizes: List<Int>,
  // Whether each request is in the same group as the one before it.
  pub readonly is_joined: List<Bool>,
  // Each request's rank, which is its position in key order. It's none if there are no groups.
  ranks: List<Int>?,
}

// A request's rank, and a number that it's sorted by.
type Tagged { tag: Int, rank: Int }

pub fn Queue.new(sorted: [Request]) -> Queue {
  members = scan.select(sorted.size, rank => sorted[rank].group is not none)
  if members.is_empty() {
    sizes = parallel.map(sorted, request => Int(request.size))
    return Queue { sizes, is_joined: List.filled(sorted.size, false), ranks: none }
  }

  var line = tagged_with_leaders(sorted, members)
  parallel.sort_by_int(edit line, each => each.tag)
  Queue {
    sizes: parallel.map(line, each => Int(sorted[each.rank].size)),
    is_joined: parallel.map(line, each => each.tag != each.rank),
    ranks: parallel.map(line, each => each.rank),
  }
}

// Tags every request with the lowest rank in its group, or with its own if it has no group. Each
// group's members are in key order, as the sort is stable.
fn tagged_with_leaders(sorted: [Request], members: [Int]) -> List<Tagged> {
  var by_group = parallel.map(members, rank => {
    Tagged { tag: sorted[rank].group else panic("a member has a group"), rank }
  })

  parallel.sort_by_int(edit by_group, member => member.tag)
  loners = scan.select(sorted.size, rank => sorted[rank].group is none)

  var tagged = List.filled(sorted.size, Tagged { tag: 0, rank: 0 })
  tagged[..members.size].parallel_chunks(scan.chunk_size, (start, edit chunk) => {
    var leader = by_group[by_group.partition_point(member => member.tag < by_group[start].tag)]
    for i, member in by_group[start..start + chunk.size] {
      if member.tag != leader.tag { leader = member }
      chunk[i] = Tagged { tag: leader.rank, rank: member.rank }
    }
  })

  tagged[members.size..].parallel_each((i, edit each) => {
    each = Tagged { tag: loners[i], rank: loners[i] }
  })

  tagged
}

// Takes a value for each request in the queue's order, and returns them in key order.
pub fn Queue.to_key_order(self, take values: List<Int>) -> List<Int> {
  ranks = @ranks else return values
  var pairs = parallel.filled_by(values.size, i => (ranks[i], values[i]))
  parallel.sort_by_int(edit pairs, pair => pair.0)
  parallel.map(pairs, pair => pair.1)
}
