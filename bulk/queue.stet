// The order that requests are placed in. That's key order, except that a group's members move up
// behind the one with the lowest key. So the number that names a group affects nothing.
part proofs/queue

import parallel
import ./batch { Asked, Request, Section }
import ./lines
import ./pieces { Kind, Piece }
import ./scan

// A section's rank, which is its position in key order, and a number that it's sorted by.
type Tagged { tag: Int, rank: Int }

// A line that has every request.
pub spec fn is_queue(line: [Piece], asked: [Request]) -> Bool {
  lines.is_line(line, asked)
    and (every piece in line { piece.need <= piece.bytes })
    and every position: Int {
      lines.times(line, position) == Int(0 <= position < asked.size)
    }
}

internal fn line_up(sorted: [Section], asked: Asked) -> List<Piece> {
  proved require batch.cover(sorted, asked, 0)
  claim is_queue(result, asked)

  members = scan.select(sorted, section => section.group is not none)
  if members.is_empty() {
    in_key_order = sorted.map(section => section.piece)
    proof {
      list = range_list(0, sorted.size).map(rank => Tagged { tag: rank, rank })
      queue_is_line(sorted, asked, list, in_key_order)
    }

    return in_key_order
  }

  var list = tagged_with_leaders(sorted, members)
  sort_by_tag(edit list)
  line = parallel.map(list, each => {
    Section { piece, group } = sorted[each.rank]
    kind: Kind = if group is none {
      :lone
    } else if each.tag == each.rank {
      :leading
    } else {
      :following
    }

    Piece { ..piece, kind }
  })

  proof queue_is_line(sorted, asked, list, line)
  line
}

// Ties stay in order of rank.
fn sort_by_tag(edit list: [Tagged]) {
  proved require ties_rise(list)
  claim ties_rise(list) and tags_rise(list)
  claim (every each in list { (old list).has(each) }) and every each in old list { list.has(each) }

  parallel.sort_by_int(edit list, each => each.tag)

  // std says that its sort is stable, but has no claim for that, so the proof relies on this test.
  if not is_in_order(list) { parallel.sort_with(edit list, (a, b) => a.is_before(b)) }
}

fn Tagged.is_before(self, other: Tagged) -> Bool {
  @tag < other.tag or (@tag == other.tag and @rank < other.rank)
}

fn is_in_order(list: [Tagged]) -> Bool {
  claim if result { ties_rise(list) }

  chunks = scan.map_chunks(list.size, (start, end) => neighbors_rise(list, start, end))
  if chunks.has(false) { return false }
  prove every i in 1..list.size { list[i - 1].is_before(list[i]) } by {
    prove chunks[i / scan.chunk_size]
  }

  true
}

inline fn neighbors_rise(list: [Tagged], start: Size, end: Size) -> Bool {
  require end <= list.size
  claim result == every i in max(start, 1)..end { list[i - 1].is_before(list[i]) }

  var is_rising = true
  for i in max(start, 1)..end {
    (a, b) = (list[i - 1], list[i])
    is_rising &= (a.tag < b.tag) | ((a.tag == b.tag) & (a.rank < b.rank))
  }

  is_rising
}

// Tags every section with the lowest rank in its group, or with its own if it has no group.
fn tagged_with_leaders(sorted: [Section], members: [Int]) -> List<Tagged> {
  proved require every rank in members {
    0 <= rank < sorted.size and sorted[rank].group is not none
  }

  proved require every rank, section in sorted { section.group is none or members.has(rank) }
  proved require every j in 0..members.size {
    every i in 0..j { members[i] < members[j] }
  }

  claim is_tagged(result, sorted)

  var by_group = parallel.map(members, rank => {
    Tagged { tag: sorted[rank].group else panic("a member has a group"), rank }
  })

  sort_by_tag(edit by_group)
  prove is_by_group(by_group, sorted)
  loners = scan.select(sorted, section => section.group is none)

  count = by_group.size
  var tagged = List.filled(count + loners.size, Tagged { tag: 0, rank: 0 })
  tagged[..count].parallel_chunks(scan.chunk_size, (start, edit chunk) => {
    tag_members(by_group, start, edit chunk, sorted)
  })

  tagged[count..].parallel_each((i, edit each) => {
    each = Tagged { tag: loners[i], rank: loners[i] }
  })

  prove every i in 0..count {
    tagged[i].rank == by_group[i].rank and is_leader(sorted, tagged[i].rank, tagged[i].tag)
  }

  prove every i, rank in loners { tagged[count + i] == Tagged { tag: rank, rank } }

  tagged
}

// Tags the members from `start` on.
inline fn tag_members(by_group: [Tagged], start: Int, edit tagged: [Tagged], sorted: [Section]) {
  proved require is_by_group(by_group, sorted), 0 <= start < by_group.size
  claim every i, each in tagged {
    each.rank == by_group.get(start + i)?.rank and is_leader(sorted, each.rank, each.tag)
  }

  found = by_group.partition_point(member => member.tag < by_group[start].tag)
  var leader = by_group[found]
  spec var first = found
  for i, member in by_group[start..start + tagged.size] {
    invariant 0 <= first <= max(start + i - 1, start) and leader == by_group[first]
    invariant leader.tag == by_group[max(start + i - 1, start)].tag
      and (first == 0 or by_group[first - 1].tag < leader.tag)

    if member.tag != leader.tag {
      leader = member
      spec first = start + i
    }

    tagged[i] = Tagged { tag: leader.rank, rank: member.rank }
  }
}
