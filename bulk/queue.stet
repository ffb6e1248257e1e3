// The order that requests are placed in. That's key order, except that a group's members move up
// behind the one with the lowest key. So the number that names a group affects nothing.
import parallel
import ./batch { Stretch }
import ./pieces { Kind, Piece }
import ./scan

// A stretch's rank, which is its position in key order, and a number that it's sorted by.
type Tagged { tag: Int, rank: Int }

pub fn line_up(sorted: [Stretch]) -> List<Piece> {
  members = scan.select(sorted.size, rank => sorted[rank].group is not none)
  if members.is_empty() { return sorted.map(stretch => stretch.piece) }

  var line = tagged_with_leaders(sorted, members)
  parallel.sort_by_int(edit line, each => each.tag)
  parallel.map(line, each => {
    Stretch { piece, group } = sorted[each.rank]
    kind: Kind = if group is none {
      :lone
    } else if each.tag == each.rank {
      :leading
    } else {
      :following
    }

    Piece { ..piece, kind }
  })
}

// Tags every stretch with the lowest rank in its group, or with its own if it has no group. Each
// group's members are in key order, as the sort is stable.
fn tagged_with_leaders(sorted: [Stretch], members: [Int]) -> List<Tagged> {
  var by_group = parallel.map(members, rank => {
    Tagged { tag: sorted[rank].group else panic("a member has a group"), rank }
  })

  parallel.sort_by_int(edit by_group, member => member.tag)
  loners = scan.select(sorted.size, rank => sorted[rank].group is none)

  var tagged = List.filled(sorted.size, Tagged { tag: 0, rank: 0 })
  tagged[..members.size].parallel_chunks(scan.chunk_size, (start, edit chunk) => {
    var leader = by_group[by_group.partition_point(member => member.tag < by_group[start].tag)]
    for i, member in by_group[start..start + chunk.size] {
      if member.tag != leader.tag { leader = member }
      chunk[i] = Tagged { tag: leader.rank, rank: member.rank }
    }
  })

  tagged[members.size..].parallel_each((i, edit each) => {
    each = Tagged { tag: loners[i], rank: loners[i] }
  })

  tagged
}
