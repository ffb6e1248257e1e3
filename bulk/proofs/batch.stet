// Why drafting each bucket by itself gives the whole batch in key order.
part of batch

spec fn in_order(order: [Int], requests: [Request]) -> [Request] {
  order.map(position => requests.get(position) else Request { key: 0, size: 0 })
}

spec fn is_drafted(blocks: [Block], sections: [Section], asked: [Request], start: Int) -> Bool {
  are_for(blocks, asked) and are_unplaced(blocks) and cover(sections, asked, start)
}

proof fn cover_join(
  front: [Section],
  back: [Section],
  first: [Request],
  second: [Request],
  start: Int,
) {
  require cover(front, first, start), cover(back, second, start + first.size)
  claim cover(front + back, first + second, start)
}

proof fn drafts_join(
  blocks: [Block],
  lists: [List<Section>],
  asked: [Request],
  bounds: [Int],
  start: Int,
  count: Int,
) {
  require 0 <= count <= lists.size,
    bounds.size == lists.size + 1,
    bounds[0] == 0,
    blocks.size == asked.size
  require every bound in bounds { 0 <= bound <= blocks.size }
  require every k, list in lists {
    bounds[k] <= bounds[k + 1]
      and is_drafted(
        blocks[bounds[k]..bounds[k + 1]],
        list,
        asked[bounds[k]..bounds[k + 1]],
        start + bounds[k],
      )
  }

  decreases count
  claim is_drafted(
    blocks[..bounds[count]],
    scan.joined(lists[..count]),
    asked[..bounds[count]],
    start,
  )

  if count > 0 {
    (middle, end) = (bounds[count - 1], bounds[count])
    drafts_join(blocks, lists, asked, bounds, start, count - 1)
    cover_join(
      scan.joined(lists[..count - 1]),
      lists[count - 1],
      asked[..middle],
      asked[middle..end],
      start,
    )
  }
}

// These are the positions of the requests in the buckets before `end`, and their keys rise.
spec fn is_order_before(buckets: KeyBuckets, order: [Int], end: Int, requests: [Request]) -> Bool {
  (every position in order {
    0 <= position < requests.size and buckets.number_of(position) < end
  })
    and (every position in 0..requests.size {
      buckets.number_of(position) >= end or order.has(position)
    })
    and every j in 0..order.size {
      every i in 0..j { requests[order[i]].key < requests[order[j]].key }
    }
}

proof fn orders_join(buckets: KeyBuckets, front: [Int], back: [Int], k: Int, requests: [Request]) {
  require buckets.is_for(requests),
    is_order_before(buckets, front, k, requests),
    buckets.is_order(back, k, requests)
  claim is_order_before(buckets, front + back, k + 1, requests)
}

proof fn repeat_is_lowest(
  buckets: KeyBuckets,
  order: [Int],
  k: Int,
  requests: [Request],
  key: Int,
) {
  require buckets.is_for(requests),
    is_order_before(buckets, order, k, requests),
    buckets.is_lowest_repeat(key, k, requests)
  claim is_lowest_repeat(requests, key)
}

proof fn order_has_all(buckets: KeyBuckets, order: [Int], requests: [Request]) {
  require buckets.is_for(requests),
    is_order_before(buckets, order, buckets.bounds.size - 1, requests)
  claim is_sorting(in_order(order, requests), requests) and have_distinct_keys(requests)

  pigeonhole_in_range(order, position => position, 0, requests.size)
  pigeonhole(range_list(0, requests.size), position => position, order)
}

proof fn waiting_is_at(blocks: [Block], asked: [Request], position: Int, end: Int) {
  require 0 <= position < end <= blocks.size,
    blocks.size == asked.size,
    blocks[position].serial == unplaced
  decreases end

  spec at = gaps.count_before(blocks, position)
  claim at < waiting(blocks, asked, end).size and waiting(blocks, asked, end)[at] == asked[position]

  if position + 1 < end { waiting_is_at(blocks, asked, position, end - 1) }
}

proof fn placed_is_at(blocks: [Block], position: Int) {
  require 0 <= position < blocks.size, blocks[position].serial != unplaced

  spec (at, kept) = (position - gaps.count_before(blocks, position), placed_of(blocks))
  claim 0 <= at < kept.size and kept[at] == blocks[position]

  prove blocks == blocks[..position] + [blocks[position]] + blocks[position + 1..]
  placed_are_counted(blocks, position)
}

proof fn placed_are_counted(blocks: [Block], end: Int) {
  require 0 <= end <= blocks.size
  decreases end
  claim placed_of(blocks[..end]).size == end - gaps.count_before(blocks, end)

  if end > 0 { placed_are_counted(blocks, end - 1) }
}

pub proof fn sorting_is_permutation(asked: [Request], requests: [Request]) {
  require is_sorting(asked, requests), have_distinct_keys(requests)
  claim is_permutation(asked, requests)

  prove every request: Request { asked.count_of(request) == requests.count_of(request) }
}

spec fn is_both(both: Section, a: Section, b: Section) -> Bool {
  both.group == a.group
    and both.piece.first == a.piece.first
    and both.piece.kind == a.piece.kind
    and both.piece.count == Int(a.piece.count) + b.piece.count
    and both.piece.bytes == a.piece.bytes + b.piece.bytes
    and both.piece.need == max(a.piece.need, b.piece.need)
}

// `whole` is the two lists end to end, with the sections at the seam made one if they can be.
spec fn is_mending(front: [Section], back: [Section], whole: [Section]) -> Bool {
  seam = front.size - 1
  if front.is_empty() or back.is_empty() or not back[0].continues(front[seam]) {
    return whole == front + back
  }

  seam < whole.size
    and whole == front[..seam] + [whole[seam]] + back[1..]
    and is_both(whole[seam], front[seam], back[0])
}

proof fn mending_covers(
  front: [Section],
  back: [Section],
  whole: [Section],
  rest: [Section],
  asked: [Request],
  start: Int,
) {
  require is_mending(front, back, whole), are_mended(front), are_mended(back)
  require cover(front + (back + rest), asked, start)
  claim cover(whole + rest, asked, start) and are_mended(whole)

  (seam, before, after) = (front.size - 1, front + (back + rest), whole + rest)
  if not front.is_empty() and not back.is_empty() and back[0].continues(front[seam]) {
    prove before[seam] == front[seam] and before[seam + 1] == back[0]
    sections_join(front[seam], back[0], whole[seam], asked, start)
    prove every i, section in after {
      i == seam or section == before[if i < seam { i } else { i + 1 }]
    }

    prove every i, section in after { section.sums_up(asked, start) }
    prove every i, section in after { section.piece.first == end_of(after, i, start) }
  }
}

proof fn sections_join(a: Section, b: Section, both: Section, asked: [Request], start: Int) {
  require a.sums_up(asked, start), b.sums_up(asked, start), b.piece.first == a.piece.end()
  require b.continues(a), is_both(both, a, b)
  claim both.sums_up(asked, start)
}

proof fn section_is_longest(a: [Section], other: Section, asked: [Request], i: Int) {
  require cover(a, asked, 0),
    are_mended(a),
    0 <= i < a.size,
    other.sums_up(asked, 0),
    other.piece.first == a[i].piece.first
  claim other.piece.count <= a[i].piece.count and other.group == a[i].group
}

proof fn sections_agree(a: [Section], b: [Section], asked: [Request], count: Int) {
  require cover(a, asked, 0),
    are_mended(a),
    cover(b, asked, 0),
    are_mended(b),
    0 <= count <= min(a.size, b.size)
  decreases count
  claim a[..count] == b[..count] and end_of(a, count, 0) == end_of(b, count, 0)

  if count > 0 {
    i = count - 1
    sections_agree(a, b, asked, i)
    section_is_longest(a, b[i], asked, i)
    section_is_longest(b, a[i], asked, i)
  }
}

// The same requests make the same batch, whatever order they arrive in.
pub proof fn batches_agree(a: Batch, b: Batch) {
  require a.is_new(), b.is_new(), is_permutation(a.asked, b.asked)
  claim a == b

  permutation_sorted(a.asked, b.asked, (x, y) => x.key < y.key)
  count = min(a.sections.size, b.sections.size)
  sections_agree(a.sections, b.sections, a.asked, count)
}
