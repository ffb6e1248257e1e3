// Puts a batch's requests in key order, so that nothing depends on how they arrived.
part proofs/batch

import parallel
import ./by_key { KeyBuckets }
import ./gaps { Gaps }
import ./ledger { Block }
import ./pieces { Piece }
import ./piles
import ./runs
import ./scan

// Asks for `size` bytes, which may be 0. No two requests in a batch may have the same key. Those
// with the same `group` are indivisible: either all of them are placed, or all are deferred.
pub data Request { key: Int, size: Size, group: Int? = none }

// The serial of a block that hasn't been placed.
pub const unplaced = -1

// Some requests that are neighbors in key order, as a piece and the group that they're all in. One
// starts at every multiple of `runs.longest`, and wherever the group changes.
pub data Section { piece: Piece = Piece {}, group: Int? = none }

// A batch's requests in key order, which proofs describe everything else by. A request's index here
// is its *position*.
pub type Asked = ProofOnly<List<Request>>

// Each request is kept as the block that it hopes for, so a plan needs no second list of them.
pub data Batch { blocks: List<Block>, sections: List<Section>, asked: Asked }

pub spec fn are_for(blocks: [Block], asked: [Request]) -> Bool {
  blocks.size == asked.size
    and every i, block in blocks { block.key == asked[i].key and block.size == asked[i].size }
}

// The blocks as planning sees them, which only reads their sizes.
pub type Wanted { pub readonly blocks: [Block], pub readonly asked: Asked }
  claim are_for(@blocks, @asked)

internal inline fn Batch.wanted(self) -> Wanted {
  proved require are_for(@blocks, @asked)
  claim result.asked == @asked

  Wanted { blocks: @blocks, asked: @asked }
}

pub spec fn group_bytes(requests: [Request], group: Int) -> Int {
  requests.sum(request => if request.group == group { Int(request.size) } else { 0 })
}

pub spec fn are_unplaced(blocks: [Block]) -> Bool {
  every block in blocks { block.serial == unplaced and block.offset == 0 }
}

pub spec fn is_largest(size: Int, requests: [Request]) -> Bool {
  (every request in requests { request.size <= size })
    and any request in requests { request.size == size }
}

// `asked` has the requests from position `start` on.
pub spec fn Section.sums_up(self, asked: [Request], start: Int) -> Bool {
  (first, end) = (@piece.first - start, @piece.first + @piece.count - start)
  0 <= first < end <= asked.size
    and @piece.kind == :lone
    and @piece.first % runs.longest + @piece.count <= runs.longest
    and @piece.need <= @piece.bytes
    and is_largest(@piece.need, asked[first..end])
    and @piece.bytes == asked[first..end].sum(request => Int(request.size))
    and every i in first..end { asked[i].group == @group }
}

// The sections lie end to end, and sum up all of these requests.
pub spec fn cover(sections: [Section], asked: [Request], start: Int) -> Bool {
  (every section in sections { section.sums_up(asked, start) })
    and (every i, section in sections { section.piece.first == end_of(sections, i, start) })
    and end_of(sections, sections.size, start) == start + asked.size
}

// Where the first `count` sections end.
pub spec fn end_of(sections: [Section], count: Int, start: Int) -> Int {
  if 0 < count <= sections.size {
    sections[count - 1].piece.first + sections[count - 1].piece.count
  } else {
    start
  }
}

pub spec fn have_distinct_keys(requests: [Request]) -> Bool {
  every b in 0..requests.size {
    every a in 0..b { requests[a].key != requests[b].key }
  }
}

pub spec fn is_lowest_repeat(requests: [Request], key: Int) -> Bool {
  by_key.is_repeated(requests, key) and every b in 0..requests.size {
    every a in 0..b { requests[a].key != requests[b].key or key <= requests[a].key }
  }
}

pub spec fn keys_rise(requests: [Request]) -> Bool {
  every j in 0..requests.size {
    every i in 0..j { requests[i].key < requests[j].key }
  }
}

pub spec fn is_sorting(asked: [Request], requests: [Request]) -> Bool {
  asked.size == requests.size
    and keys_rise(asked)
    and (every request in asked { requests.has(request) })
    and every request in requests { asked.has(request) }
}

pub spec fn Batch.is_new(self) -> Bool {
  keys_rise(@asked) and are_mended(@sections) and is_drafted(@blocks, @sections, @asked, 0)
}

// Fails with the lowest key that's used twice.
pub fn Batch.new(requests: [Request]) -> Batch fails by_key.Repeated {
  claim succeeds == have_distinct_keys(requests)
  claim if fails repeated { is_lowest_repeat(requests, repeated.key) }
  claim if succeeds { is_sorting(result.asked, requests) and result.is_new() }

  buckets = KeyBuckets.new(requests)
  bounds = buckets.bounds
  var blocks = List.filled(requests.size, Block { key: 0, offset: 0, size: 0, serial: 0 })
  var drafts = parallel.map_parts(
    edit blocks,
    bounds,
    (k, edit part) => sort_bucket(edit part, buckets, k, requests),
  )
  prove every k, each in drafts {
    bounds[k + 1] <= blocks.size
      and each.is_for(blocks[bounds[k]..bounds[k + 1]], buckets, k, requests)
  }

  var lists = List<List<Section>>(), order: ProofOnly<List<Int>> = proof_only([])
  for k, each in take drafts {
    // The buckets so far, end to end, have their requests in key order.
    invariant order.size == bounds[k] <= blocks.size
      and is_order_before(buckets, order, k, requests)
    invariant is_drafted(blocks[..bounds[k]], scan.joined(lists), in_order(order, requests), 0)

    if each.repeated is some(key) {
      proof repeat_is_lowest(buckets, order, k, requests, key)
      fail by_key.Repeated { key }
    }

    proof {
      orders_join(buckets, order, each.order, k, requests)
      cover_join(
        scan.joined(lists),
        each.sections,
        in_order(order, requests),
        in_order(each.order, requests),
        0,
      )
      prove in_order(order + each.order, requests)
        == in_order(order, requests) + in_order(each.order, requests)
    }

    order = proof_only(order + each.order)
    lists.push(take each.sections)
  }

  proof order_has_all(buckets, order, requests)
  asked: Asked = proof_only(in_order(order, requests))
  Batch { blocks, sections: join(lists, asked, 0), asked }
}

// The two could be one section.
inline fn Section.continues(self, earlier: Section) -> Bool {
  @group == earlier.group and @piece.first % runs.longest != 0
}

spec fn are_mended(sections: [Section]) -> Bool {
  every i in 1..sections.size { not sections[i].continues(sections[i - 1]) }
}

// Joins the lists, and any two sections that only the end of a list divided. What's left depends
// on nothing but the requests in key order, so planning can't depend on how they were sorted.
fn join(take lists: List<List<Section>>, asked: Asked, start: Int) -> List<Section> {
  proved require cover(scan.joined(lists), asked, start), every list in lists { are_mended(list) }
  claim cover(result, asked, start) and are_mended(result)

  spec all = lists
  var mended = List<List<Section>>()
  for k, next in take lists {
    invariant cover(scan.joined(mended) + scan.joined(all[k..]), asked, start)
    invariant are_mended(scan.joined(mended))
    invariant mended.is_empty() or not mended[mended.size - 1].is_empty()

    prove next == all[k] and all[k..] == [all[k]] + all[k + 1..]
    prove scan.joined(all[k..]) == next + scan.joined(all[k + 1..])
    if next.is_empty() { continue }
    spec (earlier, given) = (scan.joined(mended), next)
    var list = next
    append(edit mended, list)
    proof mending_covers(
      earlier,
      given,
      scan.joined(mended),
      scan.joined(all[k + 1..]),
      asked,
      start,
    )
  }

  scan.flatten(mended, Section {})
}

// A section that the next list continues moves into that list, so no others have to move.
fn append(edit lists: List<List<Section>>, take next: List<Section>) {
  require not next.is_empty(), lists.is_empty() or not lists[lists.size - 1].is_empty()
  claim is_mending(old scan.joined(lists), old next, scan.joined(lists))
  claim not lists.is_empty() and not lists[lists.size - 1].is_empty()

  if lists.is_empty() { return lists.push(next) }
  var last = lists.remove(lists.size - 1)
  prove old lists == lists + [last]
  if next[0].continues(last[last.size - 1]) {
    var both = last.remove(last.size - 1)
    both.piece.absorb(next[0].piece)
    next[0] = both
  }

  lists.push(last)
  lists.push(next)
}

// What came of one bucket. A repeat is returned, since proofs can't follow a parallel loop that
// fails.
type Draft {
  sections: List<Section> = [],
  repeated: Int? = none,
  order: ProofOnly<List<Int>> = proof_only([]),
}

spec fn Draft.is_for(
  self,
  blocks: [Block],
  buckets: KeyBuckets,
  k: Int,
  requests: [Request],
) -> Bool {
  if @repeated is some(key) { return buckets.is_lowest_repeat(key, k, requests) }
  buckets.is_order(@order, k, requests)
    and are_mended(@sections)
    and is_drafted(blocks, @sections, in_order(@order, requests), buckets.bounds.get(k) else 0)
}

fn sort_bucket(edit blocks: [Block], buckets: KeyBuckets, k: Int, requests: [Request]) -> Draft {
  proved require buckets.is_for(requests), 0 <= k < buckets.bounds.size - 1
  proved require every position in 0..requests.size {
    buckets.number_of(position) != k or blocks.size > 0
  }

  claim result.is_for(blocks, buckets, k, requests)

  if blocks.is_empty() { return Draft {} }
  order = buckets.sorted(k, requests) catch repeated { return Draft { repeated: repeated.key } }
  sections = draft_bucket(edit blocks, buckets.bounds[k], order, requests)
  Draft { sections, order: proof_only(order) }
}

// Like `draft`, but shares a large bucket among the threads.
fn draft_bucket(
  edit blocks: [Block],
  start: Size,
  order: [Int],
  requests: [Request],
) -> List<Section> {
  require order.size == blocks.size
  claim is_drafted(blocks, result, in_order(order, requests), start) and are_mended(result)

  if order.size <= piles.chunk_size { return draft(edit blocks, start, order, requests) }

  bounds = scan.chunk_bounds(order.size, scan.chunk_size)
  sections = parallel.map_parts(edit blocks, bounds, (k, edit part) => {
    draft(edit part, start + bounds[k], order[bounds[k]..bounds[k + 1]], requests)
  })

  prove every k, list in sections {
    is_drafted(
      blocks[bounds[k]..bounds[k + 1]],
      list,
      in_order(order[bounds[k]..bounds[k + 1]], requests),
      start + bounds[k],
    )
  }

  prove every k in 0..sections.size {
    in_order(order[bounds[k]..bounds[k + 1]], requests)
      == in_order(order, requests)[bounds[k]..bounds[k + 1]]
  }

  proof drafts_join(blocks, sections, in_order(order, requests), bounds, start, sections.size)
  join(sections, proof_only(in_order(order, requests)), start)
}

// Requests are read at random, so each is fetched this many turns early.
const lookahead = 24

// Writes a block for the request at each position in `order`, and returns their sections. `start`
// is where these blocks are in the batch.
fn draft(edit blocks: [Block], start: Size, order: [Int], requests: [Request]) -> List<Section> {
  require order.size == blocks.size
  spec asked = in_order(order, requests)
  claim is_drafted(blocks, result, asked, start) and are_mended(result)

  for position in order.first_items(lookahead) { requests.prefetch(position) }
  var sections = List<Section>(), i = 0
  while i < blocks.size {
    invariant every j in 0..i {
      blocks[j].key == asked[j].key
        and blocks[j].size == asked[j].size
        and blocks[j].serial == unplaced
        and blocks[j].offset == 0
    }

    invariant cover(sections, asked[..i], start) and are_mended(sections)
    invariant sections.is_empty()
      or i == blocks.size
      or (start + i) % runs.longest == 0
      or asked[i].group != sections[sections.size - 1].group

    first = i
    group = requests[order[first]].group
    var bytes = 0, need = 0
    for n in first..min(first + runs.longest - (start + first) % runs.longest, blocks.size) {
      invariant if n == first { need == 0 } else { is_largest(need, asked[first..n]) }
      invariant i == n and need <= bytes and bytes == asked[first..n].sum(each => Int(each.size))

      invariant every j in first..n { asked[j].group == group }

      if order.get(n + lookahead) is some(later) { requests.prefetch(later) }
      request = requests[order[n]]
      if request.group != group { break }
      blocks[n] = Block { key: request.key, offset: 0, size: request.size, serial: unplaced }
      bytes += request.size
      need = max(need, request.size)
      i += 1
    }

    piece = Piece { first: start + first, count: u8(i - first), bytes, need }
    sections.push(Section { piece, group })
  }

  sections
}

// The requests before `end` whose blocks weren't placed.
pub spec fn waiting(blocks: [Block], asked: [Request], end: Int) -> [Request] {
  require end <= blocks.size, blocks.size == asked.size
  decreases end
  claim result.size == gaps.count_before(blocks, end)

  if end <= 0 { return [] }
  earlier = waiting(blocks, asked, end - 1)
  if blocks[end - 1].serial == unplaced { earlier + [asked[end - 1]] } else { earlier }
}

// Returns the requests whose blocks weren't placed.
internal fn Batch.deferred(self, missing: Gaps) -> List<Request> {
  proved require missing.are_in(@blocks), are_for(@blocks, @asked), cover(@sections, @asked, 0)
  claim result == waiting(@blocks, @asked, @blocks.size)

  var requests = List.filled(missing.before(@blocks.size), Request { key: 0, size: 0 })
  chunks = scan.chunk_bounds(@sections.size, 64)
  bounds = chunks.map(i => missing.before(@sections.get(i)?.piece.first else @blocks.size))

  parallel.parts(edit requests, bounds, (k, edit part) => {
    @copy_deferred(chunks[k], chunks[k + 1], edit part)
  })

  requests
}

// Copies those of the sections from `start` up to `end`.
inline fn Batch.copy_deferred(self, start: Int, end: Int, edit requests: [Request]) {
  proved require are_for(@blocks, @asked),
    cover(@sections, @asked, 0),
    0 <= start <= end <= @sections.size
  spec base = gaps.count_before(@blocks, end_of(@sections, start, 0))
  proved require base + requests.size == gaps.count_before(@blocks, end_of(@sections, end, 0))
  claim every i, request in requests {
    waiting(@blocks, @asked, @blocks.size).get(base + i) == request
  }

  spec all = waiting(@blocks, @asked, @blocks.size)
  var filled = 0
  for n in start..end {
    invariant 0 <= filled <= requests.size
      and base + filled == gaps.count_before(@blocks, end_of(@sections, n, 0))
    invariant every i in 0..filled { all.get(base + i) == requests[i] }

    Section { piece, group } = @sections[n]

    // Every request is stored, and one that was placed is overwritten, which saves a branch.
    for j, block in @blocks[piece.first..piece.end()] {
      invariant 0 <= filled <= requests.size
        and base + filled == gaps.count_before(@blocks, piece.first + j)

      if filled == requests.size { return }
      proof if block.serial == unplaced {
        waiting_is_at(@blocks, @asked, piece.first + j, @blocks.size)
      }

      requests[filled] = Request { key: block.key, size: block.size, group }
      filled += Int(block.serial == unplaced)
    }
  }
}

pub spec fn placed_of(blocks: [Block]) -> [Block] {
  blocks.filter(block => block.serial != unplaced)
}

// The blocks are the same but for their serials, which count up from `first_serial`.
pub spec fn are_numbered(blocks: [Block], originals: [Block], first_serial: Int) -> Bool {
  blocks.size == originals.size
    and every i, block in blocks { is_numbered(block, originals[i], first_serial + i) }
}

pub spec fn is_numbered(block: Block, original: Block, serial: Int) -> Bool {
  block.serial == serial
    and block.key == original.key
    and block.offset == original.offset
    and block.size == original.size
}

// Removes the blocks that weren't placed, and numbers the rest again.
internal fn Batch.close_gaps(edit self, missing: Gaps, first_serial: Int) {
  proved require missing.are_in(@blocks)
  claim are_numbered(@blocks, placed_of(old @blocks), first_serial)
  claim @asked == old @asked

  spec kept = placed_of(@blocks)
  proof placed_are_counted(@blocks, @blocks.size)
  chunks = scan.chunk_bounds(@blocks.size, scan.chunk_size)
  bounds = chunks.map(start => start - missing.before(start))
  var placed = List.filled(bounds[bounds.size - 1], Block { key: 0, offset: 0, size: 0, serial: 0 })
  parallel.parts(edit placed, bounds, (k, edit part) => {
    invariant every j in 0..min(bounds[k], kept.size) {
      is_numbered(placed[j], kept[j], first_serial + j)
    }

    var filled = 0, i: Int = chunks[k]
    while filled < part.size {
      invariant 0 <= i
        and 0 <= filled <= part.size
        and bounds[k] + filled == i - gaps.count_before(@blocks, i)

      part[filled] = Block { ..@blocks[i], serial: first_serial + bounds[k] + filled }
      proof if @blocks[i].serial != unplaced { placed_is_at(@blocks, i) }
      filled += Int(@blocks[i].serial != unplaced)
      i += 1
    }
  })

  @blocks = placed
  @sections = []
}
