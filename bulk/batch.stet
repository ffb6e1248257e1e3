// Puts a batch's requests in key order, so that nothing depends on how they arrived.
import parallel
import ./by_key
import ./gaps { Gaps }
import ./ledger { Block }
import ./pieces { Piece }
import ./piles
import ./runs
import ./scan

// Asks for `size` bytes, which may be 0. No two requests in a batch may have the same key. Those
// with the same `group` are indivisible: either all of them are placed, or all are deferred.
pub data Request { key: Int, size: Size, group: Int? = none }

// The serial of a block that hasn't been placed.
pub const unplaced = -1

// A piece, and the group that its requests are in.
pub data Stretch { piece: Piece = Piece {}, group: Int? = none }

// Each request is kept as the block that it hopes for, so a plan needs no second list of them.
pub data Batch { blocks: List<Block>, stretches: List<Stretch> }

// Fails with the lowest key that's used twice.
pub fn Batch.new(requests: [Request]) -> Batch fails by_key.Repeated {
  buckets = by_key.Buckets.new(requests)
  var blocks = List.filled(requests.size, Block { key: 0, offset: 0, size: 0, serial: 0 })
  stretches = parallel.map_parts(edit blocks, buckets.bounds, (k, edit part) => {
    if part.is_empty() { return List<Stretch>() }
    draft_bucket(edit part, buckets.bounds[k], buckets.sorted(k, requests), requests)
  })

  Batch { blocks, stretches: scan.flatten(stretches, Stretch {}) }
}

// Like `draft`, but shares a large bucket among the threads.
fn draft_bucket(
  edit blocks: [Block],
  start: Size,
  order: [Int],
  requests: [Request],
) -> List<Stretch> {
  if order.size <= piles.chunk_size { return draft(edit blocks, start, order, requests) }

  bounds = scan.bounds_of(order.chunks(scan.chunk_size).map(chunk => chunk.size))
  stretches = parallel.map_parts(edit blocks, bounds, (k, edit part) => {
    draft(edit part, start + bounds[k], order[bounds[k]..bounds[k + 1]], requests)
  })

  scan.flatten(stretches, Stretch {})
}

// Requests are read at random, so each is fetched this many turns early.
const lookahead = 24

// Writes a block for the request at each position in `order`, and returns their stretches. `start`
// is where these blocks are in the batch.
fn draft(edit blocks: [Block], start: Size, order: [Int], requests: [Request]) -> List<Stretch> {
  require order.size == blocks.size

  for position in order.first_items(lookahead) { requests.prefetch(position) }
  var stretches = List<Stretch>(), i = 0
  while i < blocks.size {
    first = i
    group = requests[order[first]].group
    var bytes = 0, need = 0
    for n in first..min(first + runs.longest, blocks.size) {
      if order.get(n + lookahead) is some(later) { requests.prefetch(later) }
      request = requests[order[n]]
      if request.group != group { break }
      blocks[n] = Block { key: request.key, offset: 0, size: request.size, serial: unplaced }
      bytes += request.size
      need = max(need, request.size)
      i += 1
    }

    piece = Piece { first: start + first, count: u8(i - first), bytes, need }
    stretches.push(Stretch { piece, group })
  }

  stretches
}

// Returns the requests whose blocks weren't placed.
pub fn Batch.deferred(self, missing: Gaps) -> List<Request> {
  var requests = List.filled(missing.before(@blocks.size), Request { key: 0, size: 0 })
  chunks = @stretches.chunks(64).list()
  var bounds = chunks.map(chunk => missing.before(chunk[0].piece.first))
  bounds.push(requests.size)

  parallel.parts(edit requests, bounds, (k, edit part) => {
    var filled = 0
    for Stretch { piece, group } in chunks[k] {
      // Every request is stored, and one that was placed is overwritten, which saves a branch.
      for Block { key, size, serial, .. } in @blocks[piece.first..piece.end()] {
        if filled == part.size { return }
        part[filled] = Request { key, size, group }
        filled += Int(serial == unplaced)
      }
    }
  })

  requests
}

// Removes the blocks that weren't placed, and numbers the rest again.
pub fn Batch.close_gaps(edit self, missing: Gaps, first_serial: Int) {
  bounds = List.filled_by(@blocks.size.ceil_div(scan.chunk_size) + 1, k => {
    start = min(k * scan.chunk_size, @blocks.size)
    start - missing.before(start)
  })

  var placed = List.filled(bounds[bounds.size - 1], Block { key: 0, offset: 0, size: 0, serial: 0 })
  parallel.parts(edit placed, bounds, (k, edit part) => {
    var filled = 0, i = k * scan.chunk_size
    while filled < part.size {
      part[filled] = Block { ..@blocks[i], serial: first_serial + bounds[k] + filled }
      filled += Int(@blocks[i].serial != unplaced)
      i += 1
    }
  })

  @blocks = placed
  @stretches = []
}
