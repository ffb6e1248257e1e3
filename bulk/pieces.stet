// A *piece* sums up a few requests that are neighbors in key order. Most of planning only looks at
// pieces, and opens one only where it has to be divided.
import parallel
import ./ledger { Block }
import ./scan

// A piece has lone requests, or the first members of a group, or more of that group.
pub type Kind = lone | leading | following

pub data Piece {
  // The position of its first request in key order.
  first: Size = 0,
  count: u8 = 0,
  kind: Kind = :lone,
  bytes: Int = 0,
  // The size of its largest request. For a group, `zones.share_needs` raises it to the group's.
  need: Int = 0,
}

pub fn Piece.end(self) -> Int { @first + @count }

pub spec fn Piece.has(self, position: Int) -> Bool { @first <= position < @first + @count }

// Sums up the lone requests from `first` up to `end`.
pub fn lone(blocks: [Block], first: Int, end: Int) -> Piece {
  var piece = Piece { first, count: u8(end - first) }
  for block in blocks[first..end] {
    piece.bytes += block.size
    piece.need = max(piece.need, block.size)
  }

  piece
}

pub fn request_count(line: [Piece]) -> Int {
  scan.map_chunks(line.size, (start, end) => line[start..end].sum(piece => Int(piece.count))).sum()
}

// How many pieces a thread takes at a time.
pub const chunk_size = 512

// Returns the requests whose needs are at most `limit`, in order.
pub fn needing_at_most(take line: List<Piece>, blocks: [Block], limit: Int) -> List<Piece> {
  if parallel.find_where(line, piece => piece.need > limit) is none { return line }

  collect(line, (edit kept, piece) => {
    if piece.need <= limit {
      kept.push(piece)
    } else if piece.kind == :lone {
      add_matching(edit kept, piece, blocks, size => size <= limit)
    }
  })
}

// Returns the others.
pub fn needing_more(line: [Piece], blocks: [Block], limit: Int) -> List<Piece> {
  collect(line, (edit kept, piece) => {
    if piece.need <= limit { return }
    if piece.kind == :lone {
      add_matching(edit kept, piece, blocks, size => size > limit)
    } else {
      kept.push(piece)
    }
  })
}

inline fn collect(line: [Piece], add: pure fn(edit List<Piece>, Piece)) -> List<Piece> {
  chunks = parallel.map(line.chunks(chunk_size).list(), chunk => {
    var kept = List<Piece>()
    for piece in chunk { add(edit kept, piece) }
    kept
  })

  scan.flatten(chunks, Piece {})
}

fn add_matching(edit kept: List<Piece>, piece: Piece, blocks: [Block], test: fn(Int) -> Bool) {
  var first: Int = piece.first
  for i in piece.first..=piece.end() {
    if i < piece.end() and test(blocks[i].size) { continue }
    if first < i { kept.push(lone(blocks, first, i)) }
    first = i + 1
  }
}
