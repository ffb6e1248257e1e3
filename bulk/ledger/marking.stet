// Takes a batch's frees out of the ledger. `mark` checks them and sets a bit for each,
// `pile_spans` reads the marked blocks' bytes, and `remove` drops the blocks. Only the last changes
// the ledger, so a batch can be rejected until then.
part of ledger

// A bit for each of a ledger's blocks, which is set if it's to be freed. Page k has the words from
// `bounds[k]` up to `bounds[k + 1]`.
pub type Marks { words: List<u64>, bounds: List<Size>, pub readonly frees: ProofOnly<List<Block>> }

// The marks were made for this ledger, and are exactly those of their frees.
pub spec fn Ledger.is_marked(self, marks: Marks) -> Bool {
  @has_bounds(marks.bounds)
    and marks.words.size == marks.bounds[@pages.size]
    and @holds_each_once(marks.frees)
    and @sets_only(marks.words, marks.bounds, marks.frees)
    and @sets_all(marks.words, marks.bounds, marks.frees)
}

fn Marks.of_page(self, k: Int) -> [u64] { @words[@bounds[k]..@bounds[k + 1]] }

// Each part of the frees is marked in a copy of its own, so more parts take more memory.
const most_parts = 16

// Returns none if a block is unknown or repeated. The frees' offsets are ignored.
pub fn Ledger.mark(self, frees: [Block]) -> Marks? {
  spec freed = @caught_up(frees)
  claim (result is not none) == @holds_each_once(freed)
  claim if result is some(marks) { @is_marked(marks) and marks.frees == freed }

  bounds = scan.bounds_of(@pages.map(page => Int(page.records.count).ceil_div(64)))
  part_size = max(frees.size.ceil_div(most_parts), scan.chunk_size)
  parts =
    scan.map_chunks(frees.size, (start, end) => @mark_known(frees[start..end], bounds), part_size)

  words = union(parts, bounds[@pages.size])
  prove every n in 0..parts.size {
    (start, end) = (n * part_size, min((n + 1) * part_size, frees.size))
    0 <= start < frees.size and @caught_up(frees[start..end]) == freed[start..end]
  }

  proof parts_mark_all(self, parts, part_size, words, bounds, freed)
  proof bits_count_frees(self, words, bounds, freed)
  if words.sum(word => word.count_ones()) != frees.size { return none }
  Marks { words, bounds, frees: proof_only(freed) }
}

fn union(parts: [List<u64>], size: Size) -> List<u64> {
  claim result.size == size and every w, word in result { word == joined_word(parts, w) }

  var words = List.filled(size, u64(0))
  words.parallel_chunks(1024, (start, edit chunk) => {
    invariant every w in 0..size {
      words[w] == if w < start { joined_word(parts, w) } else { 0 }
    }

    for n, part in parts {
      invariant every i in 0..chunk.size { chunk[i] == joined_word(parts[..n], start + i) }

      for i, word in part[start..start + chunk.size] { chunk[i] |= word }
    }
  })

  words
}

// Records are read at random, so this many are fetched before the first is compared.
const lookahead = 64

// Marks the blocks, unless one of them is unknown, in which case it marks fewer.
simd fn Ledger.mark_known(self, frees: [Block], bounds: [Size]) -> List<u64> {
  proved require @has_bounds(bounds)
  spec freed = @caught_up(frees)
  claim @has_marked(result, bounds, freed)

  var words = List.filled(bounds[@pages.size], u64(0))
  var places = [Place { page: 0, position: 0 }; lookahead]
  for start in 0..frees.size by lookahead {
    invariant words.size == bounds[@pages.size] and @sets_only(words, bounds, freed)

    blocks = frees[start..].first_items(lookahead)
    for i, block in blocks {
      invariant every j in 0..i { @is_place(blocks[j].serial, places[j]) }

      frees.prefetch(start + i + lookahead)
      place = @place_of(block.serial) else return words
      @pages[place.page].records.prefetch(place.position)
      places[i] = place
    }

    for i, block in blocks {
      invariant @sets_all(words, bounds, freed[..start + i])

      spec before = words
      Place { page, position } = places[i]
      if @pages[page].records.locate(position, block) is none { return words }
      prove @pages[page].holds(freed[start + i]) and freed[start + i].serial == block.serial
      words[bounds[page] + Int(position >> 6)] |= u64(1) << (position & 63)
      proof bit_is_on_page(self, bounds, page, freed[start + i])
      proof bit_is_added(before, bounds[page] + Int(position >> 6), position & 63, words)
    }
  }

  words
}

// Like `sample_offsets`, but a free's own offset could be anywhere. Each is looked up, so a small
// batch has only a few sampled.
pub fn Ledger.sample_frees(self, frees: [Block]) -> List<Size> {
  var sample = List<Size>()
  for i in 0..frees.size by frees.size / 512 + 16 {
    if @locate(frees[i]) is some(block) and block.size > 0 { sample.push(block.offset) }
  }

  sample
}

const words_per_pile = piles.chunk_size / 64

// Returns the bytes of the marked blocks, in piles that are made on all threads.
internal fn Ledger.pile_spans(self, marks: Marks, buckets: AddressBuckets) -> List<Pile<Span>> {
  proved require @is_marked(marks)
  claim every pile in result { buckets.has_piled(pile) }
  claim every span in holes.spans_in(result) { span.size > 0 }
  claim every byte: Int {
    holes.times(holes.spans_in(result), byte) == marks.frees.count(block => block.has(byte))
  }

  all = scan.map_chunks(marks.words.size, (start, end) => {
    buckets.pile(@spans_of(marks, marks.page_from(start), marks.page_from(end)))
  }, words_per_pile)

  prove every n, pile in all {
    every byte: Int {
      holes.times(pile.source, byte)
        == @freed_before(marks, marks.chunk_start(n + 1), byte)
          - @freed_before(marks, marks.chunk_start(n), byte)
    }
  }

  prove marks.chunk_start(0) == 0 and marks.chunk_start(all.size) == 64 * marks.words.size
  prove every block in marks.frees { 0 <= @bit_for(marks.bounds, block) < 64 * marks.words.size }
  prove every byte: Int {
    holes.times(holes.spans_in(all), byte) == marks.frees.count(block => block.has(byte))
  } by {
    chunks_add_up(self, marks, all, byte)
    prove @freed_before(marks, 0, byte) == 0
    prove @freed_before(marks, 64 * marks.words.size, byte)
      == marks.frees.count(block => block.has(byte))
  }

  all
}

// The first page that starts at this word or later.
fn Marks.page_from(self, word: Int) -> Int { @bounds.partition_point(bound => bound < word) }

// Blocks with consecutive serials often touch, and joining them here leaves fewer spans to sort.
simd fn Ledger.spans_of(self, marks: Marks, first_page: Int, end_page: Int) -> List<Span> {
  proved require @is_marked(marks), 0 <= first_page <= end_page <= @pages.size
  spec from = 64 * marks.bounds[first_page]
  claim @are_freed(marks, result, from, 64 * marks.bounds[end_page])

  marked =
    marks.words[marks.bounds[first_page]..marks.bounds[end_page]].sum(word => word.count_ones())
  var spans = List.filled(marked, Span { offset: 0, size: 0 }), count = 0, size = 0, end = -1
  for k in first_page..end_page {
    records = @pages[k].records
    for w, word in marks.of_page(k) {
      spec base = 64 * (marks.bounds[k] + w)

      invariant @are_freed(marks, spans[..count], from, base)

      var rest = word
      prove every bit in base..base + 64 {
        bits.is_set(marks.words, bit) == bits.has(word, bit - base)
      }

      proof bits.first_bit(word)
      proof skip_clear_bits(self, marks, base, base + word.trailing_zeros())
      while rest != 0 {
        invariant bits.is_rest(word, rest) and holes.is_joining(spans, count, size, end)
        invariant @are_freed(marks, spans[..count], from, base + rest.trailing_zeros())

        spec (bit, done) = (rest.trailing_zeros(), spans[..count])
        proof bits.next_bit(word, rest)
        span = records.span(u16(64 * w + rest.trailing_zeros()))
        rest &= rest - 1
        proof pass_set_bit(self, marks, k, 64 * w + bit, span)
        proof skip_clear_bits(self, marks, base + bit + 1, base + rest.trailing_zeros())
        if span.size == 0 { continue }

        holes.join_next(span, edit spans, edit count, edit size, edit end)
        prove spans[..count] == done[..count - 1] + [spans[count - 1]]
        prove every byte: Int {
          holes.times(spans[..count], byte) == holes.times(done, byte) + Int(span.has(byte))
        }
      }
    }
  }

  spans.truncate(count)
  spans
}

internal fn Ledger.remove(edit self, marks: Marks) {
  proved require @is_marked(marks)
  claim every block: Block {
    @holds(block) == ((old self).holds(block) and not marks.frees.has(block))
  }

  claim @next_serial == old @next_serial

  spec before = old self
  prove every k, page in @pages {
    every i in page.records.count..64 * (marks.bounds[k + 1] - marks.bounds[k]) {
      not bits.is_set(marks.words[marks.bounds[k]..marks.bounds[k + 1]], i)
    }
  } by {
    page_is_marked(before, marks, k, i)
  }

  @pages.parallel_each((k, edit page) => page.remove(marks.of_page(k)))

  prove every k, page in @pages {
    every block: Block {
      page.holds(block) == (before.pages[k].holds(block) and not marks.frees.has(block))
    }
  } by {
    if before.pages[k].holds(block) { block_is_marked(before, marks, k, block) }
  }

  prove every page in @pages {
    every block: Block { not page.holds(block) or page.records.count > 0 }
  } by {
    pages.live_serials(page, block.serial, block.serial)
  }

  @pages.retain(page => page.records.count > 0)
}
