// The keys, offsets and sizes of some blocks, each in as few bytes as the widest of them needs.
// That's typically 12 bytes a block, where a Block takes 32.
part proofs/records

import ./bits
import ./holes { Span }
import ./ledger { Block }
import ./sliding { Slide }

// Fields are read and written a word at a time, so the list has this many bytes to spare.
const padding = 24

type Position = Int where 0 <= it <= 16

// A record has the bits in which its key differs from `base_key`, then the offset, then the size.
type Format {
  base_key: Int = 0,
  key_mask: u64 = 0,
  offset_mask: u64 = 0,
  size_mask: u64 = 0,
  offset_at: Position = 0,
  size_at: Position = 0,
  width: Int where 0 <= it <= padding = 0,
}
  claim @offset_at <= 8, 0 <= @size_at - @offset_at <= 8, 0 <= @width - @size_at <= 8
  claim @key_mask == mask_of(@offset_at)
  claim @offset_mask == mask_of(@size_at - @offset_at) and @size_mask == mask_of(@width - @size_at)

simd fn Format.widened_for(self, blocks: [Block]) -> Format {
  claim every block in blocks { result.holds(block) }
  claim every block: Block { not @holds(block) or result.holds(block) }

  var keys = @key_mask, offsets = @offset_mask, sizes = @size_mask
  for i, block in blocks {
    invariant is_within(@key_mask, keys)
      and is_within(@offset_mask, offsets)
      and is_within(@size_mask, sizes)
    invariant every each in blocks[..i] {
      is_within(u64.wrap(each.key ^ @base_key), keys)
        and is_within(u64(each.offset), offsets)
        and is_within(u64(each.size), sizes)
    }

    spec before = (keys, offsets, sizes)
    keys |= u64.wrap(block.key ^ @base_key)
    offsets |= u64(block.offset)
    sizes |= u64(block.size)
    prove is_within(before.0, keys) and is_within(before.1, offsets) and is_within(before.2, sizes)
  }

  Format {
    base_key: @base_key,
    key_mask: mask_for(keys),
    offset_mask: mask_for(offsets),
    size_mask: mask_for(sizes),
    offset_at: bytes_for(keys),
    size_at: bytes_for(keys) + bytes_for(offsets),
    width: bytes_for(keys) + bytes_for(offsets) + bytes_for(sizes),
  }
}

fn bytes_for(number: u64) -> Int { number.bit_width().ceil_div(8) }

fn mask_for(number: u64) -> u64 {
  claim result == mask_of(bytes_for(number)) and is_within(number, result)

  if number == 0 { 0 } else { u64.max_value() >> (64 - 8 * bytes_for(number)) }
}

pub type Records { pub readonly count: u16, format: Format, bytes: List<u8> }
  claim Int(@count) * @format.width <= @bytes.size

// What a record says.
pub spec data Entry { key: Int, offset: Int, size: Int }

pub spec fn entry_for(block: Block) -> Entry {
  Entry { key: block.key, offset: block.offset, size: block.size }
}

pub spec fn Records.entry(self, i: Int) -> Entry {
  @format.decode(record_in(@bytes, @format.width, i))
}

pub fn Records.new() -> Records { Records { count: 0, format: Format {}, bytes: [] } }

// The record's bytes, and those after it.
inline fn Records.window(self, i: u16) -> [u8] {
  claim result.size == padding
  claim @entry(i).key == Int.wrap(result.load_le64(0) & @format.key_mask) ^ @format.base_key
  claim @entry(i).offset == result.load_le64(@format.offset_at) & @format.offset_mask
  claim @entry(i).size == result.load_le64(@format.size_at) & @format.size_mask

  at = Int(i) * @format.width
  window = @bytes[at..at + padding]
  proof window_has_entry(self, i, window)
  window
}

fn Records.key(self, i: u16) -> Int {
  claim result == @entry(i).key

  Int.wrap(@window(i).load_le64(0) & @format.key_mask) ^ @format.base_key
}

pub inline fn Records.span(self, i: u16) -> Span {
  claim result.offset == @entry(i).offset and result.size == @entry(i).size

  window = @window(i)
  Span {
    offset: Int(window.load_le64(@format.offset_at) & @format.offset_mask),
    size: Int(window.load_le64(@format.size_at) & @format.size_mask),
  }
}

pub fn Records.block(self, i: u16, serial: Int = 0) -> Block {
  claim entry_for(result) == @entry(i) and result.serial == serial and @format.holds(result)

  Span { offset, size } = @span(i)
  spec window = @window(i)
  proof key_reads_back(@entry(i).key, @format.base_key, window.load_le64(0) & @format.key_mask)
  Block { key: @key(i), offset, size, serial }
}

// Whether the record has the block's key, offset and size.
pub inline fn Records.matches(self, i: u16, block: Block) -> Bool {
  claim result == (@entry(i) == entry_for(block))

  window = @window(i)
  proof key_reads_back(block.key, @format.base_key, window.load_le64(0) & @format.key_mask)
  (window.load_le64(0) & @format.key_mask) == u64.wrap(block.key ^ @format.base_key)
    and (window.load_le64(@format.offset_at) & @format.offset_mask) == u64(block.offset)
    and (window.load_le64(@format.size_at) & @format.size_mask) == u64(block.size)
}

// Returns the block at the record's offset, if the record has its key and size.
pub inline fn Records.locate(self, i: u16, block: Block) -> Block? {
  claim (result is not none) == (@entry(i).key == block.key and @entry(i).size == block.size)
  claim if result is some(found) { found.is_copy_of(block) and entry_for(found) == @entry(i) }

  found = Block { ..block, offset: @span(i).offset }
  if @matches(i, found) { found } else { none }
}

pub inline fn Records.prefetch(self, i: u16) {
  @bytes.prefetch(Int(i) * @format.width)
  @bytes.prefetch(Int(i) * @format.width + @format.size_at + 7)
}

pub fn Records.extend(edit self, blocks: [Block]) {
  claim @count == old @count + blocks.size
  claim every i in 0..old @count { @entry(i) == (old self).entry(i) }
  claim every i, block in blocks { @entry(old @count + i) == entry_for(block) }

  if @count == 0 {
    @format = Format { base_key: (blocks.first() else return).key }
  }

  format = @format.widened_for(blocks)
  if format != @format {
    earlier = List.filled_by(@count, i => @block(u16(i)))
    self = Records { count: 0, format, bytes: [] }
    if not earlier.is_empty() { @write(earlier) }
  }

  @write(blocks)
}

pub fn Records.slide(edit self, slide: Slide) {
  claim @count == old @count and every i in 0..@count {
    was = (old self).entry(i)
    0 <= was.offset <= Size.largest()
      and @entry(i) == Entry { ..was, offset: slide.destination(was.offset) }
  }

  blocks = List.filled_by(@count, i => @block(u16(i)))
  if not blocks.any(block => slide.moves(block)) { return }

  self = Records.new()
  @extend(blocks.map(block => slide.moved(block)))
}

fn Records.write(edit self, blocks: [Block]) {
  proved require every block in blocks { @format.holds(block) }
  claim @count == old @count + blocks.size and @format == old @format
  claim every i in 0..old @count { @entry(i) == (old self).entry(i) }
  claim every i, block in blocks { @entry(old @count + i) == entry_for(block) }

  format = @format
  width = format.width
  var at = Int(@count) * width
  @count += u16(blocks.size)
  @bytes.grow_to(Int(@count) * width + padding, 0)
  edit bytes = @bytes[..]
  spec first = Int(old @count)
  proof records_stay(old @bytes, bytes, width, first)
  for n, block in blocks {
    invariant at == (first + n) * width

    invariant every i in 0..n {
      format.decode(record_in(bytes, width, first + i)) == entry_for(blocks[i])
    }

    spec before = bytes[..]
    format.store(block, edit bytes[at..at + padding])
    proof records_stay(before, bytes, width, first + n)
    proof record_is_at(bytes, width, first + n)
    at += width
  }
}

// Each store overwrites the zeros that the one before it spilled.
inline fn Format.store(self, block: Block, edit window: [u8]) {
  require window.size == padding
  proved require @holds(block)
  claim @decode(window[..@width]) == entry_for(block)

  window.store_le64(0, u64.wrap(block.key ^ @base_key))
  proof masked_load(window, 0, @offset_at)
  spec key = window[..@offset_at]
  window.store_le64(@offset_at, u64(block.offset))
  proof masked_load(window, @offset_at, @size_at - @offset_at)
  window.store_le64(@size_at, u64(block.size))
  proof key_reads_back(block.key, @base_key, number_in(key))
}

// Returns the records whose bit in `marks` is clear. They're in a new list, so that a few lasting
// blocks don't keep the memory of many.
internal simd fn Records.without(self, marks: [u64]) -> Records {
  proved require @count <= 64 * marks.size
  proved require every i in @count..64 * marks.size { not bits.is_set(marks, i) }
  claim result.count == @count - bits.rank(marks, @count)
  claim every i in 0..@count {
    bits.is_set(marks, i) or result.entry(i - bits.rank(marks, i)) == @entry(i)
  }

  proof bits.rank_of_words(marks, marks.size)
  proof bits.rank_over_run(marks, @count, 64 * marks.size, false)
  width = @format.width
  count = @count - u16(marks.sum(word => word.count_ones()))
  var bytes = List.filled(Int(count) * width + padding, u8(0)), to = 0
  for w, word in marks {
    invariant @is_copied(marks, min(64 * w, @count), bytes, to)

    var kept = ~word & (u64.max_value() >> max(64 * (w + 1) - Int(@count), 0))
    spec all = kept
    proof {
      kept_bits(word, max(64 * (w + 1) - @count, 0), all)
      prove every i in 64 * w..min(64 * w + 64, @count) {
        bits.is_set(marks, i) != bits.has(all, i - 64 * w)
      }

      bits.first_bit(all)
      skip_marked(
        self,
        marks,
        min(64 * w, @count),
        min(64 * w + all.trailing_zeros(), @count),
        bytes,
        to,
      )
    }

    while kept != 0 {
      invariant @is_copied(marks, min(64 * w + kept.trailing_zeros(), @count), bytes, to)

      spec (i, before) = (64 * w + kept.trailing_zeros(), bytes[..])
      proof bits.next_bit(all, kept)
      from = (64 * w + kept.trailing_zeros()) * width
      bytes[to..to + padding].copy_from(@bytes[from..from + padding])
      proof copy_one(self, marks, i, before, bytes, to)
      to += width
      kept &= kept - 1
      proof skip_marked(self, marks, i + 1, min(64 * w + kept.trailing_zeros(), @count), bytes, to)
    }
  }

  Records { count, format: @format, bytes }
}
