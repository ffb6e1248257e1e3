// The keys, offsets and sizes of some blocks, each in as few bytes as the widest of them needs.
// That's typically 12 bytes a block, where a Block takes 32.
import ./holes { Span }
import ./ledger { Block }

// Fields are read and written a word at a time, so the list has this many bytes to spare.
const padding = 24

type Position = Int where 0 <= it <= 16

// A record has the bits in which its key differs from `base_key`, then the offset, then the size.
data Format {
  base_key: Int = 0,
  key_mask: u64 = 0,
  offset_mask: u64 = 0,
  size_mask: u64 = 0,
  offset_at: Position = 0,
  size_at: Position = 0,
  width: Int where 0 <= it <= padding = 0,
}

simd fn Format.widened_for(self, blocks: [Block]) -> Format {
  var keys = @key_mask, offsets = @offset_mask, sizes = @size_mask
  for block in blocks {
    keys |= u64.wrap(block.key ^ @base_key)
    offsets |= u64(block.offset)
    sizes |= u64(block.size)
  }

  Format {
    base_key: @base_key,
    key_mask: mask_for(keys),
    offset_mask: mask_for(offsets),
    size_mask: mask_for(sizes),
    offset_at: bytes_for(keys),
    size_at: bytes_for(keys) + bytes_for(offsets),
    width: bytes_for(keys) + bytes_for(offsets) + bytes_for(sizes),
  }
}

fn bytes_for(bits: u64) -> Int { bits.bit_width().ceil_div(8) }

fn mask_for(bits: u64) -> u64 {
  if bits == 0 { 0 } else { u64.max_value() >> (64 - 8 * bytes_for(bits)) }
}

pub type Records { pub readonly count: u16, format: Format, bytes: List<u8> }

pub fn Records.new() -> Records { Records { count: 0, format: Format {}, bytes: [] } }

// The record's bytes, and those after it.
inline fn Records.window(self, i: u16) -> [u8] {
  at = Int(i) * @format.width
  @bytes[at..at + padding]
}

fn Records.key(self, i: u16) -> Int {
  Int.wrap(@window(i).load_le64(0) & @format.key_mask) ^ @format.base_key
}

pub inline fn Records.span(self, i: u16) -> Span {
  window = @window(i)
  Span {
    offset: Int(window.load_le64(@format.offset_at) & @format.offset_mask),
    size: Int(window.load_le64(@format.size_at) & @format.size_mask),
  }
}

// Whether the record has the block's key, offset and size.
pub inline fn Records.matches(self, i: u16, block: Block) -> Bool {
  window = @window(i)
  (window.load_le64(0) & @format.key_mask) == u64.wrap(block.key ^ @format.base_key)
    and (window.load_le64(@format.offset_at) & @format.offset_mask) == u64(block.offset)
    and (window.load_le64(@format.size_at) & @format.size_mask) == u64(block.size)
}

pub inline fn Records.prefetch(self, i: u16) {
  @bytes.prefetch(Int(i) * @format.width)
  @bytes.prefetch(Int(i) * @format.width + @format.size_at + 7)
}

pub fn Records.extend(edit self, blocks: [Block]) {
  if @count == 0 {
    @format = Format { base_key: (blocks.first() else return).key }
  }

  format = @format.widened_for(blocks)
  if format != @format {
    earlier = List.filled_by(@count, i => {
      Span { offset, size } = @span(u16(i))
      Block { key: @key(u16(i)), offset, size, serial: 0 }
    })

    self = Records { count: 0, format, bytes: [] }
    if not earlier.is_empty() { @write(earlier) }
  }

  @write(blocks)
}

// Each store overwrites the zeros that the one before it spilled.
fn Records.write(edit self, blocks: [Block]) {
  Format { base_key, offset_at, size_at, width, .. } = @format
  var at = Int(@count) * width
  @count += u16(blocks.size)
  @bytes.grow_to(Int(@count) * width + padding, 0)
  edit bytes = @bytes[..]
  for block in blocks {
    edit window = bytes[at..at + padding]
    window.store_le64(0, u64.wrap(block.key ^ base_key))
    window.store_le64(offset_at, u64(block.offset))
    window.store_le64(size_at, u64(block.size))
    at += width
  }
}

// Returns the records whose bit in `marks` is clear. They're in a new list, so that a few lasting
// blocks don't keep the memory of many.
pub simd fn Records.without(self, marks: [u64]) -> Records {
  width = @format.width
  count = @count - u16(marks.sum(word => word.count_ones()))
  var bytes = List.filled(Int(count) * width + padding, u8(0)), to = 0
  for w, word in marks {
    var kept = ~word & (u64.max_value() >> max(64 * (w + 1) - Int(@count), 0))
    while kept != 0 {
      from = (64 * w + kept.trailing_zeros()) * width
      bytes[to..to + padding].copy_from(@bytes[from..from + padding])
      to += width
      kept &= kept - 1
    }
  }

  Records { count, format: @format, bytes }
}
