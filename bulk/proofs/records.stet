// Why a field that's read or written a word at a time only depends on its own bytes.
part of records

// A number in up to eight bytes.
spec fn number_in(bytes: [u8]) -> u64 { (bytes + [0, 0, 0, 0, 0, 0, 0, 0]).load_le64(0) }

spec fn mask_of(byte_count: Int) -> u64 {
  if 0 < byte_count <= 8 { u64.max_value() >> (64 - 8 * byte_count) } else { 0 }
}

proof fn masked_load(bytes: [u8], at: Int, count: Int) {
  require 0 <= at, at + 8 <= bytes.size, 0 <= count <= 8
  claim bytes.load_le64(at) & mask_of(count) == number_in(bytes[at..at + count])
}

spec fn Format.decode(self, record: [u8]) -> Entry {
  if record.size != @width { return Entry { key: 0, offset: 0, size: 0 } }
  Entry {
    key: Int.wrap(number_in(record[..@offset_at])) ^ @base_key,
    offset: Int(number_in(record[@offset_at..@size_at])),
    size: Int(number_in(record[@size_at..])),
  }
}

// No field of the block has a bit that's outside its mask.
spec fn Format.holds(self, block: Block) -> Bool {
  is_within(u64.wrap(block.key ^ @base_key), @key_mask)
    and is_within(u64(block.offset), @offset_mask)
    and is_within(u64(block.size), @size_mask)
}

spec fn is_within(number: u64, mask: u64) -> Bool { number & mask == number }

proof fn key_reads_back(key: Int, base: Int, stored: u64) {
  require Int.min_value() <= key <= Int.max_value(), Int.min_value() <= base <= Int.max_value()
  claim (stored == u64.wrap(key ^ base)) == (Int.wrap(stored) ^ base == key) by bits
}

// Record i, of those that are laid end to end in `bytes`.
spec fn record_in(bytes: [u8], width: Int, i: Int) -> [u8] {
  opaque

  if 0 <= width and 0 <= i * width and i * width + width <= bytes.size {
    bytes[i * width..i * width + width]
  } else {
    []
  }
}

proof fn record_is_at(bytes: [u8], width: Int, i: Int) {
  require 0 <= width, 0 <= i * width, i * width + width <= bytes.size
  claim record_in(bytes, width, i) == bytes[i * width..i * width + width]
}

proof fn records_stay(bytes: [u8], later: [u8], width: Int, count: Int) {
  require 0 <= width, 0 <= count, count * width <= bytes.size, count * width <= later.size
  require bytes[..count * width] == later[..count * width]
  claim every i in 0..count { record_in(later, width, i) == record_in(bytes, width, i) }
}

proof fn window_has_entry(records: Records, i: Int, window: [u8]) {
  require 0 <= i * records.format.width, i * records.format.width + padding <= records.bytes.size
  require window == records.bytes[i * records.format.width..i * records.format.width + padding]

  spec (format, entry) = (records.format, records.entry(i))
  claim entry.key == Int.wrap(window.load_le64(0) & format.key_mask) ^ format.base_key
  claim entry.offset == window.load_le64(format.offset_at) & format.offset_mask
  claim entry.size == window.load_le64(format.size_at) & format.size_mask

  record_is_at(records.bytes, format.width, i)
  record = record_in(records.bytes, format.width, i)
  prove record == window[..format.width]
  masked_load(window, 0, format.offset_at)
  masked_load(window, format.offset_at, format.size_at - format.offset_at)
  masked_load(window, format.size_at, format.width - format.size_at)
  prove record[..format.offset_at] == window[..format.offset_at]
}

// How many of the records before this one aren't marked.
spec fn kept_before(marks: [u64], i: Int) -> Int { i - bits.rank(marks, i) }

proof fn kept_bits(word: u64, spare: Int, kept: u64) {
  require 0 <= spare < 64, kept == ~word & (u64.max_value() >> spare)
  claim every bit in 0..64 {
    bits.has(kept, bit) == (bit < 64 - spare and not bits.has(word, bit))
  } by bits
}

// The unmarked records before `end` have been copied to `bytes[..to]`.
spec fn Records.is_copied(self, marks: [u64], end: Int, bytes: [u8], to: Int) -> Bool {
  to == kept_before(marks, end) * @format.width and every i in 0..end {
    bits.is_set(marks, i)
      or record_in(bytes, @format.width, kept_before(marks, i))
        == record_in(@bytes, @format.width, i)
  }
}

proof fn skip_marked(records: Records, marks: [u64], start: Int, end: Int, bytes: [u8], to: Int) {
  require 0 <= start <= end, records.is_copied(marks, start, bytes, to)
  require every i in start..end { bits.is_set(marks, i) }
  claim records.is_copied(marks, end, bytes, to)
}

proof fn copy_one(records: Records, marks: [u64], i: Int, before: [u8], bytes: [u8], to: Int) {
  spec (width, from) = (records.format.width, i * records.format.width)

  require 0 <= i, records.is_copied(marks, i, before, to), not bits.is_set(marks, i)
  require 0 <= to,
    to + padding <= bytes.size,
    bytes.size == before.size,
    bytes[..to] == before[..to]
  require 0 <= from, from + padding <= records.bytes.size
  require bytes[to..to + padding] == records.bytes[from..from + padding]

  claim records.is_copied(marks, i + 1, bytes, to + width)

  prove every j in 0..i {
    bits.is_set(marks, j) or 0 <= kept_before(marks, j) < kept_before(marks, i)
  } by {
    bits.rank_rises(marks, j, i)
  }
}
