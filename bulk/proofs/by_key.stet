// Which requests each pile's shares stand for.
part of by_key

// The entries are for the requests from `start` up to `end` that are in bucket k, in order.
spec fn are_entries(
  entries: [Entry],
  slots: [Int],
  slot_bits: Int,
  start: Int,
  end: Int,
  k: Int,
) -> Bool {
  0 <= start <= end <= slots.size
    and 0 <= slot_bits <= 16
    and (every entry in entries {
      start + entry.position < end
        and slots[start + entry.position] >> slot_bits == k
        and slots[start + entry.position] & ((1 << slot_bits) - 1) == entry.slot
    })
    and (every j in 0..entries.size {
      every i in 0..j { entries[i].position < entries[j].position }
    })
    and every position in start..end {
      slots[position] >> slot_bits != k
        or any entry in entries { start + entry.position == position }
    }
}

proof fn picked_entries(
  pile: Pile<Entry>,
  slots: [Int],
  slot_bits: Int,
  start: Int,
  count: Int,
  k: Int,
) {
  require 0 <= slot_bits <= 16,
    0 <= start,
    0 <= count <= pile.source.size,
    pile.numbers.size == pile.source.size
  require start + pile.source.size <= slots.size
  require every i, entry in pile.source {
    entry.position == i
      and pile.numbers[i] == slots[start + i] >> slot_bits
      and entry.slot == slots[start + i] & ((1 << slot_bits) - 1)
  }

  decreases count
  claim are_entries(
    piles.picked(pile.numbers, pile.source, count, k),
    slots,
    slot_bits,
    start,
    start + count,
    k,
  )

  if count > 0 { picked_entries(pile, slots, slot_bits, start, count - 1, k) }
}

proof fn slot_has_parts(a: Int, b: Int, slot_bits: Int) {
  require 0 <= a < 1 << 32, 0 <= b < 1 << 32, 0 <= slot_bits <= 16
  claim (a < b)
    == (a >> slot_bits < b >> slot_bits
      or (a >> slot_bits == b >> slot_bits
        and a & ((1 << slot_bits) - 1) < b & ((1 << slot_bits) - 1))) by bits
}

spec fn KeyBuckets.is_in(self, k: Int, position: Int) -> Bool {
  0 <= position < @slots.size and @number_of(position) == k
}

spec fn KeyBuckets.slot_in_bucket(self, position: Int) -> Int {
  (@slots.get(position) else 0) & ((1 << @slot_bits) - 1)
}

// The table has only bucket k's requests, each at its slot, and has all of those before `end`.
spec fn KeyBuckets.is_table(self, table: [Int], k: Int, end: Int) -> Bool {
  (every slot, position in table {
    position < 0 or (@is_in(k, position) and @slot_in_bucket(position) == slot)
  })
    and every position in 0..end {
      not @is_in(k, position) or table.get(@slot_in_bucket(position)) == position
    }
}

// The list has only bucket k's requests, once each, and has all of those before `end`.
spec fn KeyBuckets.are_keyed(
  self,
  keyed: [Keyed],
  requests: [Request],
  k: Int,
  start: Int,
  end: Int,
) -> Bool {
  (every each in keyed {
    start <= each.position < end
      and @is_in(k, each.position)
      and requests.get(each.position)?.key == each.key
  })
    and (every j in 0..keyed.size {
      every i in 0..j { keyed[i].position != keyed[j].position }
    })
    and every position in start..end {
      not @is_in(k, position) or any each in keyed { each.position == position }
    }
}

proof fn keyed_join(
  buckets: KeyBuckets,
  front: [Keyed],
  back: [Keyed],
  requests: [Request],
  k: Int,
  middle: Int,
  end: Int,
) {
  require 0 <= middle <= end
  require buckets.are_keyed(front, requests, k, 0, middle),
    buckets.are_keyed(back, requests, k, middle, end)
  claim buckets.are_keyed(front + back, requests, k, 0, end)
}
