// Sorts requests by key, on all threads, by way of piles. Only their positions are moved about.
part proofs/by_key

import parallel
import ./batch { Request }
import ./piles { Pile }
import ./scan
import ./slots as slotting { Scale, shifting_keeps_order }

// A request's position in its chunk, and its slot within its bucket.
data Entry { position: u16, slot: u16 }

// Bucket k has the slots from `k << shift` up to the next one's, and the ranks from `bounds[k]` up
// to `bounds[k + 1]`. A rank is a position in key order.
pub type KeyBuckets {
  all: List<Pile<Entry>>,
  slot_bits: Int where 0 <= it <= 16,
  pub readonly bounds: List<Size>,
  // Each request's slot, once any that are too many have been merged.
  slots: ProofOnly<List<Int>>,
}

pub spec fn KeyBuckets.number_of(self, position: Int) -> Int {
  (@slots.get(position) else 0) >> @slot_bits
}

pub spec fn KeyBuckets.has_requests(self, k: Int) -> Bool {
  0 <= k < @bounds.size - 1 and @bounds[k] < @bounds[k + 1]
}

pub spec fn KeyBuckets.is_for(self, requests: [Request]) -> Bool {
  @slots.size == requests.size
    and @all.size == (requests.size + piles.chunk_size - 1) / piles.chunk_size
    and (every slot in @slots {
      0 <= slot < 1 << 32 and slot >> @slot_bits < @bounds.size - 1
    })
    and (every a in 0..requests.size {
      every b in 0..requests.size { requests[a].key > requests[b].key or @slots[a] <= @slots[b] }
    })
    and every chunk, each in @all {
      every k in 0..@bounds.size - 1 {
        are_entries(
          each.share(k),
          @slots,
          @slot_bits,
          chunk * piles.chunk_size,
          min((chunk + 1) * piles.chunk_size, requests.size),
          k,
        )
      }
    }
}

pub fn KeyBuckets.new(requests: [Request]) -> KeyBuckets {
  claim result.is_for(requests) and result.bounds.size > 0 and result.bounds[0] == 0
  claim every position in 0..requests.size { result.has_requests(result.number_of(position)) }
  claim every k in 0..result.bounds.size {
    every j in 0..=k { result.bounds[j] <= result.bounds[k] }
  }

  scale = Scale.new(requests, request => request.key)
  shift = piles.shift_for(scale.slot_count - 1, requests.size)
  count = ((scale.slot_count - 1) >> shift) + 1
  slot_bits = min(shift, 16)

  // In a batch of many millions, neighboring slots are merged so that they fit an entry.
  merged_bits = shift - slot_bits
  spec slots = requests.map(request => Int(scale.slot(request.key) >> merged_bits))
  all = scan.map_chunks(requests.size, (start, end) => {
    pile(requests[start..end], scale, merged_bits, slot_bits, count)
  }, piles.chunk_size)

  prove every chunk, each in all {
    spec start = chunk * piles.chunk_size
    each.numbers.size == min(piles.chunk_size, requests.size - start)
      and every i, number in each.numbers {
        slots[start + i] < 1 << 32 and number == slots[start + i] >> slot_bits < count
      }
  }

  prove every chunk, each in all {
    every k in 0..count {
      are_entries(
        each.share(k),
        slots,
        slot_bits,
        chunk * piles.chunk_size,
        min((chunk + 1) * piles.chunk_size, requests.size),
        k,
      )
    }
  } by {
    picked_entries(each, slots, slot_bits, chunk * piles.chunk_size, each.source.size, k)
  }

  prove every i, slot in slots { 0 <= slot < 1 << 32 and slot >> slot_bits < count } by {
    prove all[i / piles.chunk_size].numbers[i % piles.chunk_size] == slot >> slot_bits
  }

  sizes: List<Size> = parallel.filled_by(count, k => piles.bucket_size(all, k))

  prove every i, slot in slots { sizes[slot >> slot_bits] > 0 } by {
    prove all[i / piles.chunk_size].share(slot >> slot_bits).size > 0
  }

  KeyBuckets { all, slot_bits, bounds: scan.bounds_of(sizes), slots: proof_only(slots) }
}

simd fn pile(
  requests: [Request],
  scale: Scale,
  merged_bits: Int,
  slot_bits: Int,
  bucket_count: Size,
) -> Pile<Entry> {
  require 0 <= merged_bits < 64, 0 <= slot_bits <= 16, requests.size <= piles.chunk_size
  claim result.source.size == requests.size and result.numbers.size == requests.size
  claim every i, entry in result.source {
    slot = Int(scale.slot(requests[i].key) >> merged_bits)
    slot < 1 << 32
      and entry.position == i
      and entry.slot == slot & ((1 << slot_bits) - 1)
      and result.numbers[i] == slot >> slot_bits < bucket_count
  }

  claim every k in 0..bucket_count {
    result.share(k) == piles.picked(result.numbers, result.source, requests.size, k)
  }

  var slots = List.filled(requests.size, u32(0))
  for i, request in requests {
    requests.prefetch(i + scan.prefetch_distance)
    slots[i] = u32(scale.slot(request.key) >> merged_bits)
  }

  Pile<Entry>.new(
    slots.size,
    bucket_count,
    i => slots[i] >> slot_bits,
    i => {
      Entry { position: u16(i), slot: u16(slots[i] & ((1 << slot_bits) - 1)) }
    },
  )
}

// The keys of two requests are the same.
pub data Repeated { key: Int }

// Two of the requests have this key.
pub spec fn is_repeated(requests: [Request], key: Int) -> Bool {
  any b in 0..requests.size {
    any a in 0..b { requests[a].key == key and requests[b].key == key }
  }
}

// These are the positions of all of bucket k's requests, and their keys rise.
pub spec fn KeyBuckets.is_order(self, order: [Int], k: Int, requests: [Request]) -> Bool {
  (every position in order { 0 <= position < requests.size and @number_of(position) == k })
    and (every position in 0..requests.size { @number_of(position) != k or order.has(position) })
    and every j in 0..order.size {
      every i in 0..j { requests[order[i]].key < requests[order[j]].key }
    }
}

// The key is the lowest that two of bucket k's requests have.
pub spec fn KeyBuckets.is_lowest_repeat(self, key: Int, k: Int, requests: [Request]) -> Bool {
  is_repeated(requests, key)
    and (any position in 0..requests.size {
      @number_of(position) == k and requests[position].key == key
    })
    and every b in 0..requests.size {
      every a in 0..b {
        @number_of(a) != k
          or @number_of(b) != k
          or requests[a].key != requests[b].key
          or key <= requests[a].key
      }
    }
}

// Returns the positions of a bucket's requests, in key order. It fails with their lowest repeat.
internal fn KeyBuckets.sorted(self, k: Int, requests: [Request]) -> List<Int> fails Repeated {
  proved require @is_for(requests), 0 <= k < @bounds.size - 1
  claim if succeeds { @is_order(result, k, requests) }
  claim if fails repeated { @is_lowest_repeat(repeated.key, k, requests) }

  @sorted_by_slot(k, requests) else @sorted_by_key(k, requests)
}

// Returns none if two requests share a slot.
fn KeyBuckets.sorted_by_slot(self, k: Int, _requests: [Request]) -> List<Int>? {
  proved require @is_for(_requests), 0 <= k < @bounds.size - 1
  claim if result is some(order) { @is_order(order, k, _requests) }

  var table = List.filled(1 << @slot_bits, -1)
  for each in @all { each.prefetch(k) }
  for chunk, each in @all {
    invariant @is_table(table, k, chunk * piles.chunk_size)

    spec (start, entries) = (chunk * piles.chunk_size, each.share(k))
    for i, entry in each.bucket(k) {
      invariant @is_table(table, k, start)
      invariant every j in 0..i { table.get(entries[j].slot) == start + entries[j].position }

      if table[entry.slot] >= 0 { return none }
      table[entry.slot] = chunk * piles.chunk_size + entry.position
    }
  }

  spec by_slot = table
  var count = 0
  for slot in 0..table.size {
    invariant table.size == by_slot.size and 0 <= count <= slot and table[slot..] == by_slot[slot..]
    invariant every i in 0..count { @is_in(k, table[i]) and @slot_in_bucket(table[i]) < slot }

    invariant table[..count] == by_slot[..slot].filter(position => position >= 0)

    position = table[slot]
    table[count] = position
    count += Int(position >= 0)
  }

  table.truncate(count)
  prove every j in 0..count {
    every i in 0..j { @slots[table[i]] < @slots[table[j]] }
  } by {
    slot_has_parts(@slots[table[i]], @slots[table[j]], @slot_bits)
  }

  table
}

data Keyed { key: Int, position: Int }

fn KeyBuckets.sorted_by_key(self, k: Int, requests: [Request]) -> List<Int> fails Repeated {
  proved require @is_for(requests), 0 <= k < @bounds.size - 1
  claim if succeeds { @is_order(result, k, requests) }
  claim if fails repeated { @is_lowest_repeat(repeated.key, k, requests) }

  // One outlying key can put all the rest in one bucket, so these loops use threads too.
  shares = scan.bounds_of(@all.map(each => each.bucket(k).size))
  var keyed = List.filled(shares[@all.size], Keyed { key: 0, position: 0 })
  spec var found = List<Keyed>()
  parallel.parts(edit keyed, shares, (chunk, edit part) => {
    invariant keyed.size == shares[@all.size]
    invariant keyed[..shares[chunk]] == found
    invariant @are_keyed(found, requests, k, 0, min(chunk * piles.chunk_size, requests.size))

    spec done = found
    @read_keys(k, chunk, requests, edit part)
    proof keyed_join(
      self,
      done,
      part,
      requests,
      k,
      chunk * piles.chunk_size,
      min((chunk + 1) * piles.chunk_size, requests.size),
    )
    spec found = done + part
  })

  spec unsorted = keyed
  parallel.sort_by_int(edit keyed, each => each.key)
  proof permutation_distinct(unsorted, keyed, each => each.position)
  proof permutation_has_same_items(unsorted, keyed)
  prove @are_keyed(keyed, requests, k, 0, requests.size)
  for i in 1..keyed.size {
    invariant every j in 0..min(i, keyed.size) {
      every earlier in 0..j { keyed[earlier].key < keyed[j].key }
    }

    if keyed[i - 1].key == keyed[i].key {
      spec (a, b) = (keyed[i - 1].position, keyed[i].position)
      prove requests[min(a, b)].key == keyed[i].key and requests[max(a, b)].key == keyed[i].key
      fail Repeated { key: keyed[i].key }
    }
  }

  order = parallel.map(keyed, each => each.position)
  prove every i, each in keyed { order[i] == each.position }
  order
}

inline fn KeyBuckets.read_keys(self, k: Int, chunk: Int, requests: [Request], edit keyed: [Keyed]) {
  proved require @is_for(requests), 0 <= k < @bounds.size - 1, 0 <= chunk < @all.size
  proved require keyed.size == @all[chunk].share(k).size
  claim @are_keyed(
    keyed,
    requests,
    k,
    chunk * piles.chunk_size,
    min((chunk + 1) * piles.chunk_size, requests.size),
  )

  entries = @all[chunk].bucket(k)
  for i, entry in entries {
    position = chunk * piles.chunk_size + entry.position
    keyed[i] = Keyed { key: requests[position].key, position }
  }
}
