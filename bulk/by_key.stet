// Sorts requests by key, on all threads, by way of piles. Only their positions are moved about.
import parallel
import ./batch { Request }
import ./ledger
import ./piles { Pile }
import ./scan
import ./slots { Scale }

// A request's position in its chunk, and its slot within its bucket.
data Entry { position: u16, slot: u16 }

// Bucket k has the slots from `k << shift` up to the next one's, and the ranks from `bounds[k]` up
// to `bounds[k + 1]`. A rank is a position in key order.
pub type Buckets {
  all: List<Pile<Entry>>,
  slot_bits: Int where 0 <= it <= 16,
  pub readonly bounds: List<Int>,
}

pub fn Buckets.new(requests: [Request], scale: Scale) -> Buckets {
  shift = piles.shift_for(scale.slot_count - 1, requests.size)
  count = ((scale.slot_count - 1) >> shift) + 1
  all = scan.map_chunks(requests.size, (start, end) => {
    pile(requests[start..end], scale, shift, count)
  }, piles.chunk_size)

  sizes: List<Size> = parallel.filled_by(count, k => all.sum(each => each.bucket(k).size))
  Buckets { all, slot_bits: min(shift, 16), bounds: scan.bounds_of(sizes) }
}

simd fn pile(requests: [Request], scale: Scale, shift: Int, bucket_count: Int) -> Pile<Entry> {
  require 0 <= shift < 64, requests.size <= piles.chunk_size

  // In a batch of many millions, neighboring slots are merged so that they fit an entry.
  slot_bits = min(shift, 16)
  var slots = List.filled(requests.size, u32(0))
  for i, request in requests {
    requests.prefetch(i + ledger.blocks_ahead)
    slots[i] = u32(scale.slot(request.key) >> (shift - slot_bits))
  }

  Pile<Entry>.new(
    slots.size,
    bucket_count,
    i => slots[i] >> slot_bits,
    i => {
      Entry { position: u16(i), slot: u16(slots[i] & ((1 << slot_bits) - 1)) }
    },
  )
}

// The keys of two requests are the same.
pub data Repeated { key: Int }

// Returns the positions of a bucket's requests, in key order. It fails with their lowest repeat.
pub fn Buckets.sorted(self, k: Int, requests: [Request]) -> List<Int> fails Repeated {
  @sorted_by_slot(k) else @sorted_by_key(k, requests)
}

// Returns none if two requests share a slot.
fn Buckets.sorted_by_slot(self, k: Int) -> List<Int>? {
  var table = List.filled(1 << @slot_bits, -1)
  for each in @all { each.prefetch(k) }
  for chunk, each in @all {
    for entry in each.bucket(k) {
      if table[entry.slot] >= 0 { return none }
      table[entry.slot] = chunk * piles.chunk_size + entry.position
    }
  }

  var count = 0
  for slot in 0..table.size {
    position = table[slot]
    table[count] = position
    count += Int(position >= 0)
  }

  table.truncate(count)
  table
}

data Keyed { key: Int, position: Int }

fn Buckets.sorted_by_key(self, k: Int, requests: [Request]) -> List<Int> fails Repeated {
  // One outlying key can put all the rest in one bucket, so these loops use threads too.
  var keyed = List.filled(@bounds[k + 1] - @bounds[k], Keyed { key: 0, position: 0 })
  parallel.parts(
    edit keyed,
    scan.bounds_of(@all.map(each => each.bucket(k).size)),
    (chunk, edit part) => {
      for i, entry in @all[chunk].bucket(k) {
        position = chunk * piles.chunk_size + entry.position
        part[i] = Keyed { key: requests[position].key, position }
      }
    },
  )

  parallel.sort_by_int(edit keyed, each => each.key)
  for i in 1..keyed.size {
    if keyed[i - 1].key == keyed[i].key { fail Repeated { key: keyed[i].key } }
  }

  parallel.map(keyed, each => each.position)
}
