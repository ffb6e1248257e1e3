// Puts a batch's requests in an order that doesn't depend on how they arrived.
import parallel
import ./scan

// Asks for `size` bytes, which may be 0. No two requests in a batch may have the same key.
pub data Request { key: Int, size: Size }

pub fn in_key_order(requests: [Request]) -> List<Request> {
  var sorted = parallel.map(requests, request => request)
  parallel.sort_by_int(edit sorted, request => request.key)
  sorted
}

// Returns the lowest key that's used twice.
pub fn repeated_key(sorted: [Request]) -> Int? {
  repeats = scan.select(sorted.size, i => i > 0 and sorted[i - 1].key == sorted[i].key)
  sorted[try repeats.first()].key
}
