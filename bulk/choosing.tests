// Each character is a byte: `.` is free, `x` is allocated and `P` is pinned.
fn choose(picture: Str, size: Int) -> (Int, Int) {
  var free = List<Span>(), pins = List<Block>(), offset = 0
  for run in picture.bytes.chunks_by(byte => byte) {
    if run[0] == '.' { free.push(Span { offset, size: run.size }) }
    if run[0] == 'P' {
      pins.insert(0, Block { key: 0, offset, size: run.size, serial: offset })
    }

    offset += run.size
  }

  Stretch { first, last } = cheapest(free, pins, size)
  (first, last)
}

test "one hole that's enough costs nothing, and the lowest is taken" {
  expect choose(".x..x...x..", 2) == (1, 1)
  expect choose(".x..x...x..", 3) == (2, 2)
}

test "bytes count, and not holes" {
  expect choose("..xxxx..xxxx.x.x.x.", 4) == (2, 5)
  expect choose("..xxx..xxxx.x.x.x.", 4) == (0, 1)
}

test "a stretch doesn't cross a pin, but may lie right beside one" {
  expect choose("..P..xx..P", 4) == (1, 2)
  expect choose("P..xxx..xPx..", 4) == (0, 1)
}

test "a refusal gives the most that's free between two pins" {
  expect choose(".x.P..x.P..", 4) fails NoStretch { largest: 3 }
  expect choose("xx", 1) fails NoStretch { largest: 0 }
  expect choose("..x..", Int.max_value()) fails NoStretch { largest: 4 }
}
