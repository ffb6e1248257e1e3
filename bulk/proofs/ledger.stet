// Why searching the blocks in order finds a repeat, and why listing them by page makes none.
part of ledger

proof fn next_in_order(sorted: [Block], i: Int) {
  require 0 < i < sorted.size,
    every k in 0..sorted.size {
      every j in 0..k { sorted[j].serial <= sorted[k].serial }
    }

  spec serial = sorted[i].serial
  claim (times_listed(sorted[..i], serial) > 0) == (sorted[i - 1].serial == serial)
  claim times_listed(sorted, serial) > times_listed(sorted[..i], serial)
  claim every lower: Int {
    lower >= serial or times_listed(sorted, lower) == times_listed(sorted[..i], lower)
  }
}

// A block is on one page at most, so joining the pages' lists repeats none.
proof fn pages_add_up(
  ledger: Ledger,
  lists: [List<Block>],
  slide: Slide,
  count: Int,
  block: Block,
) {
  require 0 <= count <= lists.size, lists.size == ledger.pages.size
  require every k, list in lists {
    list.count_of(block) == Int(ledger.pages[k].holds(block) and slide.moves(block))
  }

  decreases count
  claim scan.joined(lists[..count]).count_of(block)
    == Int(slide.moves(block) and any k in 0..count { ledger.pages[k].holds(block) })

  if count > 0 { pages_add_up(ledger, lists, slide, count - 1, block) }
}
