// The plain version of the allocator, whose every answer the real one has to match. It takes one
// request at a time, and has no running totals, trees or threads. Only public types are shared.
import bulkalloc { Block, Move, Refusal, Rejection, Request, Span }

pub data Heap { capacity: Size, live: List<Block> = [], next_serial: Int = 0 }
pub data Answer { placed: List<Block>, deferred: List<Request>, tails: List<Span> }

pub fn Heap.holes(self) -> List<Span> {
  var holes = List<Span>(), end = 0
  for block in @live.filter(block => block.size > 0).sorted_by(block => block.offset) {
    holes.push(Span { offset: end, size: block.offset - end })
    end = block.offset + block.size
  }

  holes.push(Span { offset: end, size: @capacity - end })
  holes.filter(hole => hole.size > 0)
}

fn oldest(blocks: [Block]) -> Block? {
  blocks.min_by(block => (block.serial, block.key, block.offset, block.size))
}

pub fn Heap.rejection(self, requests: [Request], frees: [Block]) -> Rejection? {
  live = Map.of(@live, block => (block.serial, block))
  known = Set.of(@live.map(block => (block.key, block.size, block.serial)))
  unknown = frees.filter(block => not known.has((block.key, block.size, block.serial)))
  if oldest(unknown) is some(block) { return :not_allocated(block) }

  if lowest_repeat(frees.map(block => block.serial)) is some(serial) {
    return :duplicate_free(live.get(serial) else panic("every free is known"))
  }

  :duplicate_key(try lowest_repeat(requests.map(request => request.key)))
}

fn lowest_repeat(numbers: [Int]) -> Int? {
  sorted = numbers.sorted()
  for i in 1..sorted.size {
    if sorted[i - 1] == sorted[i] { return sorted[i] }
  }

  none
}

// The batch mustn't have a rejection.
pub fn Heap.apply(edit self, requests: [Request], frees: [Block]) -> Answer {
  freed = Set.of(frees.map(block => block.serial))
  @live.retain(block => not freed.has(block.serial))

  // The empty hole is for requests of no bytes in a full region.
  var holes = @holes()
  if holes.is_empty() { holes.push(Span { offset: 0, size: 0 }) }

  var queue = List<Request>(), units = List<Unit>()
  for _, members in requests.sorted_by(request => request.key).group_by(unit_name) {
    units.push(Unit { position: queue.size, sizes: members.map(member => Int(member.size)) })
    queue.extend(members)
  }

  layout = place(holes, units, Tuning { holes_per_zone: 512, short_line: 2048, max_rounds: 8 })
  outcomes = List.filled_by(queue.size, i => (queue[i], layout.offsets[i]))
  var answer = Answer { placed: [], deferred: [], tails: [] }
  for (request, offset) in outcomes.sorted_by(outcome => outcome.0.key) {
    if offset == unplaced {
      answer.deferred.push(request)
      continue
    }

    answer.placed.push(Block { key: request.key, offset, size: request.size, serial: @next_serial })
    @next_serial += 1
  }

  for i, hole in holes {
    size = layout.room[i]
    if 0 < size < hole.size {
      answer.tails.push(Span { offset: hole.offset + hole.size - size, size })
    }
  }

  @live.extend(answer.placed)
  answer
}

// Tries every stretch, and moves one byte at a time.
pub fn Heap.make_room(edit self, size: Int, edit region: [u8], pinned: [Block]) -> List<Move> {
  live = Set.of(@live)
  if oldest(pinned.filter(pin => not live.has(pin))) is some(block) {
    fail Refusal.pin_not_allocated(block)
  }

  if size == 0 { return [] }
  holes = @holes()
  var best: (Int, Int, Int)? = none, largest = 0
  for i, first in holes {
    pins = pinned.filter(pin => pin.size > 0 and pin.offset > first.offset)
    var free = 0
    for last in holes[i..] {
      if pins.any(pin => pin.offset < last.offset) { break }
      free += last.size
      largest = max(largest, free)
      stretch = (last.end() - first.offset - free, Int(first.offset), last.end())
      if free >= size and stretch <= (best else stretch) { best = stretch }
    }
  }

  (_, start, end) = best else fail Refusal.too_large(largest)
  var moves = List<Move>(), offset = start
  for was in @live.sorted_by(block => block.offset) {
    if was.size == 0 or not (start <= was.offset < end) { continue }
    for i in 0..was.size { region[offset + i] = region[was.offset + i] }
    moves.push(Move { was, now: Block { ..was, offset } })
    offset += was.size
  }

  moved = Map.of(moves, move => (move.was, move.now))
  @live = @live.map(block => moved.get(block) else block)
  moves
}

fn unit_name(request: Request) -> (Bool, Int) {
  (request.group is none, request.group else request.key)
}

pub const unplaced = -1

pub data Tuning { holes_per_zone: Int, short_line: Int, max_rounds: Int }

// An offset for each request in the queue, and the room that's left at the end of each hole.
pub data Layout { offsets: List<Int>, room: List<Int> }

// A group or a lone request, and its position in the queue.
pub data Unit { position: Int, sizes: List<Int> }

fn Unit.largest(self) -> Int { @sizes.max() else panic("a unit has a request") }

fn Layout.pack(edit self, units: [Unit], holes: [Span], zone: [Int]) {
  var current: Int? = none
  for unit in units {
    var used = List<Int>(), offsets = List<Int>()
    for size in unit.sizes {
      if not (current is some(last) and @room[last] >= size) {
        current = zone.first_where(hole => @room[hole] >= size)
      }

      hole = current else break
      offsets.push(if size == 0 { 0 } else { holes[hole].offset + holes[hole].size - @room[hole] })
      used.push(hole)
      @room[hole] -= size
    }

    if offsets.size == unit.sizes.size {
      for i, offset in offsets { @offsets[unit.position + i] = offset }
    } else {
      for i, hole in used { @room[hole] += unit.sizes[i] }
    }
  }
}

fn Layout.deal_round(edit self, round: Int, units: [Unit], holes: [Span], zone_list: [[Int]]) {
  demand = units.sum(unit => unit.sizes.sum())
  mean = demand / units.sum(unit => unit.sizes.size)
  supply = @room.filter(bytes => bytes >= mean).sum()
  var next = 0, offered = 0, dealt = 0
  for zone in zone_list {
    offered += zone.map(hole => @room[hole]).filter(bytes => bytes >= mean).sum()
    due: i128 = if round > 0 and 0 < supply < demand { offered * demand / supply } else { offered }
    first = next
    while next < units.size and dealt < due {
      dealt += units[next].sizes.sum()
      next += 1
    }

    @pack(units[first..next], holes, zone)
  }
}

// allow(may-not-terminate): the limit is at least the mean, so each call has fewer units
fn tiers_of(units: [Unit], peaks: [Int]) -> List<List<Unit>> {
  if units.is_empty() { return [] }
  mean = units.sum(unit => unit.largest() * unit.sizes.size) / units.sum(unit => unit.sizes.size)
  limit = peaks.filter(peak => peak >= mean).sorted()[0]
  var tiers = tiers_of(units.filter(unit => unit.largest() > limit), peaks)
  tiers.push(units.filter(unit => unit.largest() <= limit))
  tiers
}

pub fn place(holes: [Span], units: [Unit], tuning: Tuning) -> Layout {
  count = units.sum(unit => unit.sizes.size)
  sizes = holes.map(hole => Int(hole.size))
  everywhere = List.filled_by(holes.size, hole => hole)
  var layout = Layout { offsets: List.filled(count, unplaced), room: copy sizes }
  if holes.size <= tuning.holes_per_zone or count <= tuning.short_line {
    layout.pack(units, holes, everywhere)
    return layout
  }

  zone_list = everywhere.chunks(tuning.holes_per_zone).list()
  peaks = zone_list.filter_map(zone => zone.map(hole => sizes[hole]).max())
  free = sizes.sum()
  hopeful = units.filter(unit => unit.sizes.sum() <= free and peaks.any(n => n >= unit.largest()))
  for tier in tiers_of(hopeful, peaks) {
    var waiting = copy tier
    for round in 0..tuning.max_rounds {
      before = waiting.sum(unit => unit.sizes.size)
      if before <= tuning.short_line { break }
      layout.deal_round(round, waiting, holes, zone_list)
      waiting.retain(unit => layout.offsets[unit.position] == unplaced)
      waiting.retain(unit => layout.room.any(bytes => bytes >= unit.largest()))
      if round > 0 and 16 * waiting.sum(unit => unit.sizes.size) > 15 * before { break }
    }

    layout.pack(waiting, holes, everywhere)
  }

  layout
}
