// Rearranges blocks of a buffer, with one spare block and up to two bits for each slot to fill.

part proofs/cycles

import bitset { BitSet }
import ./fetch { line_size, streams }

// Says where a buffer's slots are, and which block each of the first slot_count is to get.
pub trait Route {
  spec is_valid(self) -> Bool

  spec slots(self) -> Slots
    require @is_valid()

  block_size(self) -> Size
    proved require @is_valid()
    claim result == @slots().size

  slot_count(self) -> Size
    proved require @is_valid()
    claim result == @slots().sources.size

  offset_of(self, slot: Size) -> Size
    proved require @is_valid(), slot < @slots().offsets.size
    claim result == @slots().offsets[slot]

  source_of(self, slot: Size) -> Size?
    proved require @is_valid(), slot < @slots().sources.size
    claim @slots().sources[slot] == if result is some(source) { Int(source) } else { -1 }
}

// A whole route, for claims. A source of -1 stands for none.
pub spec data Slots { size: Int, offsets: List<Int>, sources: List<Int> }

pub spec fn Slots.block(self, bytes: [u8], slot: Int) -> [u8] {
  opaque

  if 0 <= slot < @offsets.size and 0 <= @offsets[slot] <= @offsets[slot] + @size <= bytes.size {
    bytes[@offsets[slot]..@offsets[slot] + @size]
  } else {
    []
  }
}

// The slots lie inside the buffer and apart, and no two have the same source.
pub spec fn Slots.fit(self, buffer_size: Int) -> Bool {
  0 < @size <= 1 << 48
    and @sources.size <= @offsets.size <= 1 << 48
    and (every slot, offset in @offsets {
      0 <= offset <= buffer_size - @size
        and every other in 0..slot { @offsets[other] + @size <= offset }
    })
    and every slot, source in @sources {
      -1 <= source < @offsets.size
        and every other in 0..slot { source == -1 or @sources[other] != source }
    }
}

// Each slot that has a source now has that slot's block, and no byte outside a slot has changed.
pub spec fn Slots.are_filled(self, before: [u8], after: [u8]) -> Bool {
  @keep_the_rest(before, after) and every slot, source in @sources {
    source == -1 or @block(after, slot) == @block(before, source)
  }
}

pub spec fn Slots.keep_the_rest(self, before: [u8], after: [u8]) -> Bool {
  after.size == before.size and every at in 0..after.size {
    after[at] == before[at] or any offset in @offsets { 0 <= at - offset < @size }
  }
}

// Fills each of the route's first slot_count slots with the block that began in its source, or
// leaves it unspecified if that's none. A source may lie past slot_count.
pub fn move_blocks(edit buffer: [u8], route: any Route) {
  spec slots = route.slots()
  proved require route.is_valid(), slots.fit(buffer.size)
  claim never panics
  claim terminates
  claim slots.are_filled(old buffer, buffer)

  (slot_count, size) = (route.slot_count(), route.block_size())
  var sources = BitSet.new(), filled = BitSet.new()
  for slot in 0..slot_count {
    // A set takes a bit for each number up to its largest, and there may be far more slots than
    // those that get filled.
    invariant every other: Int {
      sources.has(other) == (0 <= other < slot_count and slots.sources[..slot].has(other))
    }

    if route.source_of(slot) is some(source) and source < slot_count and not sources.add(source) {
      panic("a block is wanted twice")
    }
  }

  // A slot whose block nobody wants can be filled at once. That frees its source, and so on.
  var queue = Queue { size }
  for start in 0..slot_count {
    invariant slots.have(filled, old buffer, queue.settled(buffer))
    invariant slots.are_chains(filled, -1)
    invariant every other in 0..slot_count {
      sources.has(other) or filled.has(other) == (other < start and slots.sources[other] >= 0)
    }

    if sources.has(start) { continue }

    var slot: Size = start, to = route.offset_of(start)
    while slot < slot_count and route.source_of(slot) is some(source) {
      decreases slots.waiting(filled, slot_count)

      // The queue runs late, so this is about the buffer as it will be when that has caught up.
      invariant slots.have(filled, old buffer, queue.settled(buffer))
      invariant slots.are_chains(filled, slot)
      invariant slot < slots.offsets.size
        and to == slots.offsets[slot]
        and slots.is_free(filled, slot)
      invariant slot == start or slot >= slot_count or sources.has(slot)
      invariant every other in 0..slot_count {
        sources.has(other)
          or filled.has(other)
            == ((other < start or (other == start and slot != start)) and slots.sources[other] >= 0)
      }

      from = route.offset_of(source)
      spec (was_filled, before) = (filled, queue.settled(buffer))
      queue.add(edit buffer, Move { from, to })
      filled.add(slot)
      proof fewer_are_waiting(slots, was_filled, filled, slot, slot_count)
      proof move_fills(slots, was_filled, filled, old buffer, before, slot)
      (slot, to) = (source, from)
    }
  }

  queue.finish(edit buffer)

  // The slots that are left form cycles.
  proof only_cycles_are_left(slots, filled)
  move_cycles(edit buffer, route, filled, proof_only(old buffer))
}

// Does the same when each of the slots is the source of one of them. There are only cycles then, so
// it saves the search for chains, and a bit for each slot.
pub fn permute_blocks(edit buffer: [u8], route: any Route) {
  spec slots = route.slots()
  proved require route.is_valid(), slots.fit(buffer.size)
  proved require every source in slots.sources { 0 <= source < slots.sources.size }
  claim never panics
  claim terminates
  claim slots.are_filled(old buffer, buffer)

  move_cycles(edit buffer, route, BitSet.new(), proof_only(buffer))
}

// Each cycle is opened by setting its first block aside.
fn move_cycles(
  edit buffer: [u8],
  route: any Route,
  take filled: BitSet,
  original: ProofOnly<List<u8>>,
) {
  spec slots = route.slots()
  proved require route.is_valid(), slots.fit(buffer.size)
  proved require slots.have(filled, original, buffer), slots.are_cycles(filled, -1)
  claim never panics
  claim terminates
  claim slots.are_filled(original, buffer)

  (slot_count, size) = (route.slot_count(), route.block_size())
  var queue = Queue { size }, spare = List<u8>()
  for start in 0..slot_count {
    invariant queue.is_empty() and queue.size == size
    invariant slots.have(filled, original, buffer) and slots.are_cycles(filled, -1)
    invariant every other in 0..start {
      not slots.is_waiting(filled, other) or slots.sources[other] == other
    }

    if filled.has(start) or route.source_of(start) is none or route.source_of(start) == start {
      continue
    }

    var slot: Size = start, to = route.offset_of(start)
    spare.clear()
    spare.extend(buffer[to..][..size])
    prove spare == slots.block(original, start) by { unfold slots.block(buffer, start) }
    loop {
      decreases slots.waiting(filled, slot_count)
      invariant queue.fits(buffer.size) and queue.size == size
      invariant slots.have(filled, original, queue.settled(buffer))
        and slots.are_cycles(filled, start)
      invariant slots.is_waiting(filled, slot) and to == slots.offsets[slot]
      invariant slot == start or (filled.has(start) and slots.is_free(filled, slot))
      invariant every other in 0..start {
        not slots.is_waiting(filled, other) or slots.sources[other] == other
      }

      spec (was_filled, before) = (filled, queue.settled(buffer))
      source = route.source_of(slot) else panic("each slot of a cycle has a source")
      if not filled.add(slot) { panic("a block is wanted twice") }
      proof fewer_are_waiting(slots, was_filled, filled, slot, slot_count)
      if source == start {
        queue.finish(edit buffer)
        buffer[to..][..size].copy_from(spare)
        proof write_fills(slots, was_filled, filled, original, before, buffer, slot)
        break
      }

      from = route.offset_of(source)
      queue.add(edit buffer, Move { from, to })
      proof move_fills(slots, was_filled, filled, original, before, slot)
      (slot, to) = (source, from)
    }
  }
}

// The offsets that a block is copied from and to.
data Move { from: Size, to: Size }

const no_move = Move { from: 0, to: 0 }

// Makes each move a few moves late, so that there's time to fetch its block. The oldest is first.
type Queue { size: Size, moves: [Move; streams] = [no_move; streams] }

// Makes the oldest move, and meanwhile fetches the next piece of each block that's waiting.
simd fn Queue.add(edit self, edit buffer: [u8], move: Move) {
  proved require @fits(buffer.size), move.fits(@size, buffer.size)
  claim never panics
  claim @size == old @size and @moves == (old @moves)[1..] + [move]
  claim buffer == (old @moves)[0].made(old buffer, @size)
  claim @fits(buffer.size) and @settled(buffer) == move.made((old self).settled(old buffer), @size)

  (Move { from, to }, size) = (@moves[0], @size)
  for i in 0..streams - 1 { @moves[i] = @moves[i + 1] }
  @moves[streams - 1] = move

  piece_size = size.ceil_div(streams)
  var pieces = [0; streams]
  for i in 0..streams { pieces[i] = @moves[i].from + (streams - 1 - i) * piece_size }
  buffer.prefetch(@moves[0].from + size - 1)

  steps = if from == to { 0 } else { size / (streams * line_size) }
  for step in 0..steps {
    invariant is_copied(old buffer, buffer, from, to, step * streams * line_size)

    for i in 0..streams {
      invariant is_copied(old buffer, buffer, from, to, (step * streams + i) * line_size)

      buffer.prefetch(pieces[i] +% step * line_size)
      at = (step * streams + i) * line_size
      copy_line(edit buffer, from + at, to + at)
    }
  }

  for at in steps * line_size..piece_size by line_size {
    for i in 0..streams { buffer.prefetch(pieces[i] +% at) }
  }

  if from == to { return }
  if size < line_size { return buffer.copy_items(from, to, size) }

  // The last line may overlap the one before it.
  for next in steps * streams * line_size..size by line_size {
    invariant is_copied(old buffer, buffer, from, to, min(next, size))

    at = min(next, size - line_size)
    copy_line(edit buffer, from + at, to + at)
  }
}

fn Queue.finish(edit self, edit buffer: [u8]) {
  proved require @fits(buffer.size)
  claim never panics
  claim @size == old @size and @is_empty() and buffer == (old self).settled(old buffer)

  for done in 0..streams {
    invariant every i in streams - done..streams { @moves[i] == no_move }

    @add(edit buffer, no_move)
  }
}

inline fn copy_line(edit buffer: [u8], from: Size, to: Size) {
  proved require max(from, to) + line_size <= buffer.size
  claim never panics
  claim every at in 0..buffer.size {
    buffer[at] == (old buffer)[if 0 <= at - to < line_size { at - to + from } else { at }]
  }

  var line = [u8(0); line_size]
  for k in 0..line_size { line[k] = buffer[from..][..line_size][k] }
  for k in 0..line_size { buffer[to..][..line_size][k] = line[k] }
}
