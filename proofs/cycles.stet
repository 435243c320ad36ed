part of cycles

// The filled slots have their sources' blocks, and the others still have their own.
spec fn Slots.have(self, filled: BitSet, original: [u8], now: [u8]) -> Bool {
  @keep_the_rest(original, now) and every slot in 0..@offsets.size {
    if is_in(filled, slot) {
      @has_source(slot) and @block(now, slot) == @block(original, @sources[slot])
    } else {
      @block(now, slot) == @block(original, slot)
    }
  }
}

spec fn is_in(set: BitSet, slot: Int) -> Bool { 0 <= slot <= 1 << 56 and set.has(slot) }

spec fn Slots.has_source(self, slot: Int) -> Bool {
  0 <= slot < @sources.size and @sources[slot] >= 0
}

spec fn Slots.is_waiting(self, filled: BitSet, slot: Int) -> Bool {
  @has_source(slot) and not is_in(filled, slot)
}

// The number of slots before end that are waiting.
spec fn Slots.waiting(self, filled: BitSet, end: Int) -> Int {
  opaque

  decreases end
  claim result >= 0

  if end <= 0 { return 0 }
  @waiting(filled, end - 1) + if @is_waiting(filled, end - 1) { 1 } else { 0 }
}

proof fn fewer_are_waiting(slots: Slots, was_filled: BitSet, filled: BitSet, slot: Int, end: Int) {
  require slots.is_waiting(was_filled, slot), 0 <= end
  require every other in 0..end {
    is_in(filled, other) == (other == slot or is_in(was_filled, other))
  }

  decreases end
  claim slots.waiting(filled, end)
    == slots.waiting(was_filled, end) - if slot < end { 1 } else { 0 }

  if end > 0 { fewer_are_waiting(slots, was_filled, filled, slot, end - 1) }
}

// The slot hasn't been filled, and nobody is waiting for its block.
spec fn Slots.is_free(self, filled: BitSet, slot: Int) -> Bool {
  not is_in(filled, slot)
    and every other, source in @sources { source != slot or is_in(filled, other) }
}

// No block was overwritten before it was moved, and only the chain at next has been left
// unfinished.
spec fn Slots.are_chains(self, filled: BitSet, next: Int) -> Bool {
  every slot, source in @sources {
    if is_in(filled, slot) {
      source == next or not @is_waiting(filled, source)
    } else {
      not is_in(filled, source)
    }
  }
}

// Each slot that's waiting leads on to another, or back to the one that was set aside.
spec fn Slots.are_cycles(self, filled: BitSet, start: Int) -> Bool {
  every slot, source in @sources {
    if @is_waiting(filled, slot) { source == start or @is_waiting(filled, source) }
  }
}

// Each waiting slot is wanted by a different waiting slot, so between them they want no others.
proof fn only_cycles_are_left(slots: Slots, filled: BitSet) {
  require slots.are_chains(filled, -1)
  require every slot in 0..slots.sources.size {
    if slots.is_waiting(filled, slot) { slots.sources.has(slot) }
  }

  claim slots.are_cycles(filled, -1)

  waiting = range_list(0, slots.sources.size).filter(slot => slots.is_waiting(filled, slot))
  prove every slot in waiting { waiting.has(slots.wanted_by(slot)) }
  pigeonhole(waiting, slot => slots.wanted_by(slot), waiting)
}

spec fn Slots.wanted_by(self, slot: Int) -> Int {
  opaque

  claim if @sources.has(slot) { 0 <= result < @sources.size and @sources[result] == slot }

  @sources.find_where(source => source == slot) else 0
}

proof fn move_fills(
  slots: Slots,
  was_filled: BitSet,
  filled: BitSet,
  original: [u8],
  before: [u8],
  slot: Int,
) {
  require slots.fit(before.size), before.size <= 1 << 48, slots.has_source(slot)

  spec source = slots.sources[slot]
  spec after =
    Move { from: slots.offsets[source], to: slots.offsets[slot] }.made(before, slots.size)

  require slots.have(was_filled, original, before), not is_in(was_filled, source), source != slot
  require every other: Int {
    is_in(filled, other) == (other == slot or is_in(was_filled, other))
  }

  claim slots.have(filled, original, after)
}

proof fn write_fills(
  slots: Slots,
  was_filled: BitSet,
  filled: BitSet,
  original: [u8],
  before: [u8],
  after: [u8],
  slot: Int,
) {
  require slots.fit(before.size), slots.has_source(slot), slots.have(was_filled, original, before)

  spec to = slots.offsets[slot]

  require after
    == before[..to] + slots.block(original, slots.sources[slot]) + before[to + slots.size..]
  require every other: Int {
    is_in(filled, other) == (other == slot or is_in(was_filled, other))
  }

  claim slots.have(filled, original, after)
}

spec fn Move.fits(self, size: Int, buffer_size: Int) -> Bool {
  0 <= size <= 1 << 48
    and max(@from, @to) <= buffer_size
    and (@from == @to or (max(@from, @to) + size <= buffer_size and (@from - @to).abs() >= size))
}

// The bytes after the move has been made.
spec fn Move.made(self, bytes: [u8], size: Int) -> [u8] {
  opaque

  claim result.size == bytes.size
  claim if @from == @to { result == bytes }

  if @from == @to or not @fits(size, bytes.size) { return bytes }
  bytes[..@to] + bytes[@from..@from + size] + bytes[@to + size..]
}

spec fn is_copied(before: [u8], after: [u8], from: Int, to: Int, size: Int) -> Bool {
  after.size == before.size and every at in 0..after.size {
    after[at] == before.get(if 0 <= at - to < size { at - to + from } else { at })
  }
}

spec fn Queue.fits(self, buffer_size: Int) -> Bool {
  every move in @moves { move.fits(@size, buffer_size) }
}

spec fn Queue.is_empty(self) -> Bool {
  every move in @moves { move == no_move }
}

// The bytes as they'll be once every move in the queue has been made.
spec fn Queue.settled(self, bytes: [u8]) -> [u8] {
  claim result.size == bytes.size
  claim if @is_empty() { result == bytes }

  var now = bytes
  for i in 0..streams { now = @moves[i].made(now, @size) }
  now
}
