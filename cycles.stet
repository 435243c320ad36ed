// Rearranges blocks of a buffer, with one spare block and up to two bits for each slot.

import bitset { BitSet }
import ./fetch { line_size, streams }

// Fills each of the first slot_count slots with the block that began in the slot that source_of
// names, or leaves it unspecified if that's none. No two slots may name the same source, but a
// source may lie past slot_count. A block has size bytes, and offset_of says where a slot's are.
// Every slot that's filled, and every source, has to lie inside the buffer and apart from the
// others.
pub fn move_blocks(
  edit buffer: [u8],
  slot_count: Size,
  size: Size,
  offset_of: fn(Size) -> Size,
  source_of: fn(Size) -> Size?,
) {
  var sources = BitSet.new(), filled = BitSet.new()
  for slot in 0..slot_count {
    if source_of(slot) is some(source) and not sources.add(source) {
      panic("a block is wanted twice")
    }
  }

  // A slot whose block nobody wants can be filled at once. That frees its source, and so on.
  var queue = Queue { size }
  for start in 0..slot_count {
    if sources.has(start) { continue }

    var slot: Size = start, to = offset_of(start)
    while slot < slot_count and source_of(slot) is some(source) {
      from = offset_of(source)
      queue.add(edit buffer, Move { from, to })
      filled.add(slot)
      (slot, to) = (source, from)
    }
  }

  queue.finish(edit buffer)

  // The slots that are left form cycles.
  move_cycles(edit buffer, slot_count, size, offset_of, source_of, filled)
}

// Does the same when each of the slots is the source of one of them. There are only cycles then, so
// it saves the search for chains, and a bit for each slot.
pub fn permute_blocks(
  edit buffer: [u8],
  slot_count: Size,
  size: Size,
  offset_of: fn(Size) -> Size,
  source_of: fn(Size) -> Size?,
) {
  move_cycles(edit buffer, slot_count, size, offset_of, source_of, BitSet.new())
}

// Each cycle is opened by setting its first block aside.
fn move_cycles(
  edit buffer: [u8],
  slot_count: Size,
  size: Size,
  offset_of: fn(Size) -> Size,
  source_of: fn(Size) -> Size?,
  take filled: BitSet,
) {
  var queue = Queue { size }, spare = List<u8>()
  for start in 0..slot_count {
    if filled.has(start) or source_of(start) is none or source_of(start) == start { continue }

    var slot: Size = start, to = offset_of(start)
    spare.clear()
    spare.extend(buffer[to..][..size])
    loop {
      source = source_of(slot) else panic("each slot of a cycle has a source")
      if not filled.add(slot) { panic("a block is wanted twice") }
      if source == start { break }
      from = offset_of(source)
      queue.add(edit buffer, Move { from, to })
      (slot, to) = (source, from)
    }

    queue.finish(edit buffer)
    buffer[to..][..size].copy_from(spare)
  }
}

// The offsets that a block is copied from and to.
data Move { from: Size, to: Size }

const no_move = Move { from: 0, to: 0 }

// Makes each move a few moves late, so that there's time to fetch its block. The oldest is first.
type Queue { size: Size, moves: [Move; streams] = [no_move; streams] }

// Makes the oldest move, and meanwhile fetches the next piece of each block that's waiting.
simd fn Queue.add(edit self, edit buffer: [u8], move: Move) {
  (Move { from, to }, size) = (@moves[0], @size)
  for i in 0..streams - 1 { @moves[i] = @moves[i + 1] }
  @moves[streams - 1] = move

  piece_size = size.ceil_div(streams)
  var pieces = [0; streams]
  for i in 0..streams { pieces[i] = @moves[i].from + (streams - 1 - i) * piece_size }
  buffer.prefetch(@moves[0].from + size - 1)

  steps = if from == to { 0 } else { size / (streams * line_size) }
  for step in 0..steps {
    for i in 0..streams {
      buffer.prefetch(pieces[i] + step * line_size)
      at = (step * streams + i) * line_size
      copy_line(edit buffer, from + at, to + at)
    }
  }

  for at in steps * line_size..piece_size by line_size {
    for i in 0..streams { buffer.prefetch(pieces[i] + at) }
  }

  if from == to { return }
  if size < line_size { return buffer.copy_items(from, to, size) }

  // The last line may overlap the one before it.
  for next in steps * streams * line_size..size by line_size {
    at = min(next, size - line_size)
    copy_line(edit buffer, from + at, to + at)
  }
}

fn Queue.finish(edit self, edit buffer: [u8]) {
  for _ in 0..streams { @add(edit buffer, no_move) }
}

inline fn copy_line(edit buffer: [u8], from: Size, to: Size) {
  var line = [u8(0); line_size]
  for k in 0..line_size { line[k] = buffer[from..][..line_size][k] }
  for k in 0..line_size { buffer[to..][..line_size][k] = line[k] }
}
