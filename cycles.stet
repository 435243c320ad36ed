// Rearranges blocks of a buffer, with one spare block and two bits for each slot.

import bitset { BitSet }

const line_size = 64

// Fills each of the first slot_count slots with the block that began in the slot that source_of
// names, or leaves it unspecified if that's none. No two slots may name the same source, but a
// source may lie past slot_count. A block has size bytes, and offset_of says where a slot's are.
// Every slot that's filled, and every source, has to lie inside the buffer and apart from the
// others.
pub fn move_blocks(
  edit buffer: [u8],
  slot_count: Size,
  size: Size,
  offset_of: fn(Size) -> Size,
  source_of: fn(Size) -> Size?,
) {
  var sources = BitSet.new(), filled = BitSet.new()
  for slot in 0..slot_count {
    if source_of(slot) is some(source) and not sources.add(source) {
      panic("a block is wanted twice")
    }
  }

  // A slot whose block nobody wants can be filled at once. That frees its source, and so on.
  for start in 0..slot_count {
    if not sources.has(start) {
      _ = follow(edit buffer, edit filled, start, slot_count, size, offset_of, source_of)
    }
  }

  // The slots that are left form cycles, and each is opened by setting its first block aside.
  var spare = List<u8>()
  for start in 0..slot_count {
    if filled.has(start) or source_of(start) is none or source_of(start) == start { continue }

    spare.clear()
    spare.extend(buffer[offset_of(start)..][..size])
    last = follow(edit buffer, edit filled, start, slot_count, size, offset_of, source_of)
    buffer[last..][..size].copy_from(spare)
  }
}

// Fills start from its source, and that from its own, until a slot has no source or start is its
// source. Returns that slot's offset.
inline fn follow(
  edit buffer: [u8],
  edit filled: BitSet,
  start: Size,
  slot_count: Size,
  size: Size,
  offset_of: fn(Size) -> Size,
  source_of: fn(Size) -> Size?,
) -> Size {
  var to = offset_of(start), next = source_of(start)
  filled.add(start)
  while next is some(source) and source != start {
    next = if source < slot_count { source_of(source) } else { none }
    from = offset_of(source)
    copy_block(edit buffer, from, to, size, offset_of(next else source))
    filled.add(source)
    to = from
  }

  to
}

// A core spends most of a move waiting for memory, so it asks for the upcoming block as it goes.
simd fn copy_block(edit buffer: [u8], from: Size, to: Size, size: Size, upcoming: Size) {
  require from + size <= buffer.size, to + size <= buffer.size

  buffer.prefetch(upcoming + size - 1)
  if size < line_size { return buffer.copy_items(from, to, size) }

  for line in 0..size / line_size {
    buffer.prefetch(upcoming + line * line_size)
    copy_line(edit buffer, from + line * line_size, to + line * line_size)
  }

  copy_line(edit buffer, from + size - line_size, to + size - line_size)
}

inline fn copy_line(edit buffer: [u8], from: Size, to: Size) {
  var line = [u8(0); line_size]
  for k in 0..line_size { line[k] = buffer[from..][..line_size][k] }
  for k in 0..line_size { buffer[to..][..line_size][k] = line[k] }
}
