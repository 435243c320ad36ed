// Rearranges blocks of a buffer, with one spare block and two bits for each slot.

import bitset { BitSet }

// Fills each of the first slot_count slots with the block that began in the slot that source_of
// names, or leaves it unspecified if that's none. No two slots may name the same source, but a
// source may lie past slot_count. A block has size bytes, and offset_of says where a slot's are.
// Every slot that's filled, and every source, has to lie inside the buffer and apart from the
// others.
pub fn move_blocks(
  edit buffer: [u8],
  slot_count: Size,
  size: Size,
  offset_of: fn(Size) -> Size,
  source_of: fn(Size) -> Size?,
) {
  var sources = BitSet.new(), filled = BitSet.new()
  for slot in 0..slot_count {
    if source_of(slot) is some(source) and not sources.add(source) {
      panic("a block is wanted twice")
    }
  }

  // A slot whose block nobody wants can be filled at once. That frees its source, and so on.
  for start in 0..slot_count {
    if sources.has(start) { continue }

    var slot: Size = start
    while slot < slot_count and source_of(slot) is some(source) {
      buffer.copy_items(offset_of(source), offset_of(slot), size)
      filled.add(slot)
      slot = source
    }
  }

  // The slots that are left form cycles, and each is opened by setting its first block aside.
  var spare = List<u8>()
  for start in 0..slot_count {
    if filled.has(start) or source_of(start) is none or source_of(start) == start { continue }

    spare.clear()
    spare.extend(buffer[offset_of(start)..][..size])
    var slot: Size = start
    loop {
      source = source_of(slot) else panic("each slot of a cycle has a source")
      filled.add(slot)
      if source == start { break }
      buffer.copy_items(offset_of(source), offset_of(slot), size)
      slot = source
    }

    buffer[offset_of(slot)..][..size].copy_from(spare)
  }
}
