// Says where each block of a recording is, before and after it's moved.
//
// A tile is a run of frames that fits in the scratch area, and a block is a tile's length of one
// track. The buffer is divided into slots of one block each. A track seldom starts on a slot's
// edge, so its blocks begin a little way into it, at the first edge. Each block then moves straight
// to its final place, and the tracks never have to be shifted afterward.
//
// The tiles are shared out among parts, which run side by side. The blocks miss some samples from
// the first tile of each part, and from the ragged end after the last tile. Those frames are the
// seams, which are saved before the blocks move and written afterward.

import ./recordings { Recording }

// Each part costs a tile of scratch for its seam, and a few cores are enough to keep memory busy.
const max_parts = 16
const min_part_tiles = 8

pub type Count = Size where it > 0

// A pair of an interleaved channel and a planar track that have the same samples.
pub data Link { channel: Size, track: Size }

// The block of one link that begins in one tile.
pub data Block { tile: Size, link: Size }

pub data Seam { start: Size, frames: Size }

// Blocks have the planar side's samples, which are never the wider ones.
pub data Grid {
  interleaved: Recording,
  planar: Recording,
  links: List<Link>,
  tile_frames: Count,
  tiles: Size,
  part_tiles: Count,
}

pub fn Grid.new(
  interleaved: Recording,
  planar: Recording,
  take links: List<Link>,
  tile_size: Count,
) -> Grid {
  require interleaved.frames == planar.frames, planar.sample.width <= interleaved.sample.width

  tile_frames = max(min(tile_size / interleaved.frame_size(), planar.frames), 1)

  // A block can reach almost a tile past its own, so the last whole tile is left to the ragged end.
  tiles = max(planar.frames / tile_frames - 1, 0)

  // Rounding up makes each part start on a slot's edge, even when the two widths differ.
  part_tiles = max(tiles.ceil_div(max_parts), min_part_tiles).round_up(planar.sample.width)
  Grid { interleaved, planar, links, tile_frames, tiles, part_tiles }
}

pub fn Grid.tile_size(self) -> Size { @tile_frames * @interleaved.frame_size() }
pub fn Grid.block_size(self) -> Size { @tile_frames * @planar.sample.width }
pub fn Grid.part_size(self) -> Size { @part_tiles * @tile_size() }

pub fn Grid.seams(self) -> List<Seam> {
  var seams = List<Seam>()
  for tile in 0..@tiles by @part_tiles {
    seams.push(Seam { start: tile * @tile_frames, frames: @tile_frames })
  }

  end = @tiles * @tile_frames
  seams.push(Seam { start: end, frames: @planar.frames - end })
  seams
}

// In the planar layout, a track's blocks are in consecutive slots, from this one on.
fn Grid.first_slot(self, track: Size) -> Size { (track * @planar.frames).ceil_div(@tile_frames) }

// The number of a track's samples that come before its first block.
pub fn Grid.lead(self, track: Size) -> Size {
  @first_slot(track) * @tile_frames - track * @planar.frames
}

pub fn Grid.planar_slot(self, block: Block) -> Size {
  @first_slot(@links[block.link].track) + block.tile
}

// This is only for a grid whose links are in the order of their tracks, with none left out.
pub fn Grid.planar_block(self, slot: Size) -> Block? {
  link = slot * @tile_frames / @planar.frames
  tile = slot - @first_slot(link)
  if tile < @tiles { Block { tile, link } } else { none }
}

// In the tiled layout, blocks are in the order of their tiles, packed at the start of their part.
pub fn Grid.tiled_slot(self, block: Block) -> Size {
  part = block.tile / @part_tiles
  part * @part_slots() + block.tile % @part_tiles * @links.size + block.link
}

pub fn Grid.tiled_block(self, slot: Size) -> Block? {
  (part, offset) = (slot / @part_slots(), slot % @part_slots())
  tile = part * @part_tiles + offset / @links.size
  if offset >= @part_tiles * @links.size or tile >= @tiles { return none }
  Block { tile, link: offset % @links.size }
}

fn Grid.part_slots(self) -> Size { @part_size() / @block_size() }
