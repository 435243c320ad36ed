// Describes the buffer partway through a change of layout, in terms of its bytes before and after.
// Separating goes forward through these states, and interleaving goes back through the same ones.

part stages

import ../grid { Direction, Grid, Tile, Turn, held_area, parts, quarters }
import ../model { cell, resized }

// The whole recording in each layout. One is what the buffer starts with, and the other is its
// goal.
pub spec data Audio { grid: Grid, direction: Direction, frames: List<u8>, tracks: List<u8> }

pub spec fn Audio.is_for(self, grid: Grid, direction: Direction) -> Bool {
  identical(@grid, grid) and @direction == direction and @is_valid()
}

pub spec fn Audio.is_valid(self) -> Bool {
  @grid.is_sound()
    and @grid.suits(@direction)
    and @frames.size == @grid.interleaved.size()
    and @tracks.size == @grid.planar.size()
    and @agrees()
}

pub spec fn Audio.in_frames(self, bytes: [u8], channel: Int, frame: Int) -> Int {
  cell(bytes, @grid.interleaved.channels, @grid.interleaved.sample.width, frame, channel)
}

pub spec fn Audio.in_tracks(self, bytes: [u8], channel: Int, frame: Int) -> Int {
  cell(bytes, @grid.planar.frames, @grid.planar.sample.width, @grid.track_of(channel), frame)
}

pub spec fn Audio.agrees(self) -> Bool {
  opaque

  every channel: Size {
    every frame in 0..@grid.planar.frames {
      if @grid.is_kept(channel) { @agrees_at(channel, frame) }
    }
  }
}

pub spec fn Audio.agrees_at(self, channel: Int, frame: Int) -> Bool {
  (interleaved, planar) = (@grid.interleaved.sample, @grid.planar.sample)
  (in_frames, in_tracks) =
    (@in_frames(@frames, channel, frame), @in_tracks(@tracks, channel, frame))
  match @direction {
    :separating => in_tracks == resized(in_frames, interleaved, planar)
    :interleaving => in_frames == resized(in_tracks, planar, interleaved)
  }
}

pub proof fn Audio.sizes_fit(self) {
  require @is_valid()
  claim max(@frames.size, @tracks.size) == @grid.shape().size() and @grid.shape().size() <= 1 << 48

  shape = @grid.shape()
  multiply_both_sides(@grid.interleaved.frame_size(), shape.covered * shape.width, shape.frames)
  mul_monotonic(
    min(shape.covered, shape.tracks),
    max(shape.covered, shape.tracks),
    shape.frames * shape.width,
  )
}

// Both ranges exist, and have the same bytes.
pub spec fn holds(bytes: [u8], at: Int, model: [u8], model_at: Int, size: Int) -> Bool {
  0 <= size
    and 0 <= at <= bytes.size - size
    and 0 <= model_at <= model.size - size
    and bytes[at..at + size] == model[model_at..model_at + size]
}

// An area has the first size bytes of a block.
pub spec fn Audio.has_block(
  self,
  bytes: [u8],
  part: Int,
  channel: Int,
  time: Int,
  size: Int,
) -> Bool {
  holds(
    bytes,
    @grid.offset_of(@grid.turn_of(part, channel, time)),
    @tracks,
    @grid.home_of(part, channel, time),
    size,
  )
}

pub spec fn Audio.has_blocks(self, bytes: [u8], part: Int, area: Int, end: Int) -> Bool {
  every channel: Size {
    every time in 0..end {
      if @grid.is_kept(channel) and @grid.area_of(@grid.turn_of(part, channel, time)) == area {
        @has_block(bytes, part, channel, time, @grid.shape().block_size())
      }
    }
  }
}

// From this offset on, an area has what the interleaved recording has there.
pub spec fn Audio.has_tiles(self, bytes: [u8], part: Int, area: Int, from: Int) -> Bool {
  holds(bytes, from, @frames, @grid.area_start(area, part) + from, bytes.size - from)
}

// An area, or the front of it, has the blocks from before a time, and the tiles from then on.
pub spec fn Audio.is_at(self, bytes: [u8], part: Int, area: Int, time: Int) -> Bool {
  opaque

  @grid.room(area, time) <= bytes.size <= 1 << 48
    and @has_blocks(bytes, part, area, time)
    and if area < quarters { @has_tiles(bytes, part, area, @grid.room(area, time)) }
}

// It also has this many frames of each block that the tile parks there.
pub spec fn Audio.is_filling(self, bytes: [u8], tile: Tile, area: Int, frames: Int) -> Bool {
  opaque

  @is_at(bytes, tile.part, area, tile.time()) and every channel: Size {
    if @grid.is_parked_in(tile, channel, area) {
      @has_block(bytes, tile.part, channel, tile.time(), frames * @grid.planar.sample.width)
    }
  }
}

// The same of all of a part's areas, in the order that Tile.area gives.
pub spec fn Audio.are_filling(self, areas: [List<u8>], tile: Tile, frames: Int) -> Bool {
  areas.size == held_area + 1
    and every i, bytes in areas { @is_filling(bytes, tile, tile.area(i), frames) }
}

pub spec fn Audio.are_at(self, areas: [List<u8>], tile: Tile, time: Int) -> Bool {
  areas.size == held_area + 1
    and every i, bytes in areas { @is_at(bytes, tile.part, tile.area(i), time) }
}

pub proof fn Audio.filling_starts(self, bytes: [u8], tile: Tile, area: Int) {
  require @is_valid(), @grid.has_tile(tile), @is_at(bytes, tile.part, area, tile.time())
  claim @is_filling(bytes, tile, area, 0)

  prove every channel: Size {
    if @grid.is_parked_in(tile, channel, area) {
      @has_block(bytes, tile.part, channel, tile.time(), 0)
    }
  } by {
    @grid.block_is_safe(tile.part, channel, tile.time())
    @grid.home_is_inside(tile.part, channel, tile.time())
  }
}

// Once a tile's blocks are all there, any area but its own is at the next time.
pub proof fn Audio.filling_ends(self, bytes: [u8], tile: Tile, area: Int) {
  require @is_valid(), @grid.has_tile(tile), 0 <= area <= held_area, area != tile.quarter

  spec is_full = @is_filling(bytes, tile, area, @grid.tile_frames)
  claim is_full == @is_at(bytes, tile.part, area, tile.time() + 1)
  claim if is_full { @is_at(bytes, tile.part, area, tile.time()) }

  unfold @is_filling(bytes, tile, area, @grid.tile_frames)
}

// A tile's own region is cut where the tile starts. Its blocks are all in front of that.
pub proof fn Audio.own_area_is_cut(self, bytes: [u8], tile: Tile) {
  require @is_valid(), @grid.has_tile(tile), bytes.size == @grid.area_size(tile.quarter)

  spec (part, area, time, size) = (tile.part, tile.quarter, tile.time(), @grid.shape().tile_size())
  spec cut = tile.round * size
  claim 0 <= cut <= cut + size <= bytes.size <= 1 << 48
  claim @grid.area_start(area, part) + cut
    == @grid.first_frame(part, time) * @grid.interleaved.frame_size()
  claim 0 <= @grid.area_start(area, part) <= @frames.size - bytes.size
  claim @is_at(bytes, part, area, time)
    == (@is_at(bytes[..cut], part, area, time) and @has_tiles(bytes, part, area, cut))
  claim @is_at(bytes, part, area, time + 1)
    == (@is_filling(bytes[..cut], tile, area, @grid.tile_frames)
      and @has_tiles(bytes, part, area, cut + size))
  claim if @is_filling(bytes[..cut], tile, area, @grid.tile_frames) {
    @is_at(bytes[..cut], part, area, time)
  }

  @grid.tile_is_placed(tile)
  @grid.room_grows(area, time, time + 1)
  @grid.area_is_small(area)
  prove every channel: Size {
    every earlier in 0..time + 1 {
      if @grid.is_kept(channel) and @grid.area_of(@grid.turn_of(part, channel, earlier)) == area {
        @has_block(bytes, part, channel, earlier, @grid.shape().block_size())
          == @has_block(bytes[..cut], part, channel, earlier, @grid.shape().block_size())
      }
    }
  } by {
    @grid.block_is_safe(part, channel, earlier)
    @grid.room_grows(area, earlier, time)
  }

  prove @has_blocks(bytes, part, area, time) == @has_blocks(bytes[..cut], part, area, time)
}

// The areas are at a tile's time or the next, exactly when the same holds with its own area cut.
pub proof fn Audio.areas_are_cut(self, areas: [List<u8>], tile: Tile) {
  require @is_valid(),
    @grid.has_tile(tile),
    areas.size == held_area + 1,
    areas[0].size == @grid.area_size(tile.quarter)

  spec (part, area, time, size, own) =
    (tile.part, tile.quarter, tile.time(), @grid.shape().tile_size(), areas[0])
  spec (cut, full) = (tile.round * size, @grid.tile_frames)
  claim 0 <= cut <= cut + size <= own.size <= 1 << 48
  claim @grid.area_start(area, part) + cut
    == @grid.first_frame(part, time) * @grid.interleaved.frame_size()
  claim 0 <= @grid.area_start(area, part) <= @frames.size - own.size
    and size == full * @grid.interleaved.frame_size()
  claim @is_at(own, part, area, time)
    == (@is_at(own[..cut], part, area, time) and @has_tiles(own, part, area, cut))
  claim @is_at(own, part, area, time + 1)
    == (@is_filling(own[..cut], tile, area, full) and @has_tiles(own, part, area, cut + size))
  claim if @is_filling(own[..cut], tile, area, full) { @is_at(own[..cut], part, area, time) }
  claim every i in 1..areas.size {
    @is_filling(areas[i], tile, tile.area(i), full)
        == @is_at(areas[i], part, tile.area(i), time + 1)
      and if @is_filling(areas[i], tile, tile.area(i), full) {
        @is_at(areas[i], part, tile.area(i), time)
      }
  } by {
    @filling_ends(areas[i], tile, tile.area(i))
  }

  @own_area_is_cut(own, tile)
}

// The time after this many of a part's tiles have been converted.
pub spec fn Audio.time_after(self, steps: Int) -> Int {
  if @direction == :separating { steps } else { @grid.end_time() - steps }
}

// One of a part's areas is as it should be after this many tiles.
pub spec fn Audio.has_taken(self, bytes: [u8], part: Int, area: Int, steps: Int) -> Bool {
  opaque

  bytes.size == @grid.area_size(area) and @is_at(bytes, part, area, @time_after(steps))
}

pub spec fn Audio.have_taken(self, areas: [List<u8>], part: Int, steps: Int) -> Bool {
  areas.size == held_area + 1
    and @has_taken(areas[0], part, 0, steps)
    and @has_taken(areas[1], part, 1, steps)
    and @has_taken(areas[2], part, 2, steps)
    and @has_taken(areas[3], part, 3, steps)
    and @has_taken(areas[4], part, 4, steps)
    and @has_taken(areas[5], part, 5, steps)
    and @has_taken(areas[6], part, 6, steps)
    and @has_taken(areas[7], part, 7, steps)
    and @has_taken(areas[8], part, 8, steps)
}

// The first few parts have converted all their tiles, and the others haven't started. The bytes
// start where a region's rounds do, and each part has a share of this size.
pub spec fn Audio.shares_are_done(self, bytes: [u8], area: Int, size: Int, done: Int) -> Bool {
  @are_finished(bytes, area, size, done) and @are_waiting(bytes, area, size, done)
}

pub spec fn Audio.are_finished(self, bytes: [u8], area: Int, size: Int, done: Int) -> Bool {
  0 <= parts * size <= bytes.size and every part in 0..parts {
    if part < done {
      @has_taken(bytes[part * size..][..size], part, area, @grid.end_time())
    }
  }
}

pub spec fn Audio.are_waiting(self, bytes: [u8], area: Int, size: Int, done: Int) -> Bool {
  0 <= parts * size <= bytes.size and every part in 0..parts {
    if part >= done { @has_taken(bytes[part * size..][..size], part, area, 0) }
  }
}

pub spec fn Audio.held_are_done(self, held: [List<u8>], done: Int) -> Bool {
  held.size == parts and @held_are_finished(held, done) and @held_are_waiting(held, done)
}

pub spec fn Audio.held_are_finished(self, held: [List<u8>], done: Int) -> Bool {
  every part, bytes in held {
    if part < done { @has_taken(bytes, part, held_area, @grid.end_time()) }
  }
}

pub spec fn Audio.held_are_waiting(self, held: [List<u8>], done: Int) -> Bool {
  every part, bytes in held {
    if part >= done { @has_taken(bytes, part, held_area, 0) }
  }
}

pub spec fn Audio.regions_are_done(self, regions: [List<u8>], done: Int) -> Bool {
  every area, bytes in regions { @shares_are_done(bytes, area, @grid.area_size(area), done) }
}

pub spec fn Audio.buffer_is_done(self, buffer: [u8], done: Int) -> Bool {
  every area in 0..held_area {
    start = @grid.shape().rounds_start(area)
    0 <= start <= buffer.size
      and @shares_are_done(buffer[start..], area, @grid.area_size(area), done)
  }
}
