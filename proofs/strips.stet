part of strips

pub spec fn Scratch.suits(self, grid: Grid) -> Bool {
  @strip_frames <= grid.tile_frames
    and @rows.size == @strip_frames * grid.interleaved.frame_size()
    and @spots.size == held_area + 1
}

spec fn Scratch.has_spots(self, grid: Grid, tile: Tile) -> Bool {
  are_all_spots(@spots, grid, tile)
}

spec fn Scratch.has_room(self, grid: Grid, strip: Strip) -> Bool {
  0 <= strip.size(grid) <= @rows.size
}

spec fn are_all_spots(spots: [List<Spot>], grid: Grid, tile: Tile) -> Bool {
  spots.size == held_area + 1 and every area, list in spots { grid.are_spots(tile, area, list) }
}

spec fn Strip.size(self, grid: Grid) -> Int { @count * grid.interleaved.frame_size() }

spec fn Strip.is_in(self, grid: Grid) -> Bool {
  grid.has_tile(@tile) and @start <= @next <= @start + @count <= grid.tile_frames <= 1 << 48
}

spec fn Strip.run(self, audio: Audio) -> Run {
  Run { audio, first: audio.grid.first_frame(@tile.part, @tile.time()) + @start, count: @count }
}

// The bytes start with this many of a tile's frames.
pub spec fn has_frames(audio: Audio, bytes: [u8], tile: Tile, count: Int) -> Bool {
  size = audio.grid.interleaved.frame_size()
  holds(bytes, 0, audio.frames, audio.grid.first_frame(tile.part, tile.time()) * size, count * size)
}

// It has the rows of the blocks in the areas that come before this position.
spec fn has_rows_from(audio: Audio, rows: [u8], strip: Strip, end: Int) -> Bool {
  every channel in 0..audio.grid.interleaved.channels {
    every position in 0..end {
      if audio.grid.is_parked_in(strip.tile, channel, strip.tile.area(position)) {
        strip.run(audio).has_row(rows, channel)
      }
    }
  }
}

proof fn frames_fit_in_a_tile(grid: Grid, start: Int, count: Int) {
  require grid.has_rounds(), 0 <= start, 0 <= count, start + count <= grid.tile_frames

  spec size = grid.interleaved.frame_size()
  claim 0 <= start * size <= start * size + count * size <= grid.tile_frames * size <= 1 << 48
  claim grid.tile_frames * size == grid.shape().tile_size()

  grid.shape().region_is_inside(0)
}

proof fn strip_is_inside(grid: Grid, scratch: Scratch, strip: Strip) {
  require grid.has_tile(strip.tile), scratch.suits(grid), strip.count <= scratch.strip_frames
  require strip.start <= strip.next <= strip.start + strip.count <= grid.tile_frames

  spec size = grid.interleaved.frame_size()
  claim strip.is_in(grid) and scratch.has_room(grid, strip)
  claim 0
    <= strip.start * size
    <= strip.start * size + strip.size(grid)
    <= grid.tile_frames * size
    <= 1 << 48
  claim grid.tile_frames * size == grid.shape().tile_size()

  frames_fit_in_a_tile(grid, strip.start, strip.count)
}

proof fn tile_is_inside(audio: Audio, tile: Tile) {
  require audio.is_valid(), audio.grid.has_tile(tile)

  spec (first, size) =
    (audio.grid.first_frame(tile.part, tile.time()), audio.grid.interleaved.frame_size())
  claim 0 <= first <= audio.grid.planar.frames - audio.grid.tile_frames
  claim 0 <= first * size <= first * size + audio.grid.tile_frames * size <= audio.frames.size

  audio.grid.tile_is_in_quarter(tile.part, tile.time())
  mul_monotonic(first + audio.grid.tile_frames, audio.grid.planar.frames, size)
}

proof fn all_start_filling(audio: Audio, areas: [List<u8>], tile: Tile) {
  require audio.is_valid(), audio.grid.has_tile(tile), audio.are_at(areas, tile, tile.time())
  claim every i, bytes in areas { audio.is_filling(bytes, tile, tile.area(i), 0) } by {
    audio.filling_starts(bytes, tile, tile.area(i))
  }
}

proof fn strip_is_a_run(audio: Audio, strip: Strip) {
  require audio.is_valid(), strip.is_in(audio.grid)

  spec (grid, run) = (audio.grid, strip.run(audio))
  claim run.is_valid()
  claim every channel: Size {
    run.home(channel)
      == grid.home_of(strip.tile.part, channel, strip.tile.time())
        + strip.start * grid.planar.sample.width
  }

  tile_is_inside(audio, strip.tile)
}

proof fn rows_are_read(audio: Audio, strip: Strip, frames: [u8], rows: [u8]) {
  spec (from, at, size) = (
    audio.grid.interleaved,
    strip.start * audio.grid.interleaved.frame_size(),
    strip.size(audio.grid),
  )

  require audio.is_valid(),
    strip.is_in(audio.grid),
    has_frames(audio, frames, strip.tile, audio.grid.tile_frames)
  require 0 <= at <= at + size <= audio.grid.tile_frames * from.frame_size(), rows.size == size
  require are_transposed(frames[at..][..size], rows, strip.count, from.channels, from.sample.width)

  claim strip.run(audio).has_rows(rows)

  strip_is_a_run(audio, strip)
  strip.run(audio).rows_are_read(frames[at..][..size], rows)
}

proof fn rows_are_written(audio: Audio, strip: Strip, rows: [u8], before: [u8], after: [u8]) {
  spec (to, at, size) = (
    audio.grid.interleaved,
    strip.start * audio.grid.interleaved.frame_size(),
    strip.size(audio.grid),
  )

  require audio.is_valid(),
    strip.is_in(audio.grid),
    0 <= at <= at + size <= after.size,
    after.size == before.size
  require has_frames(audio, before, strip.tile, strip.next), after[..at] == before[..at]
  require strip.run(audio).has_rows(rows),
    are_transposed(rows, after[at..][..size], to.channels, strip.count, to.sample.width)

  claim has_frames(audio, after, strip.tile, strip.start + strip.count)

  strip_is_a_run(audio, strip)
  strip.run(audio).rows_are_written(rows, after[at..][..size])
  mul_monotonic(strip.start, strip.next, to.frame_size())
}

proof fn nothing_is_parked(audio: Audio, bytes: [u8], strip: Strip, area: Int, spots: [Spot]) {
  require audio.grid.are_spots(strip.tile, area, spots),
    spots.size == 0,
    audio.is_filling(bytes, strip.tile, area, strip.next)
  claim audio.is_filling(bytes, strip.tile, area, strip.start + strip.count)
}

// Each spot's block lies in the room that the area has, apart from the others, and so does its row.
spec fn are_placed(grid: Grid, spots: [Spot], room: Int, row_size: Int) -> Bool {
  every i, spot in spots {
    spot.offset + grid.shape().block_size() <= room
      and 0 <= spot.channel * row_size <= grid.interleaved.channels * row_size - row_size
      and every j in 0..i {
        (spots[j].offset - spot.offset).abs() >= grid.shape().block_size()
          and (spots[j].channel * row_size - spot.channel * row_size).abs() >= row_size
      }
  }
}

proof fn spots_are_placed(grid: Grid, tile: Tile, area: Int, spots: [Spot], row_size: Int) {
  require grid.has_tile(tile), grid.are_spots(tile, area, spots), 0 <= row_size
  claim are_placed(grid, spots, grid.room(area, tile.time()), row_size)

  prove every spot in spots {
    spot.offset + grid.shape().block_size() <= grid.room(area, tile.time())
      and 0 <= spot.channel * row_size <= grid.interleaved.channels * row_size - row_size
  } by {
    grid.block_is_safe(tile.part, spot.channel, tile.time())
    grid.kept_is_linked(spot.channel)
  }

  prove every i, spot in spots {
    every j in 0..i {
      (spots[j].offset - spot.offset).abs() >= grid.shape().block_size()
        and (spots[j].channel * row_size - spot.channel * row_size).abs() >= row_size
    }
  } by {
    grid.blocks_are_apart(tile.part, spots[j].channel, tile.time(), spot.channel, tile.time())
  }
}

proof fn spots_have_room(
  audio: Audio,
  bytes: [u8],
  rows: [u8],
  strip: Strip,
  area: Int,
  spots: [Spot],
) {
  spec (grid, width) = (audio.grid, audio.grid.planar.sample.width)
  spec (row_size, run_size) = (strip.count * grid.interleaved.sample.width, strip.count * width)

  require audio.is_valid(),
    strip.is_in(grid),
    grid.are_spots(strip.tile, area, spots),
    spots.size > 0,
    rows.size == strip.size(grid)
  require audio.is_filling(bytes, strip.tile, area, strip.next)
    or audio.is_filling(bytes, strip.tile, area, grid.tile_frames)

  claim 0 <= strip.start * width <= bytes.size
  claim have_room(rows, row_size, bytes[strip.start * width..], run_size, spots, :from_rows)
  claim have_room(bytes[strip.start * width..], run_size, rows, row_size, spots, :to_rows)

  unfold audio.is_filling(bytes, strip.tile, area, strip.next)
  spots_are_placed(grid, strip.tile, area, spots, row_size)
  prove spots[0].offset + grid.shape().block_size() <= bytes.size
}

// No byte has changed but those of the strip's share of each spot.
spec fn are_only_changes(before: [u8], after: [u8], spots: [Spot], from: Int, to: Int) -> Bool {
  after.size == before.size and every at in 0..after.size {
    after[at] == before[at] or any spot in spots { spot.offset + from <= at < spot.offset + to }
  }
}

proof fn strip_is_parked(
  audio: Audio,
  before: [u8],
  after: [u8],
  rows: [u8],
  strip: Strip,
  area: Int,
  spots: [Spot],
) {
  spec (grid, from, to) =
    (audio.grid, audio.grid.interleaved.sample.width, audio.grid.planar.sample.width)
  spec (skipped, size) = (strip.start * to, strip.count * to)

  require audio.is_valid(),
    audio.direction == :separating,
    strip.is_in(grid),
    0 <= area <= held_area,
    grid.are_spots(strip.tile, area, spots)
  require audio.is_filling(before, strip.tile, area, strip.next), strip.run(audio).has_rows(rows)
  require 0 <= skipped <= before.size,
    after.size == before.size,
    after[..skipped] == before[..skipped]
  require have_room(rows, strip.count * from, before[skipped..], size, spots, :from_rows)
  require have_resized(
    rows,
    grid.interleaved.sample,
    before[skipped..],
    after[skipped..],
    grid.planar.sample,
    strip.count,
    spots,
    :from_rows,
  )

  claim audio.is_filling(after, strip.tile, area, strip.start + strip.count)

  strip_is_a_run(audio, strip)
  prove every at in 0..after.size {
    after[at] == before[at]
      or any spot in spots { spot.offset + skipped <= at < spot.offset + skipped + size }
  }

  prove every spot in spots {
    holds(after, spot.offset + skipped, audio.tracks, strip.run(audio).home(spot.channel), size)
  } by {
    grid.kept_is_linked(spot.channel)
    strip.run(audio).row_becomes_track(rows, spot.channel)
  }

  earlier_bytes_are_kept(audio, before, after, strip.tile, area, spots, skipped, skipped + size)
  prove every channel: Size {
    if grid.is_parked_in(strip.tile, channel, area) {
      audio.has_block(after, strip.tile.part, channel, strip.tile.time(), skipped + size)
    }
  } by {
    block_is_kept(
      audio,
      before,
      after,
      strip.tile,
      area,
      spots,
      skipped,
      skipped + size,
      channel,
      strip.tile.time(),
      skipped,
    )
  }
}

// Writing in the spots changes no other block, and no earlier bytes of their own.
proof fn block_is_kept(
  audio: Audio,
  before: [u8],
  after: [u8],
  tile: Tile,
  area: Int,
  spots: [Spot],
  from: Int,
  to: Int,
  channel: Int,
  time: Int,
  size: Int,
) {
  spec (grid, turn) = (audio.grid, audio.grid.turn_of(tile.part, channel, time))

  require grid.has_tile(tile),
    grid.are_spots(tile, area, spots),
    grid.has_block(tile.part, channel, time),
    grid.area_of(turn) == area
  require 0 <= from <= to <= grid.shape().block_size(),
    size <= if time == tile.time() { from } else { grid.shape().block_size() }
  require are_only_changes(before, after, spots, from, to),
    audio.has_block(before, tile.part, channel, time, size)

  claim audio.has_block(after, tile.part, channel, time, size)

  offset = grid.offset_of(turn)
  prove every spot in spots {
    spot.offset + to <= offset or offset + size <= spot.offset + from
  } by {
    if spot.channel != channel or time != tile.time() {
      grid.blocks_are_apart(tile.part, channel, time, spot.channel, tile.time())
    }
  }
}

proof fn earlier_bytes_are_kept(
  audio: Audio,
  before: [u8],
  after: [u8],
  tile: Tile,
  area: Int,
  spots: [Spot],
  from: Int,
  to: Int,
) {
  spec grid = audio.grid

  require grid.has_tile(tile),
    grid.are_spots(tile, area, spots),
    0 <= from <= to <= grid.shape().block_size()
  require are_only_changes(before, after, spots, from, to),
    audio.is_at(before, tile.part, area, tile.time())

  claim audio.is_at(after, tile.part, area, tile.time())

  unfold audio.is_at(after, tile.part, area, tile.time())
  prove every channel: Size {
    every time in 0..tile.time() {
      if grid.is_kept(channel) and grid.area_of(grid.turn_of(tile.part, channel, time)) == area {
        audio.has_block(after, tile.part, channel, time, grid.shape().block_size())
      }
    }
  } by {
    block_is_kept(
      audio,
      before,
      after,
      tile,
      area,
      spots,
      from,
      to,
      channel,
      time,
      grid.shape().block_size(),
    )
  }

  spots_are_placed(grid, tile, area, spots, 0)
}

proof fn rows_are_collected(
  audio: Audio,
  bytes: [u8],
  before: [u8],
  after: [u8],
  strip: Strip,
  position: Int,
  spots: [Spot],
) {
  spec (grid, to, from) =
    (audio.grid, audio.grid.interleaved.sample.width, audio.grid.planar.sample.width)
  spec (area, skipped, row_size) = (strip.tile.area(position), strip.start * from, strip.count * to)

  require audio.is_valid(),
    audio.direction == :interleaving,
    strip.is_in(grid),
    grid.are_spots(strip.tile, area, spots)
  require audio.is_filling(bytes, strip.tile, area, grid.tile_frames),
    has_rows_from(audio, before, strip, position),
    after.size == before.size
  require if spots.size == 0 {
    after == before
  } else {
    0 <= skipped <= bytes.size
      and have_room(bytes[skipped..], strip.count * from, before, row_size, spots, :to_rows)
      and have_resized(
        bytes[skipped..],
        grid.planar.sample,
        before,
        after,
        grid.interleaved.sample,
        strip.count,
        spots,
        :to_rows,
      )
  }

  require before.size == strip.size(grid)

  claim has_rows_from(audio, after, strip, position + 1)

  strip_is_a_run(audio, strip)
  prove every spot in spots { strip.run(audio).has_row(after, spot.channel) } by {
    unfold audio.is_filling(bytes, strip.tile, area, grid.tile_frames)
    prove audio.has_block(
      bytes,
      strip.tile.part,
      spot.channel,
      strip.tile.time(),
      grid.tile_frames * from,
    )
    mul_monotonic(strip.start + strip.count, grid.tile_frames, from)
    prove bytes[skipped..][spot.offset..][..strip.count * from]
      == bytes[spot.offset + skipped..][..strip.count * from]
    strip.run(audio)
      .track_becomes_row(bytes[spot.offset + skipped..][..strip.count * from], after, spot.channel)
  }

  prove every channel in 0..grid.interleaved.channels {
    if strip.run(audio).has_row(before, channel) or grid.is_parked_in(strip.tile, channel, area) {
      strip.run(audio).has_row(after, channel)
    }
  } by {
    if spots.size > 0 and every spot in spots { spot.channel != channel } {
      row_is_kept(audio, before, after, strip, spots, channel)
    }
  }
}

proof fn row_is_kept(
  audio: Audio,
  before: [u8],
  after: [u8],
  strip: Strip,
  spots: [Spot],
  channel: Int,
) {
  spec size = strip.run(audio).row_size()

  require strip.run(audio).has_row(before, channel), every spot in spots { spot.channel != channel }
  require 0 <= channel < audio.grid.interleaved.channels,
    before.size == strip.size(audio.grid),
    after.size == before.size
  require every at in 0..after.size {
    after[at] == before[at] or any spot in spots { 0 <= at - spot.channel * size < size }
  }

  claim strip.run(audio).has_row(after, channel)

  strip.run(audio).row_is_kept(before, after, channel)
}

proof fn all_rows_are_collected(audio: Audio, rows: [u8], strip: Strip) {
  require audio.is_valid(),
    audio.direction == :interleaving,
    strip.is_in(audio.grid),
    has_rows_from(audio, rows, strip, held_area + 1)
  claim every channel in 0..audio.grid.interleaved.channels {
    strip.run(audio).has_row(rows, channel)
  } by {
    audio.grid.link_is_kept(channel)
    area = audio.grid.area_of(audio.grid.turn_of(strip.tile.part, channel, strip.tile.time()))
    prove 0 <= area <= held_area
    position = if area < quarters {
      (area + quarters - strip.tile.quarter) % quarters
    } else {
      area
    }

    prove strip.tile.area(position) == area
    prove audio.grid.is_parked_in(strip.tile, channel, strip.tile.area(position))
  }
}
