// Turns one tile into its blocks, or back, a strip of frames at a time. A strip is transposed
// through a scratch area, which has a row for each channel. grid.stet explains the other terms.
//
// The transposing and the copying of rows take about as long as each other, so each fetches half of
// an upcoming strip.

part proofs/strips

import ./fetch { Upcoming }
import ./grid { Count, Grid, Region, Tile, held_area, quarters }
import ./model { are_transposed }
import ./proofs/audio { Audio, holds }
import ./proofs/rows { Run }
import ./recordings { Recording }
import ./samples { Spot, group_size, have_resized, have_room }
import ./transpose { transpose }

// A strip and its rows fit in a core's first-level cache.
const strip_size = 12 * 1024

// Separating fetches this far ahead, so that a strip has all arrived before it's transposed.
const fetch_distance = 16 * 1024

// spots has a list for each area, of the tile's blocks that are parked there.
pub type Scratch { strip_frames: Size where it > 0, rows: List<u8>, spots: List<List<Spot>> }

pub fn Scratch.new(grid: Grid) -> Scratch {
  proved require grid.has_rounds()
  claim never panics
  claim result.suits(grid)
    and result.rows.size == strip_length(grid) * grid.interleaved.frame_size()

  strip_frames = strip_length(grid)
  Scratch {
    strip_frames,
    rows: List.filled(strip_frames * grid.interleaved.frame_size(), 0),
    spots: List.filled(held_area + 1, []),
  }
}

// The number of frames in a whole strip.
pub fn strip_length(grid: Grid) -> Count {
  min(max(strip_size / grid.interleaved.frame_size(), 1).round_up(group_size), grid.tile_frames)
}

// Some frames of a tile. Those before next have been converted.
data Strip { tile: Tile, next: Size, start: Size, count: Size }

// A last strip that wouldn't fill vectors starts early, and converts some frames a second time.
fn strip_at(tile: Tile, next: Size, strip_frames: Size, tile_frames: Size) -> Strip {
  require strip_frames <= tile_frames

  start = min(next, tile_frames - min(2 * group_size, strip_frames))
  Strip { tile, next, start, count: min(strip_frames, tile_frames - start) }
}

// The tile is at the start of frames. Its blocks go in the other areas, which are in the order that
// Tile.area gives.
pub fn separate(
  frames: [u8],
  edit own: [u8],
  edit x: [u8],
  edit y: [u8],
  edit z: [u8],
  edit e: [u8],
  edit f: [u8],
  edit g: [u8],
  edit h: [u8],
  edit held: [u8],
  edit scratch: Scratch,
  grid: Grid,
  tile: Tile,
  audio: ProofOnly<Audio>,
) {
  proved require audio.is_for(grid, :separating), grid.has_tile(tile), scratch.suits(grid)
  proved require has_frames(audio, frames, tile, grid.tile_frames)
  proved require audio.are_at([own, x, y, z, e, f, g, h, held], tile, tile.time())
  claim never panics
  claim scratch.suits(grid)
    and audio.are_filling([own, x, y, z, e, f, g, h, held], tile, grid.tile_frames)

  Recording { sample, channels, .. } = grid.interleaved
  frame_size = grid.interleaved.frame_size()
  grid.find_spots(tile, edit scratch.spots)

  proof all_start_filling(audio, [own, x, y, z, e, f, g, h, held], tile)
  tile_start = Int(tile.round) *% grid.tile_size()
  ahead = fetch.forward(frames, fetch_distance -% tile_start).stretch(tile_start, 0)
  for next in 0..grid.tile_frames by scratch.strip_frames {
    // Each of the tile's blocks has the frames before next.
    invariant audio.are_filling([own, x, y, z, e, f, g, h, held], tile, min(next, grid.tile_frames))

    strip = strip_at(tile, next, scratch.strip_frames, grid.tile_frames)
    proof strip_is_inside(grid, scratch, strip)
    (at, size) = (strip.start * frame_size, strip.count * frame_size)
    var upcoming = ahead.stretch(at, size / 2)
    transpose(
      frames[at..][..size],
      edit scratch.rows[..size],
      strip.count,
      channels,
      sample.width,
      upcoming,
    )
    proof rows_are_read(audio, strip, frames, scratch.rows[..size])

    park(edit own, tile.area(0), scratch, grid, strip, edit upcoming, audio)
    park(edit x, tile.area(1), scratch, grid, strip, edit upcoming, audio)
    park(edit y, tile.area(2), scratch, grid, strip, edit upcoming, audio)
    park(edit z, tile.area(3), scratch, grid, strip, edit upcoming, audio)
    park(edit e, tile.area(4), scratch, grid, strip, edit upcoming, audio)
    park(edit f, tile.area(5), scratch, grid, strip, edit upcoming, audio)
    park(edit g, tile.area(6), scratch, grid, strip, edit upcoming, audio)
    park(edit h, tile.area(7), scratch, grid, strip, edit upcoming, audio)
    park(edit held, tile.area(8), scratch, grid, strip, edit upcoming, audio)
  }
}

// Copies a strip's rows to the blocks that are parked in one area.
fn park(
  edit bytes: [u8],
  area: Int,
  scratch: Scratch,
  grid: Grid,
  strip: Strip,
  edit upcoming: Upcoming,
  audio: ProofOnly<Audio>,
) {
  proved require audio.is_for(grid, :separating), strip.is_in(grid), 0 <= area <= held_area
  proved require scratch.has_spots(grid, strip.tile), scratch.has_room(grid, strip)
  proved require strip.run(audio).has_rows(scratch.rows[..strip.size(grid)])
  proved require audio.is_filling(bytes, strip.tile, area, strip.next)
  claim never panics
  claim audio.is_filling(bytes, strip.tile, area, strip.start + strip.count)

  spots = scratch.spots[area]
  if spots.is_empty() {
    proof nothing_is_parked(audio, bytes, strip, area, spots)
    return
  }

  (sample, planar) = (grid.interleaved.sample, grid.planar.sample)
  rows = scratch.rows[..strip.count * grid.interleaved.frame_size()]
  row_share = rows.size.ceil_div(2 * grid.links.size)
  upcoming = upcoming.stretch(upcoming.size, row_share *% spots.size)
  if quarters <= area < held_area { fetch_next_round(bytes, grid, grid.regions[area], strip) }

  proof spots_have_room(audio, bytes, rows, strip, area, spots)
  spec before = bytes
  edit blocks = bytes[strip.start * planar.width..]
  samples.resize_runs(rows, sample, edit blocks, planar, strip.count, spots, :from_rows, upcoming)
  proof strip_is_parked(audio, before, bytes, rows, strip, area, spots)
}

// The tile goes at the start of frames. Its blocks are in the areas, which are in the order that
// Tile.area gives.
pub fn interleave(
  edit frames: [u8],
  areas: [[u8]],
  edit scratch: Scratch,
  grid: Grid,
  tile: Tile,
  audio: ProofOnly<Audio>,
) {
  spec tile_size = grid.shape().tile_size()
  proved require audio.is_for(grid, :interleaving), grid.has_tile(tile), scratch.suits(grid)
  proved require tile_size <= frames.size, audio.are_filling(areas, tile, grid.tile_frames)
  claim never panics
  claim scratch.suits(grid) and has_frames(audio, frames, tile, grid.tile_frames)
  claim frames[tile_size..] == (old frames)[tile_size..]

  Recording { sample, channels, .. } = grid.interleaved
  frame_size = grid.interleaved.frame_size()
  grid.find_spots(tile, edit scratch.spots)

  // The tile's own blocks take up the end of the first area. The next four tiles need a tile's
  // worth of the bytes that come before those.
  own_blocks = grid.tile_size() / quarters + grid.block_size()
  done = (grid.part_rounds - 1 - tile.round) *% grid.tile_size()
  ahead = fetch.backward(areas[0], (areas[0].size - own_blocks) +% done).stretch(done, 0)
  proof tile_is_inside(audio, tile)
  for next in 0..grid.tile_frames by scratch.strip_frames {
    invariant has_frames(audio, frames, tile, min(next, grid.tile_frames))

    strip = strip_at(tile, next, scratch.strip_frames, grid.tile_frames)
    proof strip_is_inside(grid, scratch, strip)
    (at, size) = (strip.start * frame_size, strip.count * frame_size)
    var upcoming = ahead.stretch(at, 0)
    edit rows = scratch.rows[..size]
    collect(edit rows, areas, scratch.spots, grid, strip, edit upcoming, audio)

    upcoming = upcoming.stretch(upcoming.size, size / 2)
    spec before = frames
    transpose(rows, edit frames[at..][..size], channels, strip.count, sample.width, upcoming)
    proof rows_are_written(audio, strip, rows, before, frames)
  }
}

// Fills a strip's rows from the blocks in every area.
fn collect(
  edit rows: [u8],
  areas: [[u8]],
  spots: [List<Spot>],
  grid: Grid,
  strip: Strip,
  edit upcoming: Upcoming,
  audio: ProofOnly<Audio>,
) {
  proved require audio.is_for(grid, :interleaving), strip.is_in(grid), rows.size == strip.size(grid)
  proved require are_all_spots(spots, grid, strip.tile),
    audio.are_filling(areas, strip.tile, grid.tile_frames)
  claim never panics
  claim strip.run(audio).has_rows(rows)

  (sample, planar) = (grid.interleaved.sample, grid.planar.sample)
  row_share = rows.size.ceil_div(2 * grid.interleaved.channels)
  for position, bytes in areas {
    // Every channel's block is in one of the areas, so all the rows get filled.
    invariant has_rows_from(audio, rows, strip, position)

    area = strip.tile.area(position)
    spec before = rows
    if not spots[area].is_empty() {
      upcoming = upcoming.stretch(upcoming.size, row_share *% spots[area].size)
      if quarters <= area < held_area {
        fetch_previous_round(bytes, grid, grid.regions[area], strip)
      }

      proof spots_have_room(audio, bytes, rows, strip, area, spots[area])
      blocks = bytes[strip.start * planar.width..]
      samples.resize_runs(
        blocks,
        planar,
        edit rows,
        sample,
        strip.count,
        spots[area],
        :to_rows,
        upcoming,
      )
    }

    proof rows_are_collected(audio, bytes, before, rows, strip, position, spots[area])
  }

  proof all_rows_are_collected(audio, rows, strip)
}

// A region without tiles has no other reason to be in the cache. These fetch a strip's share of the
// slots that the following round will use there.
fn fetch_next_round(bytes: [u8], grid: Grid, region: Region, strip: Strip) {
  frame_size = region.stride * grid.planar.sample.width
  tiles = strip.tile.round * quarters + strip.tile.quarter
  ahead = fetch.forward(bytes, (frame_size *% grid.tile_frames) / 2)
  fetch_share(ahead, frame_size, tiles *% grid.tile_frames +% strip.start, strip.count)
}

fn fetch_previous_round(bytes: [u8], grid: Grid, region: Region, strip: Strip) {
  frame_size = region.stride * grid.planar.sample.width
  tiles = (grid.part_rounds - strip.tile.round) * quarters - 1 - strip.tile.quarter
  behind = (frame_size *% grid.tile_frames) / 2
    +% (region.lag * grid.planar.sample.width) *% grid.tile_frames
  ahead = fetch.backward(bytes, Int(bytes.size) -% behind)
  fetch_share(ahead, frame_size, tiles *% grid.tile_frames +% strip.start, strip.count)
}

// A tile's frames fill a quarter of a round's slots.
fn fetch_share(ahead: Upcoming, frame_size: Int, start: Int, count: Int) {
  ahead.stretch((start *% frame_size) / quarters, (count *% frame_size).ceil_div(quarters))
    .fetch_now()
}
