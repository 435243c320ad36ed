// Turns one tile into its blocks, or back, a strip of frames at a time. A strip is transposed
// through a scratch area, which has a row for each channel. grid.stet explains the other terms.
//
// The transposing and the copying of rows take about as long as each other, so each fetches half of
// an upcoming strip.

import ./fetch { Upcoming }
import ./grid { Grid, Region, Tile, held_area, quarters }
import ./recordings { Recording }
import ./samples { Spot, group_size }
import ./transpose { transpose }

// A strip and its rows fit in a core's first-level cache.
const strip_size = 12 * 1024

// Separating fetches this far ahead, so that a strip has all arrived before it's transposed.
const fetch_distance = 16 * 1024

// spots has a list for each area, of the tile's blocks that are parked there.
pub type Scratch { strip_frames: Size where it > 0, rows: List<u8>, spots: List<List<Spot>> }

pub fn Scratch.new(grid: Grid) -> Scratch {
  frame_size = grid.interleaved.frame_size()
  strip_frames = min(max(strip_size / frame_size, 1).round_up(group_size), grid.tile_frames)
  Scratch {
    strip_frames,
    rows: List.filled(strip_frames * frame_size, 0),
    spots: List.filled(held_area + 1, []),
  }
}

// Returns a strip's first frame and its length. A last strip that wouldn't fill vectors starts
// early, and converts some frames a second time.
fn strip_at(next: Size, strip_frames: Size, tile_frames: Size) -> (Size, Size) {
  require strip_frames <= tile_frames

  start = min(next, tile_frames - min(2 * group_size, strip_frames))
  (start, min(strip_frames, tile_frames - start))
}

// The tile is at the start of frames, and lend lends an area to write its blocks in.
pub fn separate(
  frames: [u8],
  edit scratch: Scratch,
  grid: Grid,
  tile: Tile,
  lend: fn(Size, fn(edit [u8])),
) {
  Recording { sample, channels, .. } = grid.interleaved
  (planar, frame_size) = (grid.planar.sample, grid.interleaved.frame_size())
  grid.find_spots(tile, edit scratch.spots)

  tile_start = tile.round * grid.tile_size()
  ahead = fetch.forward(frames, fetch_distance - tile_start).stretch(tile_start, 0)
  for next in 0..grid.tile_frames by scratch.strip_frames {
    (start, count) = strip_at(next, scratch.strip_frames, grid.tile_frames)
    (at, size) = (start * frame_size, count * frame_size)
    edit rows = scratch.rows[..size]
    var upcoming = ahead.stretch(at, size / 2)
    transpose(frames[at..][..size], edit rows, count, channels, sample.width, upcoming)

    row_share = size.ceil_div(2 * grid.links.size)
    for area, spots in scratch.spots {
      if spots.is_empty() { continue }

      upcoming = upcoming.stretch(upcoming.size, spots.size * row_share)
      lend(area, (edit bytes) => {
        if quarters <= area < held_area {
          fetch_next_round(bytes, grid, grid.regions[area], tile, start, count)
        }

        samples.resize_runs(
          rows,
          sample,
          edit bytes[start * planar.width..],
          planar,
          count,
          spots,
          :from_rows,
          upcoming,
        )
      })
    }
  }
}

// The tile goes at the start of frames, and before is the rest of its region. lend lends an area to
// read its blocks from.
pub fn interleave(
  edit frames: [u8],
  before: [u8],
  edit scratch: Scratch,
  grid: Grid,
  tile: Tile,
  lend: fn(Size, fn([u8])),
) {
  Recording { sample, channels, .. } = grid.interleaved
  (planar, frame_size) = (grid.planar.sample, grid.interleaved.frame_size())
  grid.find_spots(tile, edit scratch.spots)

  // The tile's own blocks take up the end of before. The next four tiles need a tile's worth of the
  // bytes that come before those.
  own_blocks = grid.tile_size() / quarters + grid.block_size()
  done = (grid.part_rounds - 1 - tile.round) * grid.tile_size()
  ahead = fetch.backward(before, before.size - own_blocks + done).stretch(done, 0)
  for next in 0..grid.tile_frames by scratch.strip_frames {
    (start, count) = strip_at(next, scratch.strip_frames, grid.tile_frames)
    (at, size) = (start * frame_size, count * frame_size)
    edit rows = scratch.rows[..size]
    var upcoming = ahead.stretch(at, 0)

    row_share = size.ceil_div(2 * channels)
    for area, spots in scratch.spots {
      if spots.is_empty() { continue }

      upcoming = upcoming.stretch(upcoming.size, spots.size * row_share)
      lend(area, bytes => {
        if quarters <= area < held_area {
          fetch_previous_round(bytes, grid, grid.regions[area], tile, start, count)
        }

        samples.resize_runs(
          bytes[start * planar.width..],
          planar,
          edit rows,
          sample,
          count,
          spots,
          :to_rows,
          upcoming,
        )
      })
    }

    upcoming = upcoming.stretch(upcoming.size, size / 2)
    transpose(rows, edit frames[at..][..size], channels, count, sample.width, upcoming)
  }
}

// A region without tiles has no other reason to be in the cache. These fetch a strip's share of the
// slots that the following round will use there.
fn fetch_next_round(bytes: [u8], grid: Grid, region: Region, tile: Tile, start: Size, count: Size) {
  frame_size = region.stride * grid.planar.sample.width
  done = (tile.round * quarters + tile.quarter) * grid.tile_frames + start
  ahead = fetch.forward(bytes, grid.tile_frames * frame_size / 2)
  ahead.stretch(done * frame_size / quarters, (count * frame_size).ceil_div(quarters)).fetch_now()
}

fn fetch_previous_round(
  bytes: [u8],
  grid: Grid,
  region: Region,
  tile: Tile,
  start: Size,
  count: Size,
) {
  frame_size = region.stride * grid.planar.sample.width
  done = ((grid.part_rounds - tile.round) * quarters - 1 - tile.quarter) * grid.tile_frames + start
  ahead = fetch.backward(
    bytes,
    bytes.size - grid.tile_frames * frame_size / 2 - region.lag * grid.block_size(),
  )
  ahead.stretch(done * frame_size / quarters, (count * frame_size).ceil_div(quarters)).fetch_now()
}
