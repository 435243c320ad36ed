// The policy on memory: how large a job's tiles are, and how much audio it may set aside. Job.run's
// claims write these numbers out again, so that a slip here can't change both.

import ./fetch { line_size }
import ./grid { Count, Grid, Link, are_links, lines_up, max_ragged_tiles, parts, suits_a_grid }
import ./recordings { Recording }
import ./strips { strip_length }

// The default for up to 8,192 channels. A tile and its transposed copy fit together in a core's
// second-level cache.
pub const default_tile_size = 512 * 1024

// A job with more room than this counts a tile that's smaller than its default as the default. With
// this much or less, even a copy of the recording is little, and the shortest tiles don't take
// long.
const max_room_for_small_tiles = 8 << 20

// Leaves room for a cache line of each channel, since smaller blocks take about as long to move. If
// there are fewer frames than channels, those are what a tile is divided among.
fn default_tile_size_for(from: Recording) -> Count {
  claim result <= max(default_tile_size, from.size() / 256)

  max(default_tile_size, min(from.channels, from.frames) * line_size)
}

// The largest tile that a job's passes may use. room is the job's buffer_size().
pub fn tile_size_for(from: Recording, room: Size, asked: Count?) -> Count {
  default_size = default_tile_size_for(from)
  size = asked else default_size
  if room > max_room_for_small_tiles { max(size, default_size) } else { size }
}

// The most audio that a job may set aside. README.md promises 32 MiB and a sixteenth of the room in
// all, and the rest of that is for lists of channels, bits for blocks, and the huge pages that long
// lists are rounded up to.
pub fn allowance_for(room: Size) -> Size { (22 << 20) + room / 20 }

// No tile is shorter than a frame, and such tiles may still set aside 216 frames: 192 as held
// blocks, 20 as ragged ends and 4 as scratch rows. For 8,192 channels of the widest samples, that's
// just under 14 MiB. A grid with more channels has at least as many frames, and a twentieth of
// those covers the rest. This is less than any job's allowance, so every job has a tile that it can
// afford.
spec fn limit_for_shortest_tiles(interleaved: Recording) -> Int {
  (14 << 20) + interleaved.size() / 20
}

// Returns a grid whose tiles are short enough to keep what it sets aside within the allowance. It
// tries real grids, because one tile can cost several times as much as another of nearly the same
// length, depending on how well they divide the frames.
pub fn affordable_grid(
  interleaved: Recording,
  planar: Recording,
  take links: List<Link>,
  tile_size: Count,
  allowance: Size,
) -> Grid {
  require interleaved.frames == planar.frames, lines_up(interleaved, planar)
  proved require 0 < planar.frames, max(interleaved.size(), planar.size()) <= 1 << 48
  proved require are_links(links, interleaved.channels, planar.channels)
  proved require suits_a_grid(interleaved), suits_a_grid(planar)
  claim never panics
  claim result.interleaved == interleaved and result.planar == planar and result.links == links
  claim result.is_sound()
  claim result.tile_frames == 1 or result.tile_frames * interleaved.frame_size() <= tile_size
  claim set_aside_size(result) <= max(allowance, limit_for_shortest_tiles(interleaved))

  var grid = Grid(interleaved, planar, links, tile_size)
  while set_aside_size(grid) > allowance and grid.tile_frames > 1 {
    decreases grid.tile_frames

    shorter = grid.tile_frames * 7 / 8
    grid = Grid(interleaved, planar, grid.links, shorter * interleaved.frame_size())
  }

  proof if grid.tile_frames == 1 { shortest_tiles_take_little(grid) }
  grid
}

// The bytes of audio that a change of layout has outside the buffer: the ragged ends, and each
// part's held blocks and scratch rows.
pub fn set_aside_size(grid: Grid) -> Size {
  proved require grid.is_sound()
  claim never panics

  frame_size = grid.interleaved.frame_size()
  ends_size = grid.ragged_frames() * frame_size
  if grid.part_rounds == 0 { return ends_size }

  proof mul_monotonic(strip_length(grid), grid.tile_frames, frame_size)
  prove strip_length(grid) * frame_size <= grid.tile_size()
  ends_size + parts * (grid.held_size() + strip_length(grid) * frame_size)
}

proof fn shortest_tiles_take_little(grid: Grid) {
  require grid.is_sound(), grid.tile_frames == 1, suits_a_grid(grid.interleaved)
  claim set_aside_size(grid) <= limit_for_shortest_tiles(grid.interleaved)

  // No sample has more than eight bytes, on either side.
  (frame_size, widest_frame) = (grid.interleaved.frame_size(), 8 * grid.interleaved.channels)
  prove grid.ragged_frames() * frame_size <= max_ragged_tiles * frame_size
  if grid.part_rounds > 0 {
    grid.holds_little()
    prove grid.wide_tile_size() <= widest_frame
  }

  prove set_aside_size(grid) <= 216 * widest_frame
}
