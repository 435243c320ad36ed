// Turns all the tiles of an interleaved recording into parked blocks, or back, on several cores.
// grid.stet explains the terms.
//
// A part works in a range of each region. A list can't hold ranges that are edited, so they're
// passed one by one: a to d have the tiles, and e to h are the rest of a larger planar recording.

import parallel
import ./grid { Grid, Spot, parts, quarters }
import ./recordings { Recording }
import ./samples
import ./transpose { transpose }

pub type Direction = separating | interleaving

// A tile goes through the scratch area in strips of about this size, which the first-level cache
// holds.
const strip_size = 12 * 1024

// A strip has a multiple of this many frames, to fill whole vectors.
const frame_group = 16

// What a part needs for the tile that it's working on. rows has a strip, with a row for each
// channel.
type Scratch { rows: List<u8>, spots: List<Spot> }

pub fn convert(edit buffer: [u8], edit held: [u8], grid: Grid, direction: Direction) {
  starts: List<Int> = grid.regions.map(region => region.rounds_start)
  sizes = grid.regions.map(region => grid.part_size(region))
  (size, held_size) = (sizes[0], grid.held_size())
  (e_size, f_size, g_size, h_size) = (sizes[4], sizes[5], sizes[6], sizes[7])
  cut_in_four(edit buffer, starts[..5], (edit a, edit b, edit c, edit d, edit rest) => {
    rest_starts = starts[4..].map(start => start - starts[4]) + [rest.size]
    cut_in_four(edit rest, rest_starts, (edit e, edit f, edit g, edit h, edit _) => {
      parallel.each_index(parts, part => {
        convert_part(
          edit a.chunk(part, size),
          edit b.chunk(part, size),
          edit c.chunk(part, size),
          edit d.chunk(part, size),
          edit e.chunk(part, e_size),
          edit f.chunk(part, f_size),
          edit g.chunk(part, g_size),
          edit h.chunk(part, h_size),
          edit held.chunk(part, held_size),
          grid,
          part,
          direction,
        )
      })
    })
  })
}

// Lends the four ranges between five bounds, of which the first is 0, and the rest of the bytes.
inline fn cut_in_four(
  edit bytes: [u8],
  bounds: [Int],
  use: fn(edit [u8], edit [u8], edit [u8], edit [u8], edit [u8]),
) {
  (a, b, c, d) = (bounds[1], bounds[2], bounds[3], bounds[4])
  use(
    edit bytes[..d][..c][..b][..a],
    edit bytes[..d][..c][..b][a..],
    edit bytes[..d][..c][b..],
    edit bytes[..d][c..],
    edit bytes[d..],
  )
}

// Separating goes forward, so blocks only overwrite tiles that have been read. Interleaving goes
// backward, so tiles only overwrite blocks that have been read.
fn convert_part(
  edit a: [u8],
  edit b: [u8],
  edit c: [u8],
  edit d: [u8],
  edit e: [u8],
  edit f: [u8],
  edit g: [u8],
  edit h: [u8],
  edit held: [u8],
  grid: Grid,
  part: Size,
  direction: Direction,
) {
  frame_size = grid.interleaved.frame_size()
  strip_frames = min(max(strip_size / frame_size, 1).round_up(frame_group), grid.tile_frames)
  var scratch = Scratch { rows: List.filled(strip_frames * frame_size, 0), spots: [] }
  tiles = grid.part_rounds * quarters
  for step in 0..tiles {
    tile = if direction == :separating { step } else { tiles - 1 - step }
    (round, quarter) = (tile / quarters, tile % quarters)
    grid.find_spots(part, round, quarter, edit scratch.spots)
    at = round * grid.tile_size()
    match quarter {
      0 => convert_tile(
        edit a[at..],
        edit a[..at],
        edit b,
        edit c,
        edit d,
        edit e,
        edit f,
        edit g,
        edit h,
        edit held,
        edit scratch,
        grid,
        direction,
      )
      1 => convert_tile(
        edit b[at..],
        edit a,
        edit b[..at],
        edit c,
        edit d,
        edit e,
        edit f,
        edit g,
        edit h,
        edit held,
        edit scratch,
        grid,
        direction,
      )
      2 => convert_tile(
        edit c[at..],
        edit a,
        edit b,
        edit c[..at],
        edit d,
        edit e,
        edit f,
        edit g,
        edit h,
        edit held,
        edit scratch,
        grid,
        direction,
      )
      else => convert_tile(
        edit d[at..],
        edit a,
        edit b,
        edit c,
        edit d[..at],
        edit e,
        edit f,
        edit g,
        edit h,
        edit held,
        edit scratch,
        grid,
        direction,
      )
    }
  }
}

// The tile is at the start of frames.
simd fn convert_tile(
  edit frames: [u8],
  edit a: [u8],
  edit b: [u8],
  edit c: [u8],
  edit d: [u8],
  edit e: [u8],
  edit f: [u8],
  edit g: [u8],
  edit h: [u8],
  edit held: [u8],
  edit scratch: Scratch,
  grid: Grid,
  direction: Direction,
) {
  Recording { sample, channels, .. } = grid.interleaved
  planar = grid.planar.sample
  frame_size = grid.interleaved.frame_size()
  strip_frames = scratch.rows.size / frame_size
  for start in 0..grid.tile_frames by strip_frames {
    count = min(strip_frames, grid.tile_frames - start)
    edit strip = frames[start * frame_size..][..count * frame_size]
    edit rows = scratch.rows[..strip.size]
    if direction == :separating { transpose(strip, edit rows, count, channels, sample.width) }

    for spot in scratch.spots {
      edit area = match spot.area {
        0 => a
        1 => b
        2 => c
        3 => d
        4 => e
        5 => f
        6 => g
        7 => h
        else => held
      }

      edit piece = area[spot.offset + start * planar.width..][..count * planar.width]
      edit row = rows.chunk(spot.channel, count * sample.width)
      match direction {
        :separating => samples.resize(row, sample, edit piece, planar)
        :interleaving => samples.resize(piece, planar, edit row, sample)
      }
    }

    if direction == :interleaving { transpose(rows, edit strip, channels, count, sample.width) }
  }
}
