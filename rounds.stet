// Shares the tiles of a recording out among cores, and lends each the ranges that it works in.
// grid.stet explains the terms.
//
// A list can't hold ranges that are edited, so they're named one by one: a to d are the regions
// that have tiles, and e to h are the rest of a larger planar recording.

import parallel
import ./grid { Grid, Tile, parts, quarters }
import ./strips { Scratch }

pub type Direction = separating | interleaving

// Turns every tile into parked blocks, or back.
pub fn convert(edit buffer: [u8], edit held: [List<u8>], grid: Grid, direction: Direction) {
  starts: List<Int> = grid.regions.map(region => region.rounds_start)
  sizes = grid.regions.map(region => grid.part_size(region))
  size = sizes[0]
  (e_size, f_size, g_size, h_size) = (sizes[4], sizes[5], sizes[6], sizes[7])
  cut_in_four(edit buffer, starts[..5], (edit a, edit b, edit c, edit d, edit rest) => {
    rest_starts = starts[4..].map(start => start - starts[4]) + [rest.size]
    cut_in_four(edit rest, rest_starts, (edit e, edit f, edit g, edit h, edit _) => {
      parallel.each_index(parts, part => {
        edit e_part = e.chunk(part, e_size)
        edit f_part = f.chunk(part, f_size)
        edit g_part = g.chunk(part, g_size)
        edit h_part = h.chunk(part, h_size)
        edit held_part = held[part][..]
        convert_part(
          edit a.chunk(part, size),
          edit b.chunk(part, size),
          edit c.chunk(part, size),
          edit d.chunk(part, size),
          grid,
          part,
          direction,
          (area, use) => {
            edit bytes = match area {
              4 => e_part
              5 => f_part
              6 => g_part
              7 => h_part
              else => held_part
            }

            use(edit bytes)
          },
        )
      })
    })
  })
}

// Lends the four ranges between five bounds, of which the first is 0, and the rest of the bytes.
inline fn cut_in_four(
  edit bytes: [u8],
  bounds: [Int],
  use: fn(edit [u8], edit [u8], edit [u8], edit [u8], edit [u8]),
) {
  (a, b, c, d) = (bounds[1], bounds[2], bounds[3], bounds[4])
  use(
    edit bytes[..d][..c][..b][..a],
    edit bytes[..d][..c][..b][a..],
    edit bytes[..d][..c][b..],
    edit bytes[..d][c..],
    edit bytes[d..],
  )
}

// Separating goes forward, so blocks only overwrite tiles that have been read. Interleaving goes
// backward, so tiles only overwrite blocks that have been read. lend lends the areas after d.
fn convert_part(
  edit a: [u8],
  edit b: [u8],
  edit c: [u8],
  edit d: [u8],
  grid: Grid,
  part: Size,
  direction: Direction,
  lend: fn(Size, fn(edit [u8])),
) {
  var scratch = Scratch(grid)
  tiles = grid.part_rounds * quarters
  for step in 0..tiles {
    number = if direction == :separating { step } else { tiles - 1 - step }
    tile = Tile { part, round: number / quarters, quarter: number % quarters }
    match tile.quarter {
      0 => convert_tile(edit a, edit b, edit c, edit d, edit scratch, grid, tile, direction, lend)
      1 => convert_tile(edit b, edit c, edit d, edit a, edit scratch, grid, tile, direction, lend)
      2 => convert_tile(edit c, edit d, edit a, edit b, edit scratch, grid, tile, direction, lend)
      else =>
        convert_tile(edit d, edit a, edit b, edit c, edit scratch, grid, tile, direction, lend)
    }
  }
}

// The tile is in own, and its blocks there come before it. x, y and z are the next three regions,
// going around.
fn convert_tile(
  edit own: [u8],
  edit x: [u8],
  edit y: [u8],
  edit z: [u8],
  edit scratch: Scratch,
  grid: Grid,
  tile: Tile,
  direction: Direction,
  lend: fn(Size, fn(edit [u8])),
) {
  own.edit_split(tile.round * grid.tile_size(), (edit before, edit frames) => match direction {
    :separating => strips.separate(frames, edit scratch, grid, tile, (area, use) => {
      if area >= quarters { return lend(area, use) }
      edit bytes = match (area - tile.quarter).floor_mod(quarters) {
        0 => before
        1 => x
        2 => y
        else => z
      }

      use(edit bytes)
    })
    :interleaving => strips.interleave(
      edit frames,
      before,
      edit scratch,
      grid,
      tile,
      (area, use) => {
        if area >= quarters { return lend(area, (edit bytes) => use(bytes)) }
        use([before[..], x[..], y[..], z[..]][(area - tile.quarter).floor_mod(quarters)])
      },
    )
  })
}
