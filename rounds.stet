// Shares the tiles of a recording out among cores, and lends each the ranges that it works in.
// grid.stet explains the terms.
//
// A list can't hold ranges that are edited, so they're named one by one: a to d are the regions
// that have tiles, and e to h are the rest of a larger planar recording. An audio parameter is only
// for proofs, and proofs/audio.stet explains it.

import parallel
import ./grid { Direction, Grid, Tile, parts, quarters }
import ./proofs/audio { Audio }
import ./strips { Scratch }

// Turns every tile into parked blocks, or back.
pub fn convert(
  edit buffer: [u8],
  edit held: [List<u8>],
  grid: Grid,
  direction: Direction,
  audio: ProofOnly<Audio>,
) {
  proved require audio.is_for(grid, direction),
    grid.has_rounds(),
    grid.shape().size() <= buffer.size
  proved require audio.is_all_at(buffer, held, audio.time_after(0))
  claim never panics
  claim audio.is_all_at(buffer, held, audio.time_after(grid.end_time()))

  proof {
    grid.rounds_are_in_order()
    audio.parts_are_in_step(buffer, held, 0)
  }

  starts: [Int; 4] = [
    grid.regions[1].rounds_start,
    grid.regions[2].rounds_start,
    grid.regions[3].rounds_start,
    grid.regions[4].rounds_start,
  ]
  rest_starts = [
    grid.regions[5].rounds_start - starts[3],
    grid.regions[6].rounds_start - starts[3],
    grid.regions[7].rounds_start - starts[3],
    buffer.size - starts[3],
  ]

  cut_in_four(edit buffer, starts, (edit a, edit b, edit c, edit d, edit rest) => {
    cut_in_four(edit rest, rest_starts, (edit e, edit f, edit g, edit h, edit _) => {
      convert_parts(
        edit a,
        edit b,
        edit c,
        edit d,
        edit e,
        edit f,
        edit g,
        edit h,
        edit held,
        grid,
        direction,
        audio,
      )
    })
  })

  proof audio.parts_are_in_step(buffer, held, parts)
}

fn convert_parts(
  edit a: [u8],
  edit b: [u8],
  edit c: [u8],
  edit d: [u8],
  edit e: [u8],
  edit f: [u8],
  edit g: [u8],
  edit h: [u8],
  edit held: [List<u8>],
  grid: Grid,
  direction: Direction,
  audio: ProofOnly<Audio>,
) {
  proved require audio.is_for(grid, direction), grid.has_rounds()
  proved require audio.regions_are_done([a, b, c, d, e, f, g, h], 0), audio.held_are_done(held, 0)
  claim never panics
  claim audio.regions_are_done([a, b, c, d, e, f, g, h], parts) and audio.held_are_done(held, parts)

  proof grid.rounds_are_in_order()
  size = grid.part_size(grid.regions[0])
  (e_size, f_size) = (grid.part_size(grid.regions[4]), grid.part_size(grid.regions[5]))
  (g_size, h_size) = (grid.part_size(grid.regions[6]), grid.part_size(grid.regions[7]))
  parallel.each_index(parts, part => {
    invariant audio.held_are_waiting(held, part)
    invariant audio.are_waiting(a, 0, size, part) and audio.are_waiting(b, 1, size, part)
    invariant audio.are_waiting(c, 2, size, part) and audio.are_waiting(d, 3, size, part)
    invariant audio.are_waiting(e, 4, e_size, part) and audio.are_waiting(f, 5, f_size, part)
    invariant audio.are_waiting(g, 6, g_size, part) and audio.are_waiting(h, 7, h_size, part)
    invariant audio.held_are_finished(held, part)
    invariant audio.are_finished(a, 0, size, part) and audio.are_finished(b, 1, size, part)
    invariant audio.are_finished(c, 2, size, part) and audio.are_finished(d, 3, size, part)
    invariant audio.are_finished(e, 4, e_size, part) and audio.are_finished(f, 5, f_size, part)
    invariant audio.are_finished(g, 6, g_size, part) and audio.are_finished(h, 7, h_size, part)

    convert_part(
      edit a.chunk(part, size),
      edit b.chunk(part, size),
      edit c.chunk(part, size),
      edit d.chunk(part, size),
      edit e.chunk(part, e_size),
      edit f.chunk(part, f_size),
      edit g.chunk(part, g_size),
      edit h.chunk(part, h_size),
      edit held[part][..],
      grid,
      part,
      direction,
      audio,
    )
  })
}

// Lends the four ranges that end at these bounds, and the rest of the bytes.
inline fn cut_in_four(
  edit bytes: [u8],
  bounds: [Int; 4],
  use: fn(edit [u8], edit [u8], edit [u8], edit [u8], edit [u8]),
) {
  (a, b, c, d) = (bounds[0], bounds[1], bounds[2], bounds[3])
  use(
    edit bytes[..d][..c][..b][..a],
    edit bytes[..d][..c][..b][a..],
    edit bytes[..d][..c][b..],
    edit bytes[..d][c..],
    edit bytes[d..],
  )
}

// Separating goes forward, so blocks only overwrite tiles that have been read. Interleaving goes
// backward, so tiles only overwrite blocks that have been read.
fn convert_part(
  edit a: [u8],
  edit b: [u8],
  edit c: [u8],
  edit d: [u8],
  edit e: [u8],
  edit f: [u8],
  edit g: [u8],
  edit h: [u8],
  edit held: [u8],
  grid: Grid,
  part: Size,
  direction: Direction,
  audio: ProofOnly<Audio>,
) {
  proved require audio.is_for(grid, direction), grid.has_rounds(), part < parts

  // A parallel loop has to meet these, and its proof only succeeds if it takes them one by one.
  proved require audio.has_taken(a, part, 0, 0)
  proved require audio.has_taken(b, part, 1, 0)
  proved require audio.has_taken(c, part, 2, 0)
  proved require audio.has_taken(d, part, 3, 0)
  proved require audio.has_taken(e, part, 4, 0)
  proved require audio.has_taken(f, part, 5, 0)
  proved require audio.has_taken(g, part, 6, 0)
  proved require audio.has_taken(h, part, 7, 0)
  proved require audio.has_taken(held, part, 8, 0)
  claim never panics
  claim audio.have_taken([a, b, c, d, e, f, g, h, held], part, grid.end_time())

  var scratch = Scratch(grid)
  tiles = grid.part_rounds * quarters
  for step in 0..tiles {
    invariant scratch.suits(grid) and audio.have_taken([a, b, c, d, e, f, g, h, held], part, step)

    number = if direction == :separating { step } else { tiles - 1 - step }
    tile = Tile { part, round: number / quarters, quarter: number % quarters }
    work = TileWork { grid, tile, direction, audio }
    match tile.quarter {
      0 => work.run(
        edit a,
        edit b,
        edit c,
        edit d,
        edit e,
        edit f,
        edit g,
        edit h,
        edit held,
        edit scratch,
      )
      1 => work.run(
        edit b,
        edit c,
        edit d,
        edit a,
        edit e,
        edit f,
        edit g,
        edit h,
        edit held,
        edit scratch,
      )
      2 => work.run(
        edit c,
        edit d,
        edit a,
        edit b,
        edit e,
        edit f,
        edit g,
        edit h,
        edit held,
        edit scratch,
      )
      else => work.run(
        edit d,
        edit a,
        edit b,
        edit c,
        edit e,
        edit f,
        edit g,
        edit h,
        edit held,
        edit scratch,
      )
    }
  }
}

data TileWork { grid: read Grid, tile: Tile, direction: Direction, audio: ProofOnly<Audio> }

// The tile is in own, and its blocks there come before it. x, y and z are the next three regions,
// going around.
fn TileWork.run(
  self,
  edit own: [u8],
  edit x: [u8],
  edit y: [u8],
  edit z: [u8],
  edit e: [u8],
  edit f: [u8],
  edit g: [u8],
  edit h: [u8],
  edit held: [u8],
  edit scratch: Scratch,
) {
  spec forward = if @direction == :separating { 1 } else { 0 }
  proved require @audio.is_for(@grid, @direction), @grid.has_tile(@tile), scratch.suits(@grid)
  proved require own.size == @grid.area_size(@tile.quarter)
  proved require @audio.are_at([own, x, y, z, e, f, g, h, held], @tile, @tile.time() + 1 - forward)
  claim never panics
  claim scratch.suits(@grid)
  claim @audio.are_at([own, x, y, z, e, f, g, h, held], @tile, @tile.time() + forward)

  TileWork { grid, tile, direction, audio } = self
  proof audio.areas_are_cut([own, x, y, z, e, f, g, h, held], tile)
  own.edit_split(tile.round * grid.tile_size(), (edit before, edit frames) => match direction {
    :separating => strips.separate(
      frames,
      edit before,
      edit x,
      edit y,
      edit z,
      edit e,
      edit f,
      edit g,
      edit h,
      edit held,
      edit scratch,
      grid,
      tile,
      audio,
    )
    :interleaving => {
      areas = [before[..], x[..], y[..], z[..], e[..], f[..], g[..], h[..], held[..]]
      strips.interleave(edit frames, areas, edit scratch, grid, tile, audio)
    }
  })

  proof audio.areas_are_cut([own, x, y, z, e, f, g, h, held], tile)
}
