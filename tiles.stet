// Changes a recording's layout in two passes over its buffer. One transposes each tile through a
// scratch area, and the other moves whole blocks. grid.stet explains the terms.

import ./cycles
import ./grid { Count, Grid, Link, Seam }
import ./recordings { Recording }
import ./samples
import ./transpose { transpose }

// Turns an interleaved recording into a planar one that has the channels in keep, and may have
// narrower samples.
pub fn separate(edit buffer: [u8], from: Recording, to: Recording, keep: [Size], tile_size: Count) {
  links = List.filled_by(keep.size, track => Link { channel: keep[track], track })
  grid = Grid(from, to, links, tile_size)
  seams = grid.seams().map(seam => (seam, read_frames(buffer, grid, seam)))

  buffer[..grid.tiles * grid.tile_size()].parallel_chunks(grid.part_size(), (_, edit part) => {
    separate_part(edit part, grid)
  })

  block_size = grid.block_size()
  cycles.move_blocks(edit buffer, to.size() / block_size, block_size, block_size, slot => {
    grid.tiled_slot(try grid.planar_block(slot))
  })

  for (seam, rows) in seams { write_tracks(edit buffer, grid, seam, rows) }
}

// Goes forward, so blocks only overwrite tiles that have been read. The first few samples of each
// row finish the previous tile's block, and the rest begin this tile's.
fn separate_part(edit part: [u8], grid: Grid) {
  (wide, narrow) = (grid.interleaved.sample, grid.planar.sample)
  block_size = grid.block_size()
  leads = grid.links.map(link => grid.lead(link.track))
  var rows = List.filled(grid.tile_size(), u8(0))
  for tile in 0..part.size / rows.size {
    transpose(
      part.chunk(tile, rows.size),
      edit rows,
      grid.tile_frames,
      grid.interleaved.channels,
      wide.width,
    )
    for i, link in grid.links {
      row = rows.chunk(link.channel, grid.tile_frames * wide.width)
      (row_cut, block_cut) = (leads[i] * wide.width, block_size - leads[i] * narrow.width)
      slot = tile * grid.links.size + i
      samples.resize(row[row_cut..], wide, edit part.chunk(slot, block_size)[..block_cut], narrow)
      if tile > 0 {
        edit previous = part.chunk(slot - grid.links.size, block_size)
        samples.resize(row[..row_cut], wide, edit previous[block_cut..], narrow)
      }
    }
  }
}

// Returns a seam of the interleaved recording, with a row for each channel.
fn read_frames(buffer: [u8], grid: Grid, seam: Seam) -> List<u8> {
  from = grid.interleaved
  frames = buffer[seam.start * from.frame_size()..][..seam.frames * from.frame_size()]
  var rows = List.filled(frames.size, u8(0))
  transpose(frames, edit rows, seam.frames, from.channels, from.sample.width)
  rows
}

fn write_tracks(edit buffer: [u8], grid: Grid, seam: Seam, rows: [u8]) {
  (wide, narrow) = (grid.interleaved.sample, grid.planar.sample)
  for link in grid.links {
    edit track = buffer.chunk(link.track, grid.planar.track_size())
    edit place = track[seam.start * narrow.width..][..seam.frames * narrow.width]
    samples.resize(rows.chunk(link.channel, seam.frames * wide.width), wide, edit place, narrow)
  }
}

// Turns the tracks in keep of a planar recording into an interleaved one, which may have wider
// samples. It takes the steps of separate in reverse.
pub fn interleave(
  edit buffer: [u8],
  from: Recording,
  to: Recording,
  keep: [Size],
  tile_size: Count,
) {
  links = List.filled_by(keep.size, channel => Link { channel, track: keep[channel] })
  grid = Grid(to, from, links, tile_size)
  seams = grid.seams().map(seam => (seam, read_tracks(buffer, grid, seam)))

  block_size = grid.block_size()
  cycles.move_blocks(edit buffer, to.size() / block_size, block_size, block_size, slot => {
    grid.planar_slot(try grid.tiled_block(slot))
  })

  buffer[..grid.tiles * grid.tile_size()].parallel_chunks(grid.part_size(), (_, edit part) => {
    interleave_part(edit part, grid)
  })

  for (seam, rows) in seams { write_frames(edit buffer, grid, seam, rows) }
}

// Goes backward, so tiles only overwrite blocks that have been read. The first tile is a seam.
fn interleave_part(edit part: [u8], grid: Grid) {
  (wide, narrow) = (grid.interleaved.sample, grid.planar.sample)
  block_size = grid.block_size()
  leads = grid.links.map(link => grid.lead(link.track))
  var rows = List.filled(grid.tile_size(), u8(0))
  for tile in reverse 1..part.size / rows.size {
    for i, link in grid.links {
      edit row = rows.chunk(link.channel, grid.tile_frames * wide.width)
      (row_cut, block_cut) = (leads[i] * wide.width, block_size - leads[i] * narrow.width)
      slot = tile * grid.links.size + i
      previous = part.chunk(slot - grid.links.size, block_size)
      samples.resize(previous[block_cut..], narrow, edit row[..row_cut], wide)
      samples.resize(part.chunk(slot, block_size)[..block_cut], narrow, edit row[row_cut..], wide)
    }

    transpose(
      rows,
      edit part.chunk(tile, rows.size),
      grid.interleaved.channels,
      grid.tile_frames,
      wide.width,
    )
  }
}

// Returns a seam of the planar recording, with a row for each channel of the interleaved one.
fn read_tracks(buffer: [u8], grid: Grid, seam: Seam) -> List<u8> {
  (wide, narrow) = (grid.interleaved.sample, grid.planar.sample)
  var rows = List.filled(seam.frames * grid.interleaved.frame_size(), u8(0))
  for link in grid.links {
    track = buffer.chunk(link.track, grid.planar.track_size())
    place = track[seam.start * narrow.width..][..seam.frames * narrow.width]
    samples.resize(place, narrow, edit rows.chunk(link.channel, seam.frames * wide.width), wide)
  }

  rows
}

fn write_frames(edit buffer: [u8], grid: Grid, seam: Seam, rows: [u8]) {
  to = grid.interleaved
  edit frames = buffer[seam.start * to.frame_size()..][..rows.size]
  transpose(rows, edit frames, to.channels, seam.frames, to.sample.width)
}
