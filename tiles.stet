// Changes a recording's layout in two passes over its buffer. One transposes each tile through a
// scratch area, and the other moves whole blocks. grid.stet explains the terms.

import parallel
import ./cycles { Route, Slots }
import ./grid { Count, Direction, Grid, Link, RaggedEnd, Region, lines_up, parts, quarters }
import ./proofs/audio { Audio }
import ./recordings { Recording }
import ./rounds
import ./samples
import ./transpose { transpose }

// Turns an interleaved recording into a planar one that has the channels in keep, and may have
// samples of another width.
pub fn separate(edit buffer: [u8], from: Recording, to: Recording, keep: [Size], tile_size: Count) {
  require lines_up(from, to)

  links = List.filled_by(keep.size, track => Link { channel: keep[track], track })
  separate_grid(edit buffer, Grid(from, to, links, tile_size))
}

fn separate_grid(edit buffer: [u8], grid: Grid) {
  ends = grid.ragged_ends().map(end => (end, read_frames(buffer, grid, end)))

  if grid.part_rounds > 0 {
    size = grid.block_size()
    var held = List.filled_by(parts, _ => List.filled(grid.held_size(), u8(0)))
    rounds.convert(
      edit buffer,
      edit held,
      grid,
      :separating,
      proof_only(Audio { grid, direction: :separating, frames: [], tracks: [] }),
    )
    grid.each_held(
      (part, offset, slot) => buffer[slot..][..size].copy_from(held[part][offset..][..size])
    )

    each_region(
      edit buffer,
      grid,
      (region, edit bytes) => move_blocks(edit bytes, grid, region, :separating),
    )
  }

  for (end, rows) in ends { write_tracks(edit buffer, grid, end, rows) }
}

// Turns the tracks in keep of a planar recording into an interleaved one, which may have samples
// of another width.
pub fn interleave(
  edit buffer: [u8],
  from: Recording,
  to: Recording,
  keep: [Size],
  tile_size: Count,
) {
  require lines_up(to, from)

  links = List.filled_by(keep.size, channel => Link { channel, track: keep[channel] })
  interleave_grid(edit buffer, Grid(to, from, links, tile_size))
}

// Takes the steps of separate_grid in reverse.
fn interleave_grid(edit buffer: [u8], grid: Grid) {
  ends = grid.ragged_ends().map(end => (end, read_tracks(buffer, grid, end)))

  if grid.part_rounds > 0 {
    size = grid.block_size()
    each_region(
      edit buffer,
      grid,
      (region, edit bytes) => move_blocks(edit bytes, grid, region, :interleaving),
    )

    var held = List.filled_by(parts, _ => List.filled(grid.held_size(), u8(0)))
    grid.each_held(
      (part, offset, slot) => held[part][offset..][..size].copy_from(buffer[slot..][..size])
    )
    rounds.convert(
      edit buffer,
      edit held,
      grid,
      :interleaving,
      proof_only(Audio { grid, direction: :interleaving, frames: [], tracks: [] }),
    )
  }

  for (end, rows) in ends { write_frames(edit buffer, grid, end, rows) }
}

// Changes a recording's layout, and nothing else. That transposes a matrix, and either side of it
// can be treated as the channels. Taking the shorter side keeps the frames of the grid small.
pub fn turn(edit buffer: [u8], from: Recording, tile_size: Count) {
  (channels, frames) = (min(from.channels, from.frames), max(from.channels, from.frames))

  // A single channel or frame lies the same way in both layouts.
  if channels <= 1 { return }

  interleaved = Recording { layout: :interleaved, sample: from.sample, channels, frames }
  planar = Recording { ..interleaved, layout: :planar }
  keep = List.filled_by(channels, channel => Size(channel))
  if (from.layout == :interleaved) == (from.channels == channels) {
    separate(edit buffer, interleaved, planar, keep, tile_size)
  } else {
    interleave(edit buffer, planar, interleaved, keep, tile_size)
  }
}

fn move_blocks(edit bytes: [u8], grid: Grid, region: Region, direction: Direction) {
  spec size = grid.shape().start(region.number + 1) - grid.shape().start(region.number)
  proved require grid.has(region), bytes.size == size
  claim never panics
  claim grid.slots(direction, region.number).are_filled(old bytes, bytes)

  proof grid.slots_fit(direction, region.number)
  positions = if direction == :separating { grid.positions(region) } else { [] }
  route = Parking { grid, region, direction, positions }
  if region.lanes.size == region.lane_count {
    cycles.permute_blocks(edit bytes, route)
  } else {
    cycles.move_blocks(edit bytes, route)
  }
}

// Takes a region's blocks from where they're parked to their places in the tracks, or back.
data Parking { grid: read Grid, region: read Region, direction: Direction, positions: [Size?] }

Parking is Route {
  spec fn is_valid(self) -> Bool {
    @grid.has(@region) and if @direction == :separating { @grid.are_positions(@region, @positions) }
  }

  spec fn slots(self) -> Slots { @grid.slots(@direction, @region.number) }

  fn block_size(self) -> Size { @grid.block_size() }
  fn slot_count(self) -> Size { @grid.parking_slots(@region) }
  fn offset_of(self, slot: Size) -> Size { @grid.slot_offset(@region, slot) }

  fn source_of(self, slot: Size) -> Size? {
    match @direction {
      :separating => @grid.parked_slot_of(@region, @positions, slot)
      :interleaving => @grid.planar_slot(@region, slot)
    }
  }
}

// Works on four regions at a time, since each four are of one size.
fn each_region(edit buffer: [u8], grid: Grid, work: pure fn(Region, edit [u8])) {
  for regions in grid.regions.chunks(quarters) {
    bounds: List<Int> =
      regions.map(region => Int(grid.start(region))) + [grid.end(regions[quarters - 1])]
    parallel.parts(edit buffer, bounds, (i, edit bytes) => work(regions[i], edit bytes))
  }
}

// Returns a ragged end of the interleaved recording, with a row for each channel.
fn read_frames(buffer: [u8], grid: Grid, end: RaggedEnd) -> List<u8> {
  from = grid.interleaved
  frames = buffer[end.start * from.frame_size()..][..end.frames * from.frame_size()]
  var rows = List.filled(frames.size, u8(0))
  transpose(frames, edit rows, end.frames, from.channels, from.sample.width)
  rows
}

fn write_tracks(edit buffer: [u8], grid: Grid, end: RaggedEnd, rows: [u8]) {
  (in_frames, in_tracks) = (grid.interleaved.sample, grid.planar.sample)
  for link in grid.links {
    edit track = buffer.chunk(link.track, grid.planar.track_size())
    edit place = track[end.start * in_tracks.width..][..end.frames * in_tracks.width]
    samples.resize(
      rows.chunk(link.channel, end.frames * in_frames.width),
      in_frames,
      edit place,
      in_tracks,
    )
  }
}

// Returns a ragged end of the planar recording, with a row for each channel of the interleaved one.
fn read_tracks(buffer: [u8], grid: Grid, end: RaggedEnd) -> List<u8> {
  (in_frames, in_tracks) = (grid.interleaved.sample, grid.planar.sample)
  var rows = List.filled(end.frames * grid.interleaved.frame_size(), u8(0))
  for link in grid.links {
    track = buffer.chunk(link.track, grid.planar.track_size())
    place = track[end.start * in_tracks.width..][..end.frames * in_tracks.width]
    samples.resize(
      place,
      in_tracks,
      edit rows.chunk(link.channel, end.frames * in_frames.width),
      in_frames,
    )
  }

  rows
}

fn write_frames(edit buffer: [u8], grid: Grid, end: RaggedEnd, rows: [u8]) {
  to = grid.interleaved
  edit frames = buffer[end.start * to.frame_size()..][..rows.size]
  transpose(rows, edit frames, to.channels, end.frames, to.sample.width)
}
