// Changes a recording's layout in two passes over its buffer. One transposes each tile through a
// scratch area, and the other moves whole blocks. grid.stet explains the terms.

part proofs/tiles

import parallel
import ./budget
import ./cycles { Route, Slots }
import ./grid {
  Count, Direction, Grid, Link, RaggedEnd, Region, Turn, are_links, held_area, lines_up,
  max_held_tiles, max_ragged_tiles, parts, quarters, suits_a_grid,
}
import ./model {
  can_convert, cell, cell_is_inside, converted, is_converted, moved_bytes_are_same_bits, resized,
  sample_at, samples_in_front,
}
import ./proofs/audio { Audio, Block, holds, is_before }
import ./proofs/rows { Run }
import ./recordings { Layout, Recording }
import ./rounds
import ./samples
import ./transpose { transpose }

// Turns an interleaved recording into a planar one that has the channels in keep, and may have
// samples of another kind.
pub fn separate(
  edit buffer: [u8],
  from: Recording,
  to: Recording,
  keep: [Size],
  tile_size: Count,
  allowance: Size,
) {
  require lines_up(from, to)
  proved require from.layout == :interleaved, to.layout == :planar, can_convert(from, to, keep)
  proved require suits_a_grid(from), 0 < from.frames, max(from.size(), to.size()) <= buffer.size
  claim never panics
  claim is_converted(old buffer, from, buffer, to, keep)

  links = List.filled_by(keep.size, track => Link { channel: keep[track], track })
  grid = budget.affordable_grid(from, to, links, tile_size, allowance)
  proof audio_is_valid(grid, :separating, from, to, keep, buffer)
  separate_grid(edit buffer, grid, proof_only(audio_of(grid, :separating, buffer, keep)))
  proof goal_is_reached(grid, :separating, from, to, keep, old buffer, buffer)
}

fn separate_grid(edit buffer: [u8], grid: Grid, audio: ProofOnly<Audio>) {
  proved require audio.is_for(grid, :separating), audio.starts_in(buffer)
  claim never panics
  claim audio.has_all(buffer)

  ends = save_ends(buffer, grid, :separating, audio)
  if grid.part_rounds > 0 {
    var held = room_to_hold(grid)
    proof audio.frames_are_at_start(buffer, held)
    rounds.convert(edit buffer, edit held, grid, :separating, audio)
    proof all_are_parked(audio, buffer, held)
    put_back(edit buffer, held, grid, audio)
    move_blocks(edit buffer, grid, :separating, audio)
    proof blocks_end_at_home(audio, buffer)
  }

  write_ends(edit buffer, ends, grid, :separating, audio)
}

// Turns the tracks in keep of a planar recording into an interleaved one, which may have samples
// of another kind.
pub fn interleave(
  edit buffer: [u8],
  from: Recording,
  to: Recording,
  keep: [Size],
  tile_size: Count,
  allowance: Size,
) {
  require lines_up(to, from)
  proved require from.layout == :planar, to.layout == :interleaved, can_convert(from, to, keep)
  proved require suits_a_grid(from), 0 < from.frames, max(from.size(), to.size()) <= buffer.size
  claim never panics
  claim is_converted(old buffer, from, buffer, to, keep)

  links = List.filled_by(keep.size, channel => Link { channel, track: keep[channel] })
  grid = budget.affordable_grid(to, from, links, tile_size, allowance)
  proof audio_is_valid(grid, :interleaving, from, to, keep, buffer)
  interleave_grid(edit buffer, grid, proof_only(audio_of(grid, :interleaving, buffer, keep)))
  proof goal_is_reached(grid, :interleaving, from, to, keep, old buffer, buffer)
}

// Takes the steps of separate_grid in reverse.
fn interleave_grid(edit buffer: [u8], grid: Grid, audio: ProofOnly<Audio>) {
  proved require audio.is_for(grid, :interleaving), audio.starts_in(buffer)
  claim never panics
  claim audio.has_all(buffer)

  ends = save_ends(buffer, grid, :interleaving, audio)
  if grid.part_rounds > 0 {
    proof blocks_start_at_home(audio, buffer)
    move_blocks(edit buffer, grid, :interleaving, audio)
    var held = set_aside(buffer, grid, audio)
    proof all_can_be_collected(audio, buffer, held)
    rounds.convert(edit buffer, edit held, grid, :interleaving, audio)
    proof tiles_end_in_place(audio, buffer, held)
  }

  write_ends(edit buffer, ends, grid, :interleaving, audio)
}

// Changes a recording's layout, and nothing else. That transposes a matrix, and either side of it
// can be treated as the channels. Taking the shorter side keeps the frames of the grid small.
pub fn swap_layout(edit buffer: [u8], from: Recording, tile_size: Count, allowance: Size) {
  spec layout = if from.layout == :planar { Layout.interleaved } else { Layout.planar }
  proved require from.size() <= buffer.size
  claim never panics
  claim is_converted(old buffer, from, buffer, Recording { ..from, layout }, none)

  (channels, frames) = (min(from.channels, from.frames), max(from.channels, from.frames))

  // A single channel or frame lies the same way in both layouts.
  if channels <= 1 { return }

  interleaved = Recording { layout: :interleaved, sample: from.sample, channels, frames }
  planar = Recording { ..interleaved, layout: :planar }
  keep = List.filled_by(channels, channel => Size(channel))
  if (from.layout == :interleaved) == (from.channels == channels) {
    separate(edit buffer, interleaved, planar, keep, tile_size, allowance)
  } else {
    interleave(edit buffer, planar, interleaved, keep, tile_size, allowance)
  }
}

fn room_to_hold(grid: Grid) -> List<List<u8>> {
  proved require grid.has_rounds()
  claim never panics
  claim result.size == parts and every bytes in result { bytes.size == grid.area_size(held_area) }
  claim every bytes in result { parts * bytes.size <= max_held_tiles * grid.wide_tile_size() }

  proof grid.holds_little()
  size = grid.held_size()
  List.filled_by(parts, _ => List.filled(size, u8(0)))
}

// Copies each held block to its slot.
fn put_back(edit buffer: [u8], held: [List<u8>], grid: Grid, audio: ProofOnly<Audio>) {
  proved require audio.is_for(grid, :separating),
    grid.has_rounds(),
    grid.shape().size() <= buffer.size
  proved require audio.is_put_back(buffer, 0, 0, 0), audio.is_set_aside(held, parts, 0, 0)
  claim never panics
  claim audio.buffer_has_blocks(buffer, false)

  proof blocks_have_turns(audio)
  size = grid.block_size()
  for part in 0..parts {
    invariant audio.is_put_back(buffer, part, 0, 0)

    for area, region in grid.regions {
      invariant audio.is_put_back(buffer, part, area, 0)

      for number in 0..region.held {
        invariant audio.is_put_back(buffer, part, area, number)

        (offset, slot) = grid.held_block(region, part, number)
        spec before = buffer
        buffer[slot..][..size].copy_from(held[part][offset..][..size])
        proof block_is_put_back(audio, before, buffer, held, Turn { region: area, part, number })
      }
    }
  }
}

// Returns a copy of the blocks that each part holds.
fn set_aside(buffer: [u8], grid: Grid, audio: ProofOnly<Audio>) -> List<List<u8>> {
  proved require audio.is_for(grid, :interleaving),
    grid.has_rounds(),
    grid.shape().size() <= buffer.size
  proved require audio.is_put_back(buffer, parts, 0, 0)
  claim never panics
  claim audio.is_set_aside(result, parts, 0, 0)

  proof blocks_have_turns(audio)
  size = grid.block_size()
  var held = room_to_hold(grid)
  for part in 0..parts {
    for area, region in grid.regions {
      invariant audio.is_set_aside(held, part, area, 0)

      for number in 0..region.held {
        invariant audio.is_set_aside(held, part, area, number)

        (offset, slot) = grid.held_block(region, part, number)
        spec before = held
        held[part][offset..][..size].copy_from(buffer[slot..][..size])
        proof block_is_set_aside(audio, buffer, before, held, Turn { region: area, part, number })
      }
    }
  }

  held
}

// Works on four regions at a time, since each four are of one size.
fn move_blocks(edit buffer: [u8], grid: Grid, direction: Direction, audio: ProofOnly<Audio>) {
  proved require audio.is_for(grid, direction),
    grid.has_rounds(),
    grid.shape().size() <= buffer.size
  proved require audio.buffer_has_blocks(buffer, false)
  claim never panics
  claim audio.buffer_has_blocks(buffer, true)

  proof blocks_are_in_regions(audio, buffer, false)
  move_four_regions(edit buffer, 0, grid, direction, audio)
  move_four_regions(edit buffer, quarters, grid, direction, audio)
}

fn move_four_regions(
  edit buffer: [u8],
  first: Size,
  grid: Grid,
  direction: Direction,
  audio: ProofOnly<Audio>,
) {
  proved require audio.is_for(grid, direction),
    grid.has_rounds(),
    grid.shape().size() <= buffer.size
  proved require first + quarters <= held_area,
    audio.are_moved(buffer, first),
    audio.are_unmoved(buffer, first)
  claim never panics
  claim audio.are_moved(buffer, first + quarters) and audio.are_unmoved(buffer, first + quarters)

  proof regions_are_in_order(grid)
  regions = grid.regions[first..first + quarters]
  bounds: [Int; 5] = [
    grid.start(regions[0]),
    grid.start(regions[1]),
    grid.start(regions[2]),
    grid.start(regions[3]),
    grid.end(regions[3]),
  ]
  prove every i, bound in bounds { bound == grid.shape().start(first + i) }
  parallel.parts(edit buffer, bounds, (i, edit bytes) => {
    invariant audio.are_moved(buffer, first + i)
    invariant audio.are_unmoved(buffer, first + i)

    move_region(edit bytes, grid, regions[i], direction, audio)
  })
}

fn move_region(
  edit bytes: [u8],
  grid: Grid,
  region: Region,
  direction: Direction,
  audio: ProofOnly<Audio>,
) {
  proved require audio.is_for(grid, direction), grid.has(region)
  proved require bytes.size
    == grid.shape().start(region.number + 1) - grid.shape().start(region.number)
  proved require audio.region_has_blocks(bytes, region.number, false)
  claim never panics
  claim audio.region_has_blocks(bytes, region.number, true)

  proof grid.slots_fit(direction, region.number)
  positions = if direction == :separating { grid.positions(region) } else { [] }
  route = Parking { grid, region, direction, positions }
  if region.lanes.size == region.lane_count {
    cycles.permute_blocks(edit bytes, route)
  } else {
    cycles.move_blocks(edit bytes, route)
  }

  proof region_is_moved(audio, old bytes, bytes, region.number)
}

// Takes a region's blocks from where they're parked to their places in the tracks, or back.
data Parking { grid: read Grid, region: read Region, direction: Direction, positions: [Size?] }

Parking is Route {
  spec fn is_valid(self) -> Bool {
    @grid.has(@region) and if @direction == :separating { @grid.are_positions(@region, @positions) }
  }

  spec fn slots(self) -> Slots { @grid.slots(@direction, @region.number) }

  fn block_size(self) -> Size { @grid.block_size() }
  fn slot_count(self) -> Size { @grid.parking_slots(@region) }
  fn offset_of(self, slot: Size) -> Size { @grid.slot_offset(@region, slot) }

  fn source_of(self, slot: Size) -> Size? {
    match @direction {
      :separating => @grid.parked_slot_of(@region, @positions, slot)
      :interleaving => @grid.planar_slot(@region, slot)
    }
  }
}

// A ragged end, with a row for each channel of the interleaved recording.
data SavedEnd { end: RaggedEnd, rows: List<u8> }

fn save_ends(
  buffer: [u8],
  grid: Grid,
  direction: Direction,
  audio: ProofOnly<Audio>,
) -> List<SavedEnd> {
  proved require audio.is_for(grid, direction), audio.starts_in(buffer)
  claim never panics
  claim are_saved(audio, result)
  claim result.sum(saved => saved.rows.size) == grid.ragged_frames() * grid.interleaved.frame_size()
  claim result.sum(saved => saved.rows.size)
    <= max_ragged_tiles * grid.tile_frames * grid.interleaved.frame_size()

  ends = grid.ragged_ends()
  var saved = List<SavedEnd>()
  for i, end in ends {
    invariant saved.sum(each => each.rows.size)
      == ends[..i].sum(each => each.frames) * grid.interleaved.frame_size()
    invariant saved.size == i and every done in 0..i {
      saved[done].end == ends[done] and run_of(audio, ends[done]).has_rows(saved[done].rows)
    }

    rows = match direction {
      :separating => read_frames(buffer, grid, end, audio)
      :interleaving => read_tracks(buffer, grid, end, audio)
    }

    saved.push(SavedEnd { end, rows })
  }

  saved
}

fn write_ends(
  edit buffer: [u8],
  ends: [SavedEnd],
  grid: Grid,
  direction: Direction,
  audio: ProofOnly<Audio>,
) {
  proved require audio.is_for(grid, direction), grid.shape().size() <= buffer.size
  proved require are_saved(audio, ends), audio.has_tiled_frames(buffer)
  claim never panics
  claim audio.has_all(buffer)

  for i, saved in ends {
    invariant every frame in 0..grid.planar.frames {
      if grid.is_tiled(frame) or any done in 0..i { ends[done].end.has(frame) } {
        audio.has_frame(buffer, frame)
      }
    }

    spec before = buffer
    match direction {
      :separating => write_tracks(edit buffer, grid, saved.end, saved.rows, audio)
      :interleaving => write_frames(edit buffer, grid, saved.end, saved.rows, audio)
    }

    proof frames_are_kept(audio, before, buffer)
  }
}

fn read_frames(buffer: [u8], grid: Grid, end: RaggedEnd, audio: ProofOnly<Audio>) -> List<u8> {
  spec run = run_of(audio, end)
  proved require audio.is_for(grid, :separating), audio.starts_in(buffer), run.is_valid()
  claim never panics
  claim run.has_rows(result)

  proof run.is_inside()
  from = grid.interleaved
  frames = buffer[end.start * from.frame_size()..][..end.frames * from.frame_size()]
  var rows = List.filled(frames.size, u8(0))
  transpose(frames, edit rows, end.frames, from.channels, from.sample.width)
  proof run.rows_are_read(frames, rows)
  rows
}

fn write_tracks(
  edit buffer: [u8],
  grid: Grid,
  end: RaggedEnd,
  rows: [u8],
  audio: ProofOnly<Audio>,
) {
  spec run = run_of(audio, end)
  proved require audio.is_for(grid, :separating),
    grid.shape().size() <= buffer.size,
    run.is_valid(),
    run.has_rows(rows)
  claim never panics
  claim audio.is_nearer(old buffer, buffer)
    and every frame in end.start..end.start + end.frames { audio.has_frame(buffer, frame) }

  proof audio.sizes_fit()
  (in_frames, in_tracks) = (grid.interleaved.sample, grid.planar.sample)
  for i, link in grid.links {
    invariant audio.is_nearer(old buffer, buffer) and has_tracks(run, buffer, i)

    proof {
      grid.link_is_kept(i)
      run.channel_is_inside(link.channel)
      run.row_becomes_track(rows, link.channel)
    }

    row = rows.chunk(link.channel, end.frames * in_frames.width)
    start = (link.track * grid.planar.frames + end.start) * in_tracks.width
    samples.resize(row, in_frames, edit buffer[start..][..end.frames * in_tracks.width], in_tracks)
  }

  proof tracks_have_frames(run, buffer)
}

fn read_tracks(buffer: [u8], grid: Grid, end: RaggedEnd, audio: ProofOnly<Audio>) -> List<u8> {
  spec run = run_of(audio, end)
  proved require audio.is_for(grid, :interleaving), audio.starts_in(buffer), run.is_valid()
  claim never panics
  claim run.has_rows(result)

  (in_frames, in_tracks) = (grid.interleaved.sample, grid.planar.sample)
  var rows = List.filled(end.frames * grid.interleaved.frame_size(), u8(0))
  for i, link in grid.links {
    invariant rows.size == run.size() and every channel in 0..i { run.has_row(rows, channel) }

    proof {
      grid.link_is_kept(i)
      run.channel_is_inside(link.channel)
    }

    start = (link.track * grid.planar.frames + end.start) * in_tracks.width
    place = buffer[start..][..end.frames * in_tracks.width]
    spec before = rows
    samples.resize(
      place,
      in_tracks,
      edit rows.chunk(link.channel, end.frames * in_frames.width),
      in_frames,
    )
    proof run.track_becomes_row(place, rows, link.channel)
    prove every channel in 0..i { run.has_row(rows, channel) } by {
      mul_monotonic(channel + 1, i, run.row_size())
      run.row_is_kept(before, rows, channel)
    }
  }

  rows
}

fn write_frames(
  edit buffer: [u8],
  grid: Grid,
  end: RaggedEnd,
  rows: [u8],
  audio: ProofOnly<Audio>,
) {
  spec run = run_of(audio, end)
  proved require audio.is_for(grid, :interleaving),
    grid.shape().size() <= buffer.size,
    run.is_valid(),
    run.has_rows(rows)
  claim never panics
  claim audio.is_nearer(old buffer, buffer)
  claim every frame in end.start..end.start + end.frames { audio.has_frame(buffer, frame) } by {
    frames_have_frame(run, buffer, frame)
  }

  proof {
    audio.sizes_fit()
    run.is_inside()
  }

  to = grid.interleaved
  edit frames = buffer[end.start * to.frame_size()..][..rows.size]
  transpose(rows, edit frames, to.channels, end.frames, to.sample.width)
  proof run.rows_are_written(rows, frames)
}
