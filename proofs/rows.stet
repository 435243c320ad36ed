// A run of frames goes between the layouts by way of a row for each channel. Strips and ragged ends
// both do that.

import ../model {
  all_resized, are_transposed, bits_at, bits_in_range, cell, cell_is_inside, cells_in_rows,
  same_cells_are_same_bytes, same_samples_are_same_bytes, sample_is_resized,
}
import ./audio { Audio, holds }

pub spec data Run { audio: Audio, first: Int, count: Int }

pub spec fn Run.is_valid(self) -> Bool {
  @audio.is_valid() and 0 <= @first and 0 <= @count and @first + @count <= @audio.grid.planar.frames
}

// Where the frames are in the interleaved recording, and their size.
pub spec fn Run.start(self) -> Int { @first * @audio.grid.interleaved.frame_size() }
pub spec fn Run.size(self) -> Int { @count * @audio.grid.interleaved.frame_size() }

// Where one channel's samples are in the planar recording, and their size.
pub spec fn Run.home(self, channel: Int) -> Int {
  (@audio.grid.track_of(channel) * @audio.grid.planar.frames + @first)
    * @audio.grid.planar.sample.width
}

pub spec fn Run.home_size(self) -> Int { @count * @audio.grid.planar.sample.width }
pub spec fn Run.row_size(self) -> Int { @count * @audio.grid.interleaved.sample.width }

// A channel's row has its samples, at the interleaved recording's width.
pub spec fn Run.has_row(self, rows: [u8], channel: Int) -> Bool {
  opaque

  every i in 0..@count {
    cell(rows, @count, @audio.grid.interleaved.sample.width, channel, i)
      == @audio.in_frames(@audio.frames, channel, @first + i)
  }
}

pub spec fn Run.has_rows(self, rows: [u8]) -> Bool {
  rows.size == @size()
    and every channel in 0..@audio.grid.interleaved.channels { @has_row(rows, channel) }
}

pub proof fn Run.is_inside(self) {
  require @is_valid()
  claim 0 <= @start() <= @start() + @size() <= @audio.frames.size <= 1 << 48

  @audio.sizes_fit()
}

pub proof fn Run.channel_is_inside(self, channel: Int) {
  require @is_valid(), @audio.grid.is_kept(channel)

  claim 0 <= channel < @audio.grid.interleaved.channels
  claim 0 <= channel * @row_size() <= @size() - @row_size()
  claim 0 <= @home(channel) <= @home(channel) + @home_size() <= @audio.tracks.size <= 1 << 48

  @audio.grid.kept_is_linked(channel)
  @audio.sizes_fit()
  mul_monotonic(channel + 1, @audio.grid.interleaved.channels, @row_size())
}

pub proof fn Run.rows_are_read(self, frames: [u8], rows: [u8]) {
  spec from = @audio.grid.interleaved

  require @is_valid(),
    frames.size == @size(),
    rows.size == @size(),
    holds(frames, 0, @audio.frames, @start(), @size())
  require are_transposed(frames, rows, @count, from.channels, from.sample.width)

  claim @has_rows(rows)

  cells_in_rows(@audio.frames, from.channels, from.sample.width, @first, @count)
}

pub proof fn Run.rows_are_written(self, rows: [u8], frames: [u8]) {
  spec to = @audio.grid.interleaved

  require @is_valid(), @has_rows(rows), frames.size == @size()
  require are_transposed(rows, frames, to.channels, @count, to.sample.width)

  claim holds(frames, 0, @audio.frames, @start(), @size())

  cells_in_rows(@audio.frames, to.channels, to.sample.width, @first, @count)
  goal = @audio.frames[@first * to.channels * to.sample.width..][..@count * to.channels
    * to.sample.width]

  same_cells_are_same_bytes(frames, goal, @count, to.channels, to.sample.width)
}

proof fn Run.home_has_sample(self, rows: [u8], channel: Int, i: Int) {
  require @is_valid(), @audio.grid.is_kept(channel), 0 <= i < @count

  spec (width, row_width) = (@audio.grid.planar.sample.width, @audio.grid.interleaved.sample.width)
  claim @audio.agrees_at(channel, @first + i)
  claim bits_at(@audio.tracks, @home(channel) + i * width, width)
    == @audio.in_tracks(@audio.tracks, channel, @first + i)
  claim bits_at(rows, channel * @row_size() + i * row_width, row_width)
    == cell(rows, @count, row_width, channel, i)
}

pub proof fn Run.row_becomes_track(self, rows: [u8], channel: Int) {
  spec (from, to) = (@audio.grid.interleaved.sample, @audio.grid.planar.sample)
  spec start = channel * @row_size()

  require @is_valid(), @audio.direction == :separating, @audio.grid.is_kept(channel)
  require @has_row(rows, channel), 0 <= start <= rows.size - @row_size()

  spec block = all_resized(rows[start..][..@row_size()], from, to)
  claim block.size == @home_size() and holds(block, 0, @audio.tracks, @home(channel), @home_size())

  goal = @audio.tracks[@home(channel)..][..@home_size()]
  prove every i in 0..@count {
    bits_at(block, i * to.width, to.width) == bits_at(goal, i * to.width, to.width)
  } by {
    @home_has_sample(rows, channel, i)
    bits_in_range(@audio.tracks, @home(channel), @home_size(), i * to.width, to.width)
  }

  same_samples_are_same_bytes(block, goal, to.width, @count)
}

pub proof fn Run.track_becomes_row(self, block: [u8], rows: [u8], channel: Int) {
  spec (to, from) = (@audio.grid.interleaved.sample, @audio.grid.planar.sample)
  spec start = channel * @row_size()

  require @is_valid(), @audio.direction == :interleaving, @audio.grid.is_kept(channel)
  require block.size == @home_size(), holds(block, 0, @audio.tracks, @home(channel), @home_size())
  require 0 <= start <= rows.size - @row_size(),
    rows[start..][..@row_size()] == all_resized(block, from, to)

  claim @has_row(rows, channel)

  prove every i in 0..@count {
    cell(rows, @count, to.width, channel, i) == @audio.in_frames(@audio.frames, channel, @first + i)
  } by {
    @home_has_sample(rows, channel, i)
    sample_is_resized(@audio.tracks, from, @home(channel), rows, to, start, @count, i)
  }
}

pub proof fn Run.row_is_kept(self, before: [u8], after: [u8], channel: Int) {
  spec (width, start) = (@audio.grid.interleaved.sample.width, channel * @row_size())

  require @has_row(before, channel), holds(after, start, before, start, @row_size())

  claim @has_row(after, channel)

  prove every i in 0..@count {
    cell(after, @count, width, channel, i) == cell(before, @count, width, channel, i)
  } by {
    cell_is_inside(1, @count, width, 0, i)
    bits_in_range(after, start, @row_size(), i * width, width)
    bits_in_range(before, start, @row_size(), i * width, width)
    unfold cell
  }
}
