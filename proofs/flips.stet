part of flips

// The sample at an offset has been negated, and nothing else has changed.
spec fn has_negated(before: [u8], after: [u8], at: Int, sample: Sample, zero: Zero) -> Bool {
  width = sample.width
  0 <= at <= before.size - width
    and after.size == before.size
    and bits_at(after, at, width) == negated(bits_at(before, at, width), sample, zero)
    and after[..at] == before[..at]
    and after[at + width..] == before[at + width..]
}

// One channel has been negated in the first few frames.
spec fn is_negated(
  before: [u8],
  after: [u8],
  frames: Int,
  channels: Int,
  flipped: Int,
  done: Int,
  sample: Sample,
  zero: Zero,
) -> Bool {
  every frame in 0..frames {
    every channel in 0..channels {
      bits = cell(before, channels, sample.width, frame, channel)
      cell(after, channels, sample.width, frame, channel)
        == if channel == flipped and frame < done { negated(bits, sample, zero) } else { bits }
    }
  }
}

// Several channels have been negated in every frame.
spec fn are_negated(
  before: [u8],
  after: [u8],
  frames: Int,
  channels: Int,
  flipped: [Size],
  sample: Sample,
  zero: Zero,
) -> Bool {
  every frame in 0..frames {
    every channel in 0..channels {
      bits = cell(before, channels, sample.width, frame, channel)
      cell(after, channels, sample.width, frame, channel)
        == if flipped.has(channel) { negated(bits, sample, zero) } else { bits }
    }
  }
}

spec fn Flip.is_done(self, before: [u8], after: [u8], frames: Int) -> Bool {
  are_negated(before, after, frames, @channels, @flipped, @sample, @zero)
}

proof fn one_cell_is_negated(
  before: [u8],
  after: [u8],
  rows: Int,
  columns: Int,
  row: Int,
  column: Int,
  sample: Sample,
  zero: Zero,
) {
  spec width = sample.width

  require 0 <= row < rows, 0 <= column < columns
  require has_negated(before, after, (row * columns + column) * width, sample, zero)

  claim cell(after, columns, width, row, column)
    == negated(cell(before, columns, width, row, column), sample, zero)
  claim every r in 0..rows {
    every c in 0..columns {
      if r != row or c != column {
        cell(after, columns, width, r, c) == cell(before, columns, width, r, c)
      }
    }
  } by {
    if r != row or c != column { index_splits(row, column, columns) }
  }
}

// Rows that are outside the bytes that changed are as they were.
proof fn row_is_left(
  before: [u8],
  after: [u8],
  columns: Int,
  width: Int,
  first: Int,
  rows: Int,
  row: Int,
  column: Int,
) {
  spec (start, size) = (first * columns * width, rows * columns * width)

  require is_width(width), 0 <= column < columns, not (first <= row < first + rows)
  require 0 <= start, 0 <= size <= before.size - start, after.size == before.size
  require after[..start] == before[..start], after[start + size..] == before[start + size..]

  claim cell(after, columns, width, row, column) == cell(before, columns, width, row, column)

  at = (row * columns + column) * width
  prove at + width <= start or start + size <= at
}

proof fn batch_is_done(
  flip: Flip,
  original: [u8],
  before: [u8],
  after: [u8],
  first: Size,
  frames: Size,
) {
  spec (channels, width) = (flip.channels, flip.sample.width)
  spec (start, size) = (first * channels * width, frames * channels * width)

  require start + size <= original.size, before.size == original.size, after.size == before.size
  require flip.is_done(original, before, first), before[start..] == original[start..]
  require after[..start] == before[..start], after[start + size..] == before[start + size..]
  require flip.is_done(before[start..][..size], after[start..][..size], frames)

  claim flip.is_done(original, after, first + frames)

  prove every frame in 0..first {
    every channel in 0..channels {
      cell(after, channels, width, frame, channel) == cell(before, channels, width, frame, channel)
    }
  }

  prove every frame in first..first + frames {
    every channel in 0..channels {
      bits = cell(original, channels, width, frame, channel)
      cell(after, channels, width, frame, channel)
        == if flip.flipped.has(channel) { negated(bits, flip.sample, flip.zero) } else { bits }
    }
  } by {
    cell_in_rows(original, channels, width, first, frames, frame - first, channel)
    cell_in_rows(after, channels, width, first, frames, frame - first, channel)
  }
}

proof fn frames_are_flipped(flip: Flip, before: [u8], after: [u8], recording: Recording) {
  spec size = recording.size()

  require recording.layout == :interleaved, size <= before.size, after.size == before.size
  require flip.sample == recording.sample, flip.channels == recording.channels
  require flip.is_done(before[..size], after[..size], recording.frames)

  claim is_flipped(before, after, recording, flip.flipped, flip.zero)

  model.samples_in_front(before, recording, size)
  model.samples_in_front(after, recording, size)
}

proof fn track_is_flipped(
  flip: Flip,
  before: [u8],
  after: [u8],
  recording: Recording,
  track: Size,
) {
  spec (frames, width) = (recording.frames, recording.sample.width)
  spec (start, size) = (track * recording.track_size(), recording.track_size())

  require recording.layout == :planar, start + size <= before.size, after.size == before.size
  require flip.sample == recording.sample, flip.channels == 1, flip.flipped.has(0)
  require after[..start] == before[..start], after[start + size..] == before[start + size..]
  require flip.is_done(before[start..][..size], after[start..][..size], frames)

  claim every frame in 0..frames {
    every channel in 0..recording.channels {
      bits = sample_at(before, recording, frame, channel)
      sample_at(after, recording, frame, channel)
        == if channel == track { negated(bits, flip.sample, flip.zero) } else { bits }
    }
  } by {
    if channel == track {
      cell_in_track(before, frames, width, track, frame)
    } else {
      row_is_left(before, after, frames, width, track, 1, channel, frame)
    }
  }
}

proof fn cell_in_track(bytes: [u8], frames: Int, width: Int, track: Size, frame: Int) {
  spec (start, size) = (track * (frames * width), frames * width)

  require is_width(width), 0 <= frame < frames, start + size <= bytes.size

  claim cell(bytes[start..][..size], 1, width, frame, 0) == cell(bytes, frames, width, track, frame)
}
