part of model

pub spec fn fits(bits: Int, width: Int) -> Bool {
  0 <= bits < match width {
    1 => 1 << 8
    2 => 1 << 16
    3 => 1 << 24
    4 => 1 << 32
    else => 1 << 64
  }
}

// The bytes of some samples, one after another.
spec fn packed(samples: [Int], width: Int) -> [u8] {
  opaque

  require is_width(width), every bits in samples { fits(bits, width) }
  claim result.size == samples.size * width
  claim every i in 0..samples.size { bits_at(result, i * width, width) == samples[i] } by {
    cases width
  }

  last = samples.last() else return []
  packed(samples[..samples.size - 1], width) + bytes_of(last, width)
}

spec fn bytes_of(bits: Int, width: Int) -> [u8] {
  opaque

  require is_width(width), fits(bits, width)
  claim result.size == width and bits_at(result, 0, width) == bits by { cases width }

  u64(bits).le_bytes()[..width]
}

pub proof fn same_samples_are_same_bytes(a: [u8], b: [u8], width: Int, count: Int) {
  require is_width(width), a.size == count * width, b.size == a.size
  require every i in 0..count { bits_at(a, i * width, width) == bits_at(b, i * width, width) }
  claim a == b

  prove every at in 0..a.size { a[at] == b[at] } by {
    same_sample_is_same_bytes(a, b, at / width * width, width)
  }
}

proof fn same_sample_is_same_bytes(a: [u8], b: [u8], start: Int, width: Int) {
  require is_width(width), 0 <= start, start + width <= a.size, b.size == a.size
  require bits_at(a, start, width) == bits_at(b, start, width)
  claim every at in start..start + width { a[at] == b[at] }
}

pub proof fn bits_in_view(bytes: [u8], start: Int, at: Int, width: Int) {
  require 0 <= start <= bytes.size, 0 <= at
  claim bits_at(bytes[start..], at, width) == bits_at(bytes, start + at, width)
}

pub proof fn same_bytes_are_same_bits(a: [u8], b: [u8], at: Int, width: Int) {
  require is_width(width), a.size == b.size
  require every i in max(at, 0)..min(at + width, a.size) { a[i] == b[i] }
  claim bits_at(a, at, width) == bits_at(b, at, width)
}

pub proof fn bits_in_range(bytes: [u8], start: Int, size: Int, at: Int, width: Int) {
  require is_width(width), 0 <= start <= bytes.size - size, 0 <= at <= size - width
  claim bits_at(bytes[start..][..size], at, width) == bits_at(bytes, start + at, width)
}

// Some whole rows of a matrix are a matrix too.
pub proof fn cells_in_rows(bytes: [u8], columns: Int, width: Int, first: Int, rows: Int) {
  spec (start, size) = (first * columns * width, rows * columns * width)

  require is_width(width), 0 <= first, 0 <= rows, 0 <= columns, start + size <= bytes.size

  claim 0 <= start and 0 <= size
  claim every row in 0..rows {
    every column in 0..columns {
      cell(bytes[start..][..size], columns, width, row, column)
        == cell(bytes, columns, width, first + row, column)
    }
  }
}

pub proof fn cell_in_rows(
  bytes: [u8],
  columns: Int,
  width: Int,
  first: Int,
  rows: Int,
  row: Int,
  column: Int,
) {
  spec (start, size) = (first * columns * width, rows * columns * width)

  require is_width(width),
    0 <= first,
    0 <= row < rows,
    0 <= column < columns,
    start + size <= bytes.size

  claim 0 <= start and 0 <= size
  claim cell(bytes[start..][..size], columns, width, row, column)
    == cell(bytes, columns, width, first + row, column)
}

pub proof fn cell_is_inside(rows: Int, columns: Int, width: Int, row: Int, column: Int) {
  require 0 < width, 0 <= row < rows, 0 <= column < columns
  claim 0 <= row * columns + column < rows * columns
  claim 0 <= (row * columns + column) * width <= rows * columns * width - width
}

// A chunk of a parallel loop has a whole number of frames.
pub proof fn batch_is_whole(frame_size: Int, batch: Int, count: Int, start: Int, size: Int) {
  spec (first, frames) = (start / frame_size, size / frame_size)

  require 0 < frame_size, 0 < batch, 0 <= start < count * frame_size
  require start % (batch * frame_size) == 0
  require size == min(batch * frame_size, count * frame_size - start)

  claim start == first * frame_size and size == frames * frame_size
  claim frames == min(batch, count - first)
  claim (start + batch * frame_size) / frame_size == first + batch

  division_is_unique(size, frame_size, min(batch, count - first), 0)
}

// Picks out one sample of a run that has been resized.
pub proof fn sample_is_resized(
  source: [u8],
  from: Sample,
  from_start: Int,
  target: [u8],
  to: Sample,
  to_start: Int,
  length: Int,
  i: Int,
) {
  spec (from_size, to_size) = (length * from.width, length * to.width)

  require 0 <= i < length
  require 0 <= from_start <= source.size - from_size, 0 <= to_start <= target.size - to_size
  require target[to_start..][..to_size] == all_resized(source[from_start..][..from_size], from, to)

  claim bits_at(target, to_start + i * to.width, to.width)
    == resized(bits_at(source, from_start + i * from.width, from.width), from, to)

  cell_is_inside(1, length, from.width, 0, i)
  cell_is_inside(1, length, to.width, 0, i)
  bits_in_range(target, to_start, to_size, i * to.width, to.width)
}

pub proof fn moved_bytes_are_same_bits(a: [u8], a_at: Int, b: [u8], b_at: Int, width: Int) {
  require is_width(width), every i in 0..width { a.get(a_at + i) == b.get(b_at + i) }
  claim bits_at(a, a_at, width) == bits_at(b, b_at, width)
}

pub proof fn same_cells_are_same_bytes(a: [u8], b: [u8], rows: Int, columns: Int, width: Int) {
  require is_width(width),
    0 <= rows,
    0 < columns,
    a.size == rows * columns * width,
    b.size == a.size
  require every row in 0..rows {
    every column in 0..columns {
      cell(a, columns, width, row, column) == cell(b, columns, width, row, column)
    }
  }

  claim a == b

  prove every i in 0..rows * columns {
    bits_at(a, i * width, width) == bits_at(b, i * width, width)
  } by {
    prove cell(a, columns, width, i / columns, i % columns)
      == cell(b, columns, width, i / columns, i % columns)
  }

  same_samples_are_same_bytes(a, b, width, rows * columns)
}

// The samples of a converted recording, in the order that its layout has them.
spec fn samples_of(before: [u8], from: Recording, to: Recording, keep: [Size]?) -> [Int] {
  opaque

  claim result.size == to.channels * to.frames
    and every bits in result { fits(bits, to.sample.width) }

  range_list(0, to.channels * to.frames).map(i => {
    length = max(to.frames, 1)
    (frame, channel) = if to.layout == :planar {
      (i % length, i / length)
    } else {
      (i / to.channels, i % to.channels)
    }

    resized(sample_at(before, from, frame, source_of(keep, channel)), from.sample, to.sample)
  })
}

proof fn samples_are_in_order(before: [u8], from: Recording, to: Recording, keep: [Size]?) {
  spec after = packed(samples_of(before, from, to, keep), to.sample.width)
  claim every frame in 0..to.frames {
    every channel in 0..to.channels {
      sample_at(after, to, frame, channel)
        == resized(sample_at(before, from, frame, source_of(keep, channel)), from.sample, to.sample)
    }
  } by {
    cell_is_inside(to.channels, to.frames, 1, channel, frame)
    index_splits(frame, channel, to.channels)
    index_splits(channel, frame, to.frames)
    i = if to.layout == :planar {
      channel * to.frames + frame
    } else {
      frame * to.channels + channel
    }

    prove sample_at(after, to, frame, channel)
      == bits_at(after, i * to.sample.width, to.sample.width)
  }
}

// A recording's samples don't depend on the bytes after it.
pub proof fn samples_in_front(bytes: [u8], recording: Recording, size: Int) {
  require recording.size() <= size <= bytes.size
  claim every frame in 0..recording.frames {
    every channel in 0..recording.channels {
      sample_at(bytes[..size], recording, frame, channel)
        == sample_at(bytes, recording, frame, channel)
    }
  } by {
    width = recording.sample.width
    cell_is_inside(recording.channels, recording.frames, width, channel, frame)
  }
}

pub proof fn converted_in_front(
  before: [u8],
  from: Recording,
  after: [u8],
  to: Recording,
  keep: [Size]?,
  size: Int,
) {
  require can_convert(from, to, keep),
    max(from.size(), to.size()) <= size <= min(before.size, after.size)
  require is_converted(before[..size], from, after[..size], to, keep)
  claim is_converted(before, from, after, to, keep)

  samples_in_front(before, from, size)
  samples_in_front(after, to, size)
}

// Two conversions make one, if only one of them picks channels and only one changes the kind.
pub proof fn conversions_join(
  first: [u8],
  from: Recording,
  second: [u8],
  middle: Recording,
  third: [u8],
  to: Recording,
  earlier: [Size]?,
  later: [Size]?,
) {
  require can_convert(from, middle, earlier), can_convert(middle, to, later)
  require earlier is none or later is none,
    middle.sample == from.sample or middle.sample == to.sample
  require is_converted(first, from, second, middle, earlier),
    is_converted(second, middle, third, to, later)
  claim is_converted(first, from, third, to, earlier else later)
}

pub proof fn same_microphones_are_listed(
  before: [Size],
  from: Recording,
  after: [Size],
  to: Recording,
  keep: [Size]?,
) {
  require can_convert(from, to, keep), are_same_microphones(before, from, after, to, keep)
  claim before.size <= from.channels
  claim every channel in 0..to.channels {
    after.has(channel) == before.has(source_of(keep, channel))
  }

  pigeonhole_in_range(before, channel => channel, 0, from.channels)
}

// A flip before a conversion, or after it, makes one conversion with flips.
pub proof fn flip_joins(
  first: [u8],
  second: [u8],
  third: [u8],
  last: [u8],
  flipped_from: [Size],
  from: Recording,
  flipped_to: [Size],
  to: Recording,
  keep: [Size]?,
) {
  require can_convert(from, to, keep),
    are_same_microphones(flipped_from, from, flipped_to, to, keep)
  require is_converted(second, from, third, to, keep)
  require if narrows(from.sample, to.sample) {
    is_flipped(first, second, from, flipped_from, zero_of(from.sample)) and last == third
  } else {
    second == first and is_flipped(third, last, to, flipped_to, zero_of(from.sample))
  }

  claim is_converted_with_flips(first, from, last, to, keep, flipped_to)

  same_microphones_are_listed(flipped_from, from, flipped_to, to, keep)
}

// Narrowing undoes widening.
pub proof fn comes_back(bits: Int, narrow: Sample, wide: Sample) {
  require not narrows(narrow, wide), fits(bits, narrow.width)
  require if narrow == :float32 and wide == :float64 {
    every float: u32 { narrow_float(widen_float(float)) == float }
  }

  claim resized(resized(bits, narrow, wide), wide, narrow) == bits

  if wide.is_float and not narrow.is_float { integer_comes_back(u32(bits), narrow.width) }
}

// Flipping back undoes flipping, unless an integer that keeps its kind had no negative.
pub proof fn flips_back(bits: Int, narrow: Sample, wide: Sample) {
  require not narrows(narrow, wide), fits(bits, narrow.width)
  require narrow != wide or not is_smallest(bits, narrow)
  require if narrow == :float32 and wide == :float64 {
    every float: u32 { narrow_float(widen_float(float)) == float }
  }

  claim flipped(flipped(bits, narrow, wide), wide, narrow) == bits

  comes_back(bits, narrow, wide)
}

pub proof fn same_recordings_are_same_bytes(a: [u8], b: [u8], recording: Recording) {
  spec (size, width) = (recording.size(), recording.sample.width)

  require size <= min(a.size, b.size)
  require every frame in 0..recording.frames {
    every channel in 0..recording.channels {
      sample_at(a, recording, frame, channel) == sample_at(b, recording, frame, channel)
    }
  }

  claim a[..size] == b[..size]

  samples_in_front(a, recording, size)
  if recording.layout == :interleaved {
    same_cells_are_same_bytes(a[..size], b[..size], recording.frames, recording.channels, width)
  } else if recording.frames > 0 {
    same_cells_are_same_bytes(a[..size], b[..size], recording.channels, recording.frames, width)
  }
}
