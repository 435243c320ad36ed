// Says what the right bytes are, in words that only claims use. None of this is compiled.

part proofs/model

import ./flips { Zero }
import ./floats { from_float32, from_float64, to_float32, to_float64 }
import ./recordings { Recording }
import ./samples {
  Sample, integer_comes_back, low_bytes, narrow_float, narrows, resize_int, to_level, widen_float,
}

// The bits of the little-endian sample that's at an offset.
pub spec fn bits_at(bytes: [u8], at: Int, width: Int) -> Int {
  match width {
    1 => byte_at(bytes, at)
    2 => pair_at(bytes, at)
    3 => pair_at(bytes, at) + (byte_at(bytes, at + 2) << 16)
    4 => word_at(bytes, at)
    else => word_at(bytes, at) + (word_at(bytes, at + 4) << 32)
  }
}

spec fn word_at(bytes: [u8], at: Int) -> Int { pair_at(bytes, at) + (pair_at(bytes, at + 2) << 16) }
spec fn pair_at(bytes: [u8], at: Int) -> Int { byte_at(bytes, at) + (byte_at(bytes, at + 1) << 8) }

spec fn byte_at(bytes: [u8], at: Int) -> Int {
  if 0 <= at < bytes.size { bytes[at] } else { 0 }
}

// A sample's bits as another kind.
pub spec fn resized(bits: Int, from: Sample, to: Sample) -> Int {
  opaque

  claim if from == to { result == bits }
  claim if fits(bits, from.width) { fits(result, to.width) }

  if from == to or not fits(bits, from.width) { return bits }

  match (from, to) {
    (:float32, :float64) => widen_float(u32(bits))
    (:float64, :float32) => narrow_float(u64(bits))
    (_, :float32) => to_float32(to_level(u32(bits), from.width))
    (_, :float64) => to_float64(to_level(u32(bits), from.width))
    (:float32, _) => low_bytes(u32.wrap(from_float32(u32(bits), to.width)), to.width)
    (:float64, _) => low_bytes(u32.wrap(from_float64(u64(bits), to.width)), to.width)
    else => resize_int(u32(bits), from.width, to.width)
  }
}

// A sample's negative, as the same kind. The smallest integer has none, and gives the largest.
pub spec fn negated(bits: Int, sample: Sample, zero: Zero) -> Int {
  opaque

  claim if fits(bits, sample.width) { fits(result, sample.width) }

  sign = 1 << (8 * sample.width - 1)
  if not sample.is_float {
    return if bits == 0 { 0 } else if bits == sign { sign - 1 } else { 2 * sign - bits }
  }

  if bits == 0 and zero == :stays { 0 } else if bits < sign { bits + sign } else { bits - sign }
}

// A sample's negative, as another kind or the same one. proved.stet says what that stands for.
pub spec fn flipped(bits: Int, from: Sample, to: Sample) -> Int {
  if narrows(from, to) {
    resized(negated(bits, from, zero_of(from)), from, to)
  } else {
    negated(resized(bits, from, to), to, zero_of(from))
  }
}

// What a flip does to a zero that began as this kind.
pub spec fn zero_of(sample: Sample) -> Zero {
  if sample.is_float { :changes_sign } else { :stays }
}

// Whether a sample is a float that's above 1, below -1 or a NaN.
pub spec fn is_over(bits: Int, sample: Sample) -> Bool {
  opaque

  match sample {
    :float32 => not (-1.0 <= F32.from_bits(u32.wrap(bits)) <= 1.0)
    :float64 => not (-1.0 <= F64.from_bits(u64.wrap(bits)) <= 1.0)
    else => false
  }
}

// Whether a sample is the one integer whose negative is too large for its kind.
pub spec fn is_smallest(bits: Int, sample: Sample) -> Bool {
  opaque

  not sample.is_float and bits == 1 << (8 * sample.width - 1)
}

// Whether a sample is one that can get a job refused.
pub spec fn is_misfit(bits: Int, sample: Sample) -> Bool {
  if sample.is_float { is_over(bits, sample) } else { is_smallest(bits, sample) }
}

// The first count samples of target are those of source, resized.
pub spec fn is_resized(source: [u8], from: Sample, target: [u8], to: Sample, count: Int) -> Bool {
  every i in 0..count {
    bits_at(target, i * to.width, to.width)
      == resized(bits_at(source, i * from.width, from.width), from, to)
  }
}

// The bytes of a run of samples as another kind.
pub spec fn all_resized(source: [u8], from: Sample, to: Sample) -> [u8] {
  opaque

  claim result.size == source.size / from.width * to.width
  claim is_resized(source, from, result, to, source.size / from.width)
  claim if from == to and source.size % from.width == 0 { result == source } by {
    same_samples_are_same_bytes(result, source, to.width, source.size / from.width)
  }

  width = from.width
  packed(
    range_list(0, source.size / width)
      .map(i => resized(bits_at(source, i * width, width), from, to)),
    to.width,
  )
}

pub spec fn is_width(width: Int) -> Bool { 1 <= width <= 4 or width == 8 }

// The sample in a row and a column of a matrix.
pub spec fn cell(bytes: [u8], columns: Int, width: Int, row: Int, column: Int) -> Int {
  opaque

  claim fits(result, width)

  bits_at(bytes, (row * columns + column) * width, width)
}

// The two matrices are each other's transpose. The first has this many rows and columns.
pub spec fn are_transposed(
  source: [u8],
  target: [u8],
  rows: Int,
  columns: Int,
  width: Int,
) -> Bool {
  every row in 0..rows {
    every column in 0..columns {
      cell(target, rows, width, column, row) == cell(source, columns, width, row, column)
    }
  }
}

// The bits of one channel's sample in one frame.
pub spec fn sample_at(bytes: [u8], recording: Recording, frame: Int, channel: Int) -> Int {
  match recording.layout {
    :interleaved => cell(bytes, recording.channels, recording.sample.width, frame, channel)
    :planar => cell(bytes, recording.frames, recording.sample.width, channel, frame)
  }
}

// The channel that becomes this one. keep is none if every channel stays where it is.
pub spec fn source_of(keep: [Size]?, channel: Int) -> Int { keep?.get(channel) else channel }

// Each channel of the result has the samples of its source, in the same order and as the new kind.
pub spec fn is_converted(
  before: [u8],
  from: Recording,
  after: [u8],
  to: Recording,
  keep: [Size]?,
) -> Bool {
  every frame in 0..to.frames {
    every channel in 0..to.channels {
      sample_at(after, to, frame, channel)
        == resized(sample_at(before, from, frame, source_of(keep, channel)), from.sample, to.sample)
    }
  }
}

// The listed channels have been negated where they are, and the others are as they were.
pub spec fn is_flipped(
  before: [u8],
  after: [u8],
  recording: Recording,
  channels: [Size],
  zero: Zero,
) -> Bool {
  every frame in 0..recording.frames {
    every channel in 0..recording.channels {
      bits = sample_at(before, recording, frame, channel)
      sample_at(after, recording, frame, channel)
        == if channels.has(channel) { negated(bits, recording.sample, zero) } else { bits }
    }
  }
}

// That's is_converted, but with the listed channels of the result flipped.
pub spec fn is_converted_with_flips(
  before: [u8],
  from: Recording,
  after: [u8],
  to: Recording,
  keep: [Size]?,
  flips: [Size],
) -> Bool {
  every frame in 0..to.frames {
    every channel in 0..to.channels {
      bits = sample_at(before, from, frame, source_of(keep, channel))
      sample_at(after, to, frame, channel)
        == if flips.has(channel) {
          flipped(bits, from.sample, to.sample)
        } else {
          resized(bits, from.sample, to.sample)
        }
    }
  }
}

// The list has no channel twice, and none that isn't there.
pub spec fn are_distinct_channels(listed: [Int], channels: Int) -> Bool {
  (every channel in listed { 0 <= channel < channels }) and every i in 0..listed.size {
    every j in 0..i { listed[i] != listed[j] }
  }
}

// A job has to keep at least one channel, though it may flip none.
pub spec fn can_keep(listed: [Int], channels: Int) -> Bool {
  listed.size > 0 and are_distinct_channels(listed, channels)
}

// One recording can be made from the other by keeping these channels.
pub spec fn can_convert(from: Recording, to: Recording, keep: [Size]?) -> Bool {
  to.frames == from.frames and to.channels <= from.channels and match keep {
    some(listed) => listed.size == to.channels and can_keep(listed, from.channels)
    none => to.channels == from.channels
  }
}

// The two lists name the same microphones, by their channels before a conversion and after it.
pub spec fn are_same_microphones(
  before: [Size],
  from: Recording,
  after: [Size],
  to: Recording,
  keep: [Size]?,
) -> Bool {
  are_distinct_channels(before, from.channels)
    and are_distinct_channels(after, to.channels)
    and before.size == after.size
    and every i, channel in after { before[i] == source_of(keep, channel) }
}

// The bytes of a converted recording.
pub spec fn converted(before: [u8], from: Recording, to: Recording, keep: [Size]?) -> [u8] {
  opaque

  claim result.size == to.size()
  claim is_converted(before, from, result, to, keep) by {
    samples_are_in_order(before, from, to, keep)
  }

  packed(samples_of(before, from, to, keep), to.sample.width)
}
