// Slow and obvious versions of what the package does, written from the spec. They use its types,
// and call none of its code.
import random
import untangle { Recording, Sample }

pub fn noise(size: Size, seed: Int = 1) -> List<u8> {
  var rng = random.new(seed)
  List.filled_by(size, _ => u8(rng.below(256)))
}

// Returns one sample as another kind.
pub fn resized(bytes: [u8], from: Sample, to: Sample) -> List<u8> {
  require bytes.size == from.width

  if from == to { return copy bytes }
  if from.is_float and to.is_float { return resized_float(bytes) }

  // This is a fraction of full scale, which an F64 holds exactly.
  value = if from.is_float { float_value(bytes) } else { int_value(bytes) }
  sample_of(value, to)
}

// Returns one sample's negative, as another kind or the same one.
pub fn flipped(bytes: [u8], from: Sample, to: Sample) -> List<u8> {
  require bytes.size == from.width

  // Subtracting from zero leaves a zero positive.
  if not from.is_float { return sample_of(0.0 - int_value(bytes), to) }

  var negative = copy bytes
  negative[bytes.size - 1] ^= 0x80
  resized(negative, from, to)
}

fn sample_of(value: F64, to: Sample) -> List<u8> {
  bits = match to {
    :float32 => u64(F32(value).bits())
    :float64 => value.bits()
    else => u64.wrap(nearest_int(value, to))
  }

  copy bits.le_bytes()[..to.width]
}

pub fn int_value(bytes: [u8]) -> F64 {
  range = 256.pow(bytes.size)
  var value = 0
  for byte in reverse bytes { value = value * 256 + byte }
  if value >= range / 2 { value -= range }
  F64(value) / F64(range / 2)
}

pub fn nearest_int(value: F64, to: Sample) -> Int {
  full_scale = 1 << (8 * to.width - 1)
  if value.is_nan() { return 0 }
  if value > 1.0 { return full_scale - 1 }
  if value < -1.0 { return -full_scale }
  min(Int((value * F64(full_scale)).round_half_ceiling()), full_scale - 1)
}

// A NaN keeps its sign, and as much of its fraction as fits.
fn resized_float(bytes: [u8]) -> List<u8> {
  if bytes.size == 4 {
    bits = u64(bytes.load_le32(0))
    value = F32.from_bits(u32(bits))
    nan = (bits / 0x8000_0000 * 0x800 + 0x7ff) * 0x10_0000_0000_0000
      + bits % 0x80_0000 * 0x2000_0000
    return copy (if value.is_nan() { nan } else { F64(value).bits() }).le_bytes()[..]
  }

  bits = bytes.load_le64(0)
  value = F64.from_bits(bits)
  var fraction = bits / 0x2000_0000 % 0x80_0000
  if fraction == 0 { fraction = 0x40_0000 }
  nan = u32((bits / 0x8000_0000_0000_0000 * 0x100 + 0xff) * 0x80_0000 + fraction)
  copy (if value.is_nan() { nan } else { F32(value).bits() }).le_bytes()[..]
}

pub fn all_resized(bytes: [u8], from: Sample, to: Sample) -> List<u8> {
  require bytes.size % from.width == 0

  bytes.chunks(from.width).list().flat_map(sample => resized(sample, from, to))
}

// Every change of kind, including none.
pub fn sample_pairs() -> List<(Sample, Sample)> {
  Sample.all.flat_map(from => Sample.all.map(to => (from, to)))
}

// Those that keep every value.
pub fn lossless_pairs() -> List<(Sample, Sample)> {
  sample_pairs().filter(((from, to)) => {
    from == to or from == :int16 or to == :float64 or (from == :int24 and to != :int16)
  })
}

// Returns a converted copy of a recording, by looking up each sample of the result.
pub fn converted(
  bytes: [u8],
  from: Recording,
  to: Recording,
  keep: [Int],
  flip: [Int] = [],
) -> List<u8> {
  require bytes.size >= from.channels * from.frames * from.sample.width

  backwards = Set.of(flip)
  var result = List<u8>()
  for position in 0..keep.size * from.frames {
    (frame, kept) = match to.layout {
      :interleaved => (position / keep.size, position % keep.size)
      :planar => (position % from.frames, position / from.frames)
    }

    sample = sample_at(bytes, from, frame, keep[kept])
    if backwards.has(keep[kept]) {
      result.extend(flipped(sample, from.sample, to.sample))
    } else {
      result.extend(resized(sample, from.sample, to.sample))
    }
  }

  result
}

fn sample_at(bytes: [u8], recording: Recording, frame: Int, channel: Int) -> [u8] {
  position = match recording.layout {
    :interleaved => frame * recording.channels + channel
    :planar => channel * recording.frames + frame
  }

  bytes.chunk(position, recording.sample.width)
}

fn float_value(bytes: [u8]) -> F64 {
  if bytes.size == 4 {
    F32.from_bits(bytes.load_le32(0))
  } else {
    F64.from_bits(bytes.load_le64(0))
  }
}

// Returns the frame and channel of each over that a job has.
pub fn overs(bytes: [u8], from: Recording, to: Sample, keep: [Int]) -> List<(Int, Int)> {
  require bytes.size >= from.channels * from.frames * from.sample.width

  if to.is_float or not from.sample.is_float { return [] }

  places_where(bytes, from, keep, sample => {
    value = float_value(sample)
    value > 1.0 or value < -1.0 or value.is_nan()
  })
}

// Returns the frame and channel of each integer that a job can't flip.
pub fn unflippable(
  bytes: [u8],
  from: Recording,
  to: Sample,
  keep: [Int],
  flip: [Int],
) -> List<(Int, Int)> {
  require bytes.size >= from.channels * from.frames * from.sample.width

  if to.is_float or to != from.sample { return [] }

  backwards = Set.of(flip)
  channels = keep.filter(channel => backwards.has(channel))
  places_where(bytes, from, channels, sample => int_value(sample) == -1.0)
}

fn places_where(
  bytes: [u8],
  from: Recording,
  channels: [Int],
  is_wanted: fn([u8]) -> Bool,
) -> List<(Int, Int)> {
  var found = List<(Int, Int)>()
  for frame in 0..from.frames {
    for channel in channels {
      if is_wanted(sample_at(bytes, from, frame, channel)) { found.push((frame, channel)) }
    }
  }

  found
}
