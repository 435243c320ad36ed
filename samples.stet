// The kinds of sample, and copying a run of them to another kind.

part proofs/samples

import ./fetch { Pacer, Upcoming, line_size }
import ./floats { from_float32, from_float64, to_float32, to_float64 }
import ./model { all_resized, bits_at, is_resized, is_width, resized, same_samples_are_same_bytes }

// All are little-endian, and the integers are signed. The width is in bytes.
pub table Sample | width: Width | is_float: Bool {
  int16          | 2            | false
  int24          | 3            | false
  int32          | 4            | false
  float32        | 4            | true
  float64        | 8            | true
}

pub type Width = Int where 2 <= it <= 8
pub type IntWidth = Int where 2 <= it <= 4

// Whether some value of one kind is missing from the other. Each kind holds every value of those
// with fewer bytes, and of no others.
pub fn narrows(from: Sample, to: Sample) -> Bool { to != from and to.width <= from.width }

// The number of samples in a vector.
pub const group_size = 16

// A run of one channel's samples has a row of its own on one side of a copy, and is at an offset on
// the other.
pub data Spot { channel: Size, offset: Size }

pub type Way = from_rows | to_rows

inline fn Spot.start(self, is_in_rows: Bool, size: Size) -> Int {
  if is_in_rows { @channel * size } else { @offset }
}

// Fills target with the samples in source, as another kind or the same one.
pub fn resize(source: [u8], from: Sample, edit target: [u8], to: Sample) {
  require source.size * to.width == target.size * from.width
  proved require source.size % from.width == 0
  claim never panics
  claim target == all_resized(source, from, to)

  whole = [Spot { channel: 0, offset: 0 }]
  length = source.size / from.width
  resize_runs(source, from, edit target, to, length, whole, :from_rows, fetch.nothing())
}

// Does that for several runs of one length, and meanwhile fetches the upcoming bytes. Each arm
// passes its kinds as literals, so that it gets vector code of its own.
pub simd fn resize_runs(
  source: [u8],
  from: Sample,
  edit target: [u8],
  to: Sample,
  length: Size,
  spots: [Spot],
  way: Way,
  upcoming: Upcoming,
) {
  proved require length <= 1 << 48
  proved require have_room(source, length * from.width, target, length * to.width, spots, way)
  claim never panics
  claim have_resized(source, from, old target, target, to, length, spots, way)

  match (from, to) {
    _ if from == to => each_run(source, from, edit target, from, length, spots, way, upcoming)
    (:int16, :int24) => each_run(source, :int16, edit target, :int24, length, spots, way, upcoming)
    (:int16, :int32) => each_run(source, :int16, edit target, :int32, length, spots, way, upcoming)
    (:int24, :int16) => each_run(source, :int24, edit target, :int16, length, spots, way, upcoming)
    (:int24, :int32) => each_run(source, :int24, edit target, :int32, length, spots, way, upcoming)
    (:int32, :int16) => each_run(source, :int32, edit target, :int16, length, spots, way, upcoming)
    (:int32, :int24) => each_run(source, :int32, edit target, :int24, length, spots, way, upcoming)
    (:float32, :float64) =>
      each_run(source, :float32, edit target, :float64, length, spots, way, upcoming)
    (:float64, :float32) =>
      each_run(source, :float64, edit target, :float32, length, spots, way, upcoming)
    else => resize_mixed_runs(source, from, edit target, to, length, spots, way, upcoming)
  }
}

// Has the arms between integers and floats. In one function with the others, they slowed short
// runs.
simd fn resize_mixed_runs(
  source: [u8],
  from: Sample,
  edit target: [u8],
  to: Sample,
  length: Size,
  spots: [Spot],
  way: Way,
  upcoming: Upcoming,
) {
  proved require from.is_float != to.is_float, length <= 1 << 48
  proved require have_room(source, length * from.width, target, length * to.width, spots, way)
  claim never panics
  claim have_resized(source, from, old target, target, to, length, spots, way)

  match (from, to) {
    (:int16, :float32) =>
      each_run(source, :int16, edit target, :float32, length, spots, way, upcoming)
    (:int16, :float64) =>
      each_run(source, :int16, edit target, :float64, length, spots, way, upcoming)
    (:int24, :float32) =>
      each_run(source, :int24, edit target, :float32, length, spots, way, upcoming)
    (:int24, :float64) =>
      each_run(source, :int24, edit target, :float64, length, spots, way, upcoming)
    (:int32, :float32) =>
      each_run(source, :int32, edit target, :float32, length, spots, way, upcoming)
    (:int32, :float64) =>
      each_run(source, :int32, edit target, :float64, length, spots, way, upcoming)
    (:float32, :int16) =>
      each_run(source, :float32, edit target, :int16, length, spots, way, upcoming)
    (:float32, :int24) =>
      each_run(source, :float32, edit target, :int24, length, spots, way, upcoming)
    (:float32, :int32) =>
      each_run(source, :float32, edit target, :int32, length, spots, way, upcoming)
    (:float64, :int16) =>
      each_run(source, :float64, edit target, :int16, length, spots, way, upcoming)
    (:float64, :int24) =>
      each_run(source, :float64, edit target, :int24, length, spots, way, upcoming)
    (:float64, :int32) =>
      each_run(source, :float64, edit target, :int32, length, spots, way, upcoming)
    else => panic("these are both integers or both floats")
  }
}

inline fn each_run(
  source: [u8],
  from: Sample,
  edit target: [u8],
  to: Sample,
  length: Size,
  spots: [Spot],
  way: Way,
  upcoming: Upcoming,
) {
  proved require length <= 1 << 48
  proved require have_room(source, length * from.width, target, length * to.width, spots, way)
  claim never panics
  claim have_resized(source, from, old target, target, to, length, spots, way)

  (from_size, to_size) = (length * from.width, length * to.width)
  steps = if from == to { from_size.ceil_div(line_size) } else { length.ceil_div(group_size) }
  var pacer = upcoming.pacer(Int(spots.size) *% steps)
  for number, spot in spots {
    invariant have_resized(source, from, old target, target, to, length, spots[..number], way)

    input = source[spot.start(way == :from_rows, from_size)..][..from_size]
    edit output = target[spot.start(way == :to_rows, to_size)..][..to_size]
    if from == to {
      copy_run(input, edit output, edit pacer)
    } else {
      resize_run(input, from, edit output, to, length, edit pacer)
    }
  }

  pacer.finish()
}

// Samples that keep their kind are copied a cache line at a time.
inline fn copy_run(input: [u8], edit output: [u8], edit pacer: Pacer) {
  proved require output.size == input.size
  claim never panics
  claim output == input

  if input.size < line_size {
    pacer.step()
    output.copy_from(input)
  } else {
    for i in 0..input.size.ceil_div(line_size) - 1 {
      pacer.step()
      copy_line(input.chunk(i, line_size), edit output.chunk(i, line_size))
    }

    // The last line may overlap the one before it.
    pacer.step()
    copy_line(input[input.size - line_size..], edit output[input.size - line_size..])
  }
}

inline fn copy_line(source: [u8], edit target: [u8]) {
  proved require source.size == line_size, target.size == line_size
  claim never panics
  claim target == source

  var line = [u8(0); line_size]
  for k in 0..line_size { line[k] = source[k] }
  for k in 0..line_size { target[k] = line[k] }
}

inline fn resize_run(
  input: [u8],
  from: Sample,
  edit output: [u8],
  to: Sample,
  length: Size,
  edit pacer: Pacer,
) {
  proved require from != to, input.size == length * from.width, output.size == length * to.width
  claim never panics
  claim output == all_resized(input, from, to)

  if length < group_size {
    pacer.step()
    resize_each(input, from, edit output, to)
  } else {
    (from_size, to_size) = (group_size * from.width, group_size * to.width)
    for i in 0..length.ceil_div(group_size) - 1 {
      pacer.step()
      spec before = output
      resize_group(input.chunk(i, from_size), from, edit output.chunk(i, to_size), to)
      proof resized_so_far(input, from, before, output, to, i * group_size, group_size)
    }

    // The last group may overlap the one before it, and write some samples a second time.
    last = length - group_size
    pacer.step()
    spec before = output
    resize_group(input[last * from.width..], from, edit output[last * to.width..], to)
    proof resized_so_far(input, from, before, output, to, last, group_size)
  }

  proof same_samples_are_same_bytes(output, all_resized(input, from, to), to.width, length)
}

inline fn resize_group(source: [u8], from: Sample, edit target: [u8], to: Sample) {
  proved require from != to
  proved require source.size == group_size * from.width, target.size == group_size * to.width
  claim never panics
  claim is_resized(source, from, target, to, group_size)

  if to == :float64 {
    group = load_group(source, from.width)
    var wide = [u64(0); group_size]
    for k in 0..group_size { wide[k] = widen_word(group[k], from) }
    for k in 0..group_size {
      invariant is_resized(source, from, target, to, k)

      target.store_le64(k * 8, wide[k])
    }
  } else if from == :float64 {
    var group = [u32(0); group_size]
    for k in 0..group_size { group[k] = narrow_to_word(source.load_le64(k * 8), to) }
    store_group(edit target, to.width, group)
  } else {
    var group = load_group(source, from.width)
    for k in 0..group_size { group[k] = resize_word(group[k], from, to) }
    store_group(edit target, to.width, group)
  }
}

inline fn resize_each(source: [u8], from: Sample, edit target: [u8], to: Sample) {
  spec count = source.size / from.width
  proved require from != to, source.size == count * from.width, target.size == count * to.width
  claim never panics
  claim is_resized(source, from, target, to, count)

  for i in 0..source.size / from.width {
    invariant is_resized(source, from, target, to, i)

    (read_at, write_at) = (i * from.width, i * to.width)
    if to == :float64 {
      target.store_le64(write_at, widen_word(load(source, read_at, from.width), from))
    } else if from == :float64 {
      store(edit target, write_at, to.width, narrow_to_word(source.load_le64(read_at), to))
    } else {
      bits = load(source, read_at, from.width)
      store(edit target, write_at, to.width, resize_word(bits, from, to))
    }
  }
}

// A word has a sample of any kind but :float64 in its low bytes, and its other bytes have no
// meaning. These three convert it to a :float64, from one, and to another word.
inline fn widen_word(bits: u32, from: Sample) -> u64 {
  if from.is_float { widen_float(bits) } else { to_float64(to_level(bits, from.width)) }
}

inline fn narrow_to_word(bits: u64, to: Sample) -> u32 {
  if to.is_float { narrow_float(bits) } else { u32.wrap(from_float64(bits, to.width)) }
}

inline fn resize_word(bits: u32, from: Sample, to: Sample) -> u32 {
  if to.is_float { return to_float32(to_level(bits, from.width)) }
  if from.is_float { return u32.wrap(from_float32(bits, to.width)) }
  resize_int(bits, from.width, to.width)
}

// Puts an integer sample on the scale of a 32-bit one.
pub inline fn to_level(bits: u32, width: IntWidth) -> i32 { i32.wrap(bits <<% (32 - 8 * width)) }

// Takes and returns a sample's bits, in the low bytes of a u32. Full scale stays full scale, so
// widening appends zeros, and narrowing rounds to the nearest value, with ties going up.
pub inline fn resize_int(bits: u32, from: IntWidth, to: IntWidth) -> u32 {
  var level = to_level(bits, from)
  if to < from {
    half_step = i32(1) << (31 - 8 * to)

    // The loudest samples would round up past full scale, and so wrap around to the other end.
    level = min(level, i32.max_value() - half_step) + half_step
  }

  u32.wrap(level) >> (32 - 8 * to)
}

// The difference between neighboring values of a width, on the scale of a 32-bit sample.
pub spec fn step(width: IntWidth) -> Int {
  match width {
    2 => 65_536
    3 => 256
    else => 1
  }
}

spec fn has_width(bits: u32, width: IntWidth) -> Bool { Int(bits) * step(width) < 1 << 32 }

// What a sample stands for, on the scale of a 32-bit sample. Bytes above its width don't count.
pub spec fn level_of(bits: u32, width: IntWidth) -> Int {
  unsigned = Int(bits) * step(width) % (1 << 32)
  if unsigned < 1 << 31 { unsigned } else { unsigned - (1 << 32) }
}

// This holds whatever is in the bytes above a sample's width, as load_group needs.
pub proof fn resizing_keeps_the_level(bits: u32, from: IntWidth, to: IntWidth) {
  spec resized = resize_int(bits, from, to)
  spec error = level_of(resized, to) - level_of(bits, from)
  spec is_loudest = level_of(resized, to) == (1 << 31) - step(to)

  claim has_width(resized, to)
  claim if to >= from {
    error == 0 and resize_int(resized, to, from) == bits % ((1 << 32) / step(from))
  }

  claim -step(to) < 2 * error <= step(to) or (is_loudest and -step(to) < error < 0)
}

// A float's own conversion would replace a NaN's bits, which the way back has to restore.
pub inline fn widen_float(bits: u32) -> u64 {
  value = F32.from_bits(bits)
  nan = (u64(bits >> 31) << 63) | 0x7ff0_0000_0000_0000 | (u64(bits & 0x7f_ffff) << 29)
  if value.is_nan() { nan } else { F64(value).bits() }
}

pub inline fn narrow_float(bits: u64) -> u32 {
  value = F64.from_bits(bits)
  payload = u32((bits >> 29) & 0x7f_ffff)

  // With no payload left, the NaN would become an infinity.
  nan = (u32(bits >> 63) << 31) | 0x7f80_0000 | if payload == 0 { 0x40_0000 } else { payload }
  if value.is_nan() { nan } else { F32(value).bits() }
}

// A NaN stays a NaN, and any other float keeps its value exactly.
pub proof fn widening_keeps_the_value(bits: u32) {
  spec (before, after) = (F32.from_bits(bits), F64.from_bits(widen_float(bits)))
  claim if before.is_nan() { after.is_nan() } else { after == F64(before) }
}

// A NaN stays a NaN, and any other float is rounded as the language does it.
pub proof fn narrowing_rounds_the_value(bits: u64) {
  spec (before, after) = (F64.from_bits(bits), F32.from_bits(narrow_float(bits)))
  claim if before.is_nan() { after.is_nan() } else { after == F32(before) }
}

// Reads a sample of up to four bytes into the low bytes of a u32.
pub inline fn load(bytes: [u8], at: Size, width: IntWidth) -> u32 {
  require at + width <= bytes.size
  claim result == bits_at(bytes, at, width)

  match width {
    2 => u32(bytes.load_le16(at))
    3 => u32(bytes.load_le16(at)) | (u32(bytes[at + 2]) << 16)
    else => bytes.load_le32(at)
  }
}

pub inline fn store(edit bytes: [u8], at: Size, width: IntWidth, bits: u32) {
  require at + width <= bytes.size
  claim bits_at(bytes, at, width) == low_bytes(bits, width)
  claim bytes[..at] == (old bytes)[..at] and bytes[at + width..] == (old bytes)[at + width..]

  if width == 4 { bytes.store_le32(at, bits) } else { bytes.store_le16(at, u16.wrap(bits)) }
  if width == 3 { bytes[at + 2] = u8.wrap(bits >> 16) }
}

// Reads a group of samples into the low bytes of u32s. Their other bytes have no meaning.
pub inline fn load_group(bytes: [u8], width: IntWidth) -> [u32; group_size] {
  require bytes.size == group_size * width
  claim never panics
  claim every k in 0..group_size {
    low_bytes(result[k], width) == bits_at(bytes, k * width, width)
  }

  var group = [u32(0); group_size]
  if width == 3 {
    // Two loads that overlap cover the 48 bytes, and one shuffle spreads them out.
    var halves = [u8(0); 64], spread = [u8(0); 64]
    for k in 0..32 { halves[k] = bytes[k] }
    for k in 0..32 { halves[32 + k] = bytes[16 + k] }
    for k in 0..64 { spread[k] = halves[k / 4 * 3 + min(k % 4, 2) + k / 32 * 16] }
    for k in 0..group_size { group[k] = spread.load_le32(k * 4) }
  } else {
    for k in 0..group_size { group[k] = load(bytes, k * width, width) }
  }

  group
}

pub inline fn store_group(edit bytes: [u8], width: IntWidth, group: [u32; group_size]) {
  require bytes.size == group_size * width
  claim never panics
  claim every k in 0..group_size {
    bits_at(bytes, k * width, width) == low_bytes(group[k], width)
  }

  if width == 3 {
    // Written this way, it takes one shuffle and not two.
    var spread = [u8(0); 64], packed = [u8(0); 64]
    for k in 0..group_size { spread.store_le32(k * 4, group[k]) }
    for k in 0..64 { packed[k] = spread[(k / 3 * 4 + k % 3) % 64] }
    for k in 0..48 { bytes[k] = packed[k] }
  } else {
    for k in 0..group_size { store(edit bytes, k * width, width, group[k]) }
  }
}
