// The kinds of sample, and copying a run of them to another width.

import ./fetch { Upcoming, line_size }

// All are little-endian, and the integers are signed. The width is in bytes.
pub table Sample | width: Width | is_float: Bool {
  int16          | 2            | false
  int24          | 3            | false
  int32          | 4            | false
  float32        | 4            | true
  float64        | 8            | true
}

pub type Width = Int where 2 <= it <= 8
pub type IntWidth = Int where 2 <= it <= 4

// The number of samples in a vector.
pub const group_size = 16

// The offsets where a run of samples is read and written.
pub data Run { from: Int, to: Int }

// Fills target with the samples in source, at another width or the same one.
pub fn resize(source: [u8], from: Sample, edit target: [u8], to: Sample) {
  require source.size * to.width == target.size * from.width

  resize_runs(
    source,
    from,
    edit target,
    to,
    source.size / from.width,
    1,
    fetch.nothing(),
    _ => Run { from: 0, to: 0 },
  )
}

// Does that for several runs of one length, and meanwhile fetches the upcoming bytes. Each arm
// passes its widths as literals, so that it gets vector code of its own.
pub simd fn resize_runs(
  source: [u8],
  from: Sample,
  edit target: [u8],
  to: Sample,
  length: Size,
  runs: Size,
  upcoming: Upcoming,
  run_at: fn(Size) -> Run,
) {
  require from.is_float == to.is_float

  match (from.width, to.width) {
    _ if from == to =>
      each_run(source, 1, edit target, 1, length * from.width, runs, upcoming, run_at)
    (2, 3) => each_run(source, 2, edit target, 3, length, runs, upcoming, run_at)
    (2, 4) => each_run(source, 2, edit target, 4, length, runs, upcoming, run_at)
    (3, 2) => each_run(source, 3, edit target, 2, length, runs, upcoming, run_at)
    (3, 4) => each_run(source, 3, edit target, 4, length, runs, upcoming, run_at)
    (4, 2) => each_run(source, 4, edit target, 2, length, runs, upcoming, run_at)
    (4, 3) => each_run(source, 4, edit target, 3, length, runs, upcoming, run_at)
    (4, 8) => each_run(source, 4, edit target, 8, length, runs, upcoming, run_at)
    (8, 4) => each_run(source, 8, edit target, 4, length, runs, upcoming, run_at)
    else => panic("no two samples of one kind have these widths")
  }
}

// Samples that keep their width are copied as bytes, which have a width of 1.
type ItemWidth = Int where 1 <= it <= 8

inline fn each_run(
  source: [u8],
  from: ItemWidth,
  edit target: [u8],
  to: ItemWidth,
  length: Size,
  runs: Size,
  upcoming: Upcoming,
  run_at: fn(Size) -> Run,
) {
  group = if from == 1 { line_size } else { group_size }
  groups = length.ceil_div(group)
  var pacer = upcoming.pacer(runs * groups)
  for number in 0..runs {
    run = run_at(number)
    input = source[run.from..run.from + length * from]
    edit output = target[run.to..run.to + length * to]
    if length < group {
      pacer.step()
      resize_each(input, from, edit output, to)
      continue
    }

    for i in 0..groups - 1 {
      pacer.step()
      resize_group(input.chunk(i, group * from), from, edit output.chunk(i, group * to), to)
    }

    // The last group may overlap the one before it, and write some samples a second time.
    pacer.step()
    resize_group(input[(length - group) * from..], from, edit output[(length - group) * to..], to)
  }

  pacer.finish()
}

inline fn resize_group(source: [u8], from: ItemWidth, edit target: [u8], to: ItemWidth) {
  if from == 1 {
    var line = [u8(0); line_size]
    for k in 0..line_size { line[k] = source[k] }
    for k in 0..line_size { target[k] = line[k] }
  } else if from == 8 or to == 8 {
    resize_each(source, from, edit target, to)
  } else {
    var group = load_group(source, from)
    for k in 0..group_size { group[k] = resize_int(group[k], from, to) }
    store_group(edit target, to, group)
  }
}

inline fn resize_each(source: [u8], from: ItemWidth, edit target: [u8], to: ItemWidth) {
  if from == 1 { return target.copy_from(source) }

  for i in 0..source.size / from {
    if to == 8 {
      target.store_le64(i * 8, widen_float(source.load_le32(i * 4)))
    } else if from == 8 {
      target.store_le32(i * 4, narrow_float(source.load_le64(i * 8)))
    } else {
      store(edit target, i * to, to, resize_int(load(source, i * from, from), from, to))
    }
  }
}

// Takes and returns a sample's bits, in the low bytes of a u32. Full scale stays full scale, so
// widening appends zeros, and narrowing rounds to the nearest value, with ties going up.
inline fn resize_int(bits: u32, from: IntWidth, to: IntWidth) -> u32 {
  var level = i32.wrap(bits <<% (32 - 8 * from))
  if to < from {
    half_step = i32(1) << (31 - 8 * to)

    // The loudest samples would round up past full scale, and so wrap around to the other end.
    level = min(level, i32.max_value() - half_step) + half_step
  }

  u32.wrap(level) >> (32 - 8 * to)
}

// The difference between neighboring values of a width, on the scale of a 32-bit sample.
spec fn step(width: IntWidth) -> Int {
  match width {
    2 => 65_536
    3 => 256
    else => 1
  }
}

spec fn has_width(bits: u32, width: IntWidth) -> Bool { Int(bits) * step(width) < 1 << 32 }

// What a sample stands for, on the scale of a 32-bit sample. Bytes above its width don't count.
spec fn level_of(bits: u32, width: IntWidth) -> Int {
  unsigned = Int(bits) * step(width) % (1 << 32)
  if unsigned < 1 << 31 { unsigned } else { unsigned - (1 << 32) }
}

// This holds whatever is in the bytes above a sample's width, as load_group needs.
pub proof fn resizing_keeps_the_level(bits: u32, from: IntWidth, to: IntWidth) {
  spec resized = resize_int(bits, from, to)
  spec error = level_of(resized, to) - level_of(bits, from)
  spec is_loudest = level_of(resized, to) == (1 << 31) - step(to)

  claim has_width(resized, to)
  claim if to >= from {
    error == 0 and resize_int(resized, to, from) == bits % ((1 << 32) / step(from))
  }

  claim -step(to) < 2 * error <= step(to) or (is_loudest and -step(to) < error < 0)
}

// A float's own conversion would replace a NaN's bits, which the way back has to restore.
inline fn widen_float(bits: u32) -> u64 {
  value = F32.from_bits(bits)
  nan = (u64(bits >> 31) << 63) | 0x7ff0_0000_0000_0000 | (u64(bits & 0x7f_ffff) << 29)
  if value.is_nan() { nan } else { F64(value).bits() }
}

inline fn narrow_float(bits: u64) -> u32 {
  value = F64.from_bits(bits)
  payload = u32((bits >> 29) & 0x7f_ffff)

  // With no payload left, the NaN would become an infinity.
  nan = (u32(bits >> 63) << 31) | 0x7f80_0000 | if payload == 0 { 0x40_0000 } else { payload }
  if value.is_nan() { nan } else { F32(value).bits() }
}

// Reads a sample of up to four bytes into the low bytes of a u32.
pub inline fn load(bytes: [u8], at: Size, width: IntWidth) -> u32 {
  require at + width <= bytes.size

  match width {
    2 => u32(bytes.load_le16(at))
    3 => u32(bytes.load_le16(at)) | (u32(bytes[at + 2]) << 16)
    else => bytes.load_le32(at)
  }
}

pub inline fn store(edit bytes: [u8], at: Size, width: IntWidth, bits: u32) {
  require at + width <= bytes.size

  if width == 4 { bytes.store_le32(at, bits) } else { bytes.store_le16(at, u16.wrap(bits)) }
  if width == 3 { bytes[at + 2] = u8.wrap(bits >> 16) }
}

// Reads a group of samples into the low bytes of u32s. Their other bytes have no meaning.
pub inline fn load_group(bytes: [u8], width: IntWidth) -> [u32; group_size] {
  require bytes.size == group_size * width

  var group = [u32(0); group_size]
  if width == 3 {
    // Two loads that overlap cover the 48 bytes, and one shuffle spreads them out.
    var halves = [u8(0); 64], spread = [u8(0); 64]
    for k in 0..32 { halves[k] = bytes[k] }
    for k in 0..32 { halves[32 + k] = bytes[16 + k] }
    for k in 0..64 { spread[k] = halves[k / 4 * 3 + min(k % 4, 2) + k / 32 * 16] }
    for k in 0..group_size { group[k] = spread.load_le32(k * 4) }
  } else {
    for k in 0..group_size { group[k] = load(bytes, k * width, width) }
  }

  group
}

pub inline fn store_group(edit bytes: [u8], width: IntWidth, group: [u32; group_size]) {
  require bytes.size == group_size * width

  if width == 3 {
    // Written this way, it takes one shuffle and not two.
    var spread = [u8(0); 64], packed = [u8(0); 64]
    for k in 0..group_size { spread.store_le32(k * 4, group[k]) }
    for k in 0..64 { packed[k] = spread[(k / 3 * 4 + k % 3) % 64] }
    for k in 0..48 { bytes[k] = packed[k] }
  } else {
    for k in 0..group_size { store(edit bytes, k * width, width, group[k]) }
  }
}
