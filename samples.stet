// The kinds of sample, and copying a run of them to another width.

// All are little-endian, and the integers are signed. The width is in bytes.
pub table Sample | width: Width | is_float: Bool {
  int16          | 2            | false
  int24          | 3            | false
  int32          | 4            | false
  float32        | 4            | true
  float64        | 8            | true
}

pub type Width = Int where 2 <= it <= 8
pub type IntWidth = Int where 2 <= it <= 4

// Fills target with the samples in source, at another width or the same one.
pub fn resize(source: [u8], from: Sample, edit target: [u8], to: Sample) {
  require from.is_float == to.is_float
  require source.size * to.width == target.size * from.width

  if from == to { target.copy_from(source) } else { change_width(source, from, edit target, to) }
}

// Each arm passes its widths as literals, so that it gets vector code of its own.
simd fn change_width(source: [u8], from: Sample, edit target: [u8], to: Sample) {
  match (from, to) {
    (:int16, :int24) => resize_ints(source, 2, edit target, 3)
    (:int16, :int32) => resize_ints(source, 2, edit target, 4)
    (:int24, :int16) => resize_ints(source, 3, edit target, 2)
    (:int24, :int32) => resize_ints(source, 3, edit target, 4)
    (:int32, :int16) => resize_ints(source, 4, edit target, 2)
    (:int32, :int24) => resize_ints(source, 4, edit target, 3)
    (:float32, :float64) => for i in 0..source.size / 4 {
      target.store_le64(i * 8, widen_float(source.load_le32(i * 4)))
    }
    (:float64, :float32) => for i in 0..source.size / 8 {
      target.store_le32(i * 4, narrow_float(source.load_le64(i * 8)))
    }
    else => panic("the samples are of one kind and of different widths")
  }
}

inline fn resize_ints(source: [u8], from: IntWidth, edit target: [u8], to: IntWidth) {
  count = source.size / from
  for group in 0..count / 8 {
    input = source.chunk(group, 8 * from)
    edit output = target.chunk(group, 8 * to)
    var row = [u32(0); 8]
    for k in 0..8 { row[k] = load(input, k * from, from) }
    for k in 0..8 { row[k] = resize_int(row[k], from, to) }
    for k in 0..8 { store(edit output, k * to, to, row[k]) }
  }

  for i in count / 8 * 8..count {
    store(edit target, i * to, to, resize_int(load(source, i * from, from), from, to))
  }
}

// Takes and returns a sample's bits, in the low bytes of a u32. Full scale stays full scale, so
// widening appends zeros, and narrowing rounds to the nearest value, with ties going up.
inline fn resize_int(bits: u32, from: IntWidth, to: IntWidth) -> u32 {
  var level = i32.wrap(bits <<% (32 - 8 * from))
  if to < from {
    half_step = i32(1) << (31 - 8 * to)

    // The loudest samples would round up past full scale, and so wrap around to the other end.
    level = min(level, i32.max_value() - half_step) + half_step
  }

  u32.wrap(level) >> (32 - 8 * to)
}

// The difference between neighboring values of a width, on the scale of a 32-bit sample.
spec fn step(width: IntWidth) -> Int {
  match width {
    2 => 65_536
    3 => 256
    else => 1
  }
}

spec fn has_width(bits: u32, width: IntWidth) -> Bool { Int(bits) * step(width) < 1 << 32 }

// What a sample stands for, on the scale of a 32-bit sample.
spec fn level_of(bits: u32, width: IntWidth) -> Int {
  unsigned = Int(bits) * step(width)
  if unsigned < 1 << 31 { unsigned } else { unsigned - (1 << 32) }
}

pub proof fn resizing_keeps_the_level(bits: u32, from: IntWidth, to: IntWidth) {
  require has_width(bits, from)

  spec resized = resize_int(bits, from, to)
  spec error = level_of(resized, to) - level_of(bits, from)
  spec is_loudest = level_of(resized, to) == (1 << 31) - step(to)

  claim has_width(resized, to)
  claim if to >= from { error == 0 and resize_int(resized, to, from) == bits }
  claim -step(to) < 2 * error <= step(to) or (is_loudest and -step(to) < error < 0)
}

// A float's own conversion would replace a NaN's bits, which the way back has to restore.
inline fn widen_float(bits: u32) -> u64 {
  value = F32.from_bits(bits)
  nan = (u64(bits >> 31) << 63) | 0x7ff0_0000_0000_0000 | (u64(bits & 0x7f_ffff) << 29)
  if value.is_nan() { nan } else { F64(value).bits() }
}

inline fn narrow_float(bits: u64) -> u32 {
  value = F64.from_bits(bits)
  payload = u32((bits >> 29) & 0x7f_ffff)

  // With no payload left, the NaN would become an infinity.
  nan = (u32(bits >> 63) << 31) | 0x7f80_0000 | if payload == 0 { 0x40_0000 } else { payload }
  if value.is_nan() { nan } else { F32(value).bits() }
}

// Reads a sample of up to four bytes into the low bytes of a u32.
pub inline fn load(bytes: [u8], at: Size, width: IntWidth) -> u32 {
  require at + width <= bytes.size

  match width {
    2 => u32(bytes.load_le16(at))
    3 => u32(bytes.load_le16(at)) | (u32(bytes[at + 2]) << 16)
    else => bytes.load_le32(at)
  }
}

pub inline fn store(edit bytes: [u8], at: Size, width: IntWidth, bits: u32) {
  require at + width <= bytes.size

  if width == 4 { bytes.store_le32(at, bits) } else { bytes.store_le16(at, u16.wrap(bits)) }
  if width == 3 { bytes[at + 2] = u8.wrap(bits >> 16) }
}
