// Converts one sample between a float and an integer.
//
// It works on a float's bits with integer arithmetic, since the prover can follow that exactly, and
// can't follow the processor's own conversions. Without their signs, the bits of floats are in the
// same order as their values, and the NaNs come last.

import ./samples { IntWidth }

const one32 = 0x3f80_0000
const infinity32 = 0x7f80_0000
const one64 = 0x3ff0_0000_0000_0000
const infinity64 = 0x7ff0_0000_0000_0000

pub inline fn is_over32(bits: u32) -> Bool {
  claim result == not (-1.0 <= F32.from_bits(bits) <= 1.0)

  (bits & 0x7fff_ffff) > one32
}

pub inline fn is_over64(bits: u64) -> Bool {
  claim result == not (-1.0 <= F64.from_bits(bits) <= 1.0)

  (bits & 0x7fff_ffff_ffff_ffff) > one64
}

// Returns the bits of the float that's nearest to level / 2^31, with ties to even.
pub inline fn to_float32(level: i32) -> u32 {
  (digits, zeros) = normalized(level)
  carry = ((digits & 0xff) + 0x7f + ((digits >> 8) & 1)) >> 8

  // The leading digit isn't stored, and adds one to the exponent.
  magnitude = ((126 - zeros) << 23) + (digits >> 8) + carry
  if level == 0 { 0 } else { (u32.wrap(level) & 0x8000_0000) | magnitude }
}

// Returns the bits of level / 2^31.
pub inline fn to_float64(level: i32) -> u64 {
  (digits, zeros) = normalized(level)
  magnitude = (u64(1022 - zeros) << 52) + (u64(digits) << 21)
  if level == 0 { 0 } else { (u64(u32.wrap(level) >> 31) << 63) | magnitude }
}

// Returns a level's magnitude with its leading zeros shifted out, and how many those were.
inline fn normalized(level: i32) -> (u32, u32) {
  magnitude = u32.wrap(if level < 0 { 0 -% level } else { level })
  zeros = u32((magnitude | 1).leading_zeros())
  (magnitude <<% zeros, zeros)
}

// Returns the integer sample of a width that's nearest to a float, with ties going up. An over is
// clipped, and a NaN becomes 0.
pub inline fn from_float32(bits: u32, width: IntWidth) -> i32 {
  (sign, magnitude) = (bits >> 31, bits & 0x7fff_ffff)
  digits = (bits <<% 8) | 0x8000_0000
  shift = u32(158 - 8 * width) - min(magnitude >> 23, 126)

  // Going up takes a negative tie toward zero, so its magnitude has to fall just short.
  half_steps = if shift < 32 { (digits - sign) >> shift } else { 0 }
  full_scale = u32(1) << (8 * width - 1)
  steps = if magnitude < one32 { half_steps - (half_steps >> 1) } else { full_scale }
  value = if sign == 1 { 0 -% steps } else { min(steps, full_scale - 1) }
  if magnitude > infinity32 { 0 } else { i32.wrap(value) }
}

pub inline fn from_float64(bits: u64, width: IntWidth) -> i32 {
  (sign, magnitude) = (bits >> 63, bits & 0x7fff_ffff_ffff_ffff)
  digits = (bits <<% 11) | 0x8000_0000_0000_0000
  shift = u64(1086 - 8 * width) - min(magnitude >> 52, 1022)
  half_steps = if shift < 64 { (digits - sign) >> shift } else { 0 }
  full_scale = u64(1) << (8 * width - 1)
  steps = if magnitude < one64 { half_steps - (half_steps >> 1) } else { full_scale }
  value = if sign == 1 { 0 -% steps } else { min(steps, full_scale - 1) }
  if magnitude > infinity64 { 0 } else { i32.wrap(value) }
}

// The exact value of a float that isn't an over, which is numerator / 2^places.
pub spec data Exact { numerator: Int, places: Int } where 0 <= places <= 1074

pub spec fn exact32(bits: u32) -> Exact {
  (exponent, fraction) = (Int(bits) / (1 << 23) % 256, Int(bits) % (1 << 23))
  digits = if exponent == 0 { fraction } else { (1 << 23) + fraction }
  Exact {
    numerator: if bits >= 1 << 31 { -digits } else { digits },
    places: 150 - exponent.clamp(1, 150),
  }
}

pub spec fn exact64(bits: u64) -> Exact {
  (exponent, fraction) = (Int(bits / (1 << 52) % 2048), Int(bits % (1 << 52)))
  digits = if exponent == 0 { fraction } else { (1 << 52) + fraction }
  Exact {
    numerator: if bits >= 1 << 63 { -digits } else { digits },
    places: 1075 - exponent.clamp(1, 1075),
  }
}

// The value is level / 2^31.
pub spec fn Exact.has_level(self, level: Int) -> Bool { @numerator << 31 == level << @places }

// For N bits, that's the value times 2^(N-1), plus a half, rounded down. It stops at the largest.
pub spec fn Exact.nearest_int(self, width: IntWidth) -> Int {
  half_steps = (@numerator << (8 * width)) >> @places
  min((half_steps + 1) >> 1, (1 << (8 * width - 1)) - 1)
}

// A level rounded to the 24 binary digits that a :float32 has, with ties to even.
pub spec fn in_24_digits(level: i32) -> Int {
  magnitude = max(Int(level), -Int(level))
  rounded = match magnitude >> 24 {
    0 => magnitude
    1 => to_multiple(magnitude, 2)
    2..=3 => to_multiple(magnitude, 4)
    4..=7 => to_multiple(magnitude, 8)
    8..=15 => to_multiple(magnitude, 16)
    16..=31 => to_multiple(magnitude, 32)
    32..=63 => to_multiple(magnitude, 64)
    else => to_multiple(magnitude, 128)
  }

  if level < 0 { -rounded } else { rounded }
}

spec fn to_multiple(n: Int, step: Int) -> Int {
  rest = n % step
  if 2 * rest > step or (2 * rest == step and n / step % 2 == 1) {
    n - rest + step
  } else {
    n - rest
  }
}

// What an over becomes.
pub spec fn clipped(is_above: Bool, is_below: Bool, width: IntWidth) -> Int {
  full_scale = 1 << (8 * width - 1)
  if is_above { full_scale - 1 } else if is_below { -full_scale } else { 0 }
}

pub proof fn float32_has_the_level(level: i32) {
  spec (bits, rounded) = (to_float32(level), in_24_digits(level))
  claim not is_over32(bits) and (bits == 0) == (level == 0)
  claim exact32(bits).has_level(rounded)
  claim if level % 256 == 0 { rounded == level }

  if level != 0 {
    shift = (127 -% (bits >> 23)) & 31
    prove exact32(bits).places == 23 + shift by bits
    prove exact32(bits).numerator << 8 == rounded << shift by bits
    level_is_shifted(exact32(bits), rounded, 23, shift)
  }
}

pub proof fn float64_has_the_level(level: i32) {
  spec bits = to_float64(level)
  claim not is_over64(bits) and (bits == 0) == (level == 0)
  claim exact64(bits).has_level(level)

  if level != 0 {
    shift = normalized(level).1
    prove exact64(bits).numerator == (Int(level) << shift) << 21 by bits
    level_is_shifted(exact64(bits), level, 52, shift)
  }
}

// A proof by bits can only handle a short shift.
proof fn level_is_shifted(value: Exact, level: Int, places: Int, shift: Int) {
  require places == 23 or places == 52, 0 <= shift < 32, value.places == places + shift
  require value.numerator << 31 == (level << shift) << places
  claim value.has_level(level)
}

pub proof fn float32_is_rounded_or_clipped(bits: u32, width: IntWidth) {
  spec (value, sample) = (F32.from_bits(bits), from_float32(bits, width))
  claim if not is_over32(bits) { sample == exact32(bits).nearest_int(width) }
  claim if is_over32(bits) { sample == clipped(value > 1.0, value < -1.0, width) }
  claim (if value > 0.0 { sample >= 0 }) and if value < 0.0 { sample <= 0 }
  claim -(1 << (8 * width - 1)) <= sample < 1 << (8 * width - 1)
}

pub proof fn float64_is_rounded_or_clipped(bits: u64, width: IntWidth) {
  spec (value, sample) = (F64.from_bits(bits), from_float64(bits, width))
  claim if not is_over64(bits) { sample == exact64(bits).nearest_int(width) }
  claim if is_over64(bits) { sample == clipped(value > 1.0, value < -1.0, width) }
  claim (if value > 0.0 { sample >= 0 }) and if value < 0.0 { sample <= 0 }
  claim -(1 << (8 * width - 1)) <= sample < 1 << (8 * width - 1)
}
