const full_scale = 2_147_483_648.0

// The level that's left after a trip to a :float32.
fn level_as_float32(level: i32) -> Int { Int(F32.from_bits(to_float32(level)) * full_scale) }

test level_as_float32 {
  1              => 1
  2_147_483_647  => 2_147_483_648
  16_777_217     => 16_777_216  // A tie goes to the even neighbor, down
  16_777_219     => 16_777_220  // or up.
  -16_777_219    => -16_777_220
  -2_147_483_648 => -2_147_483_648
}

test "a level becomes the float that the language gives" (level: i32) {
  expect to_float32(level) == F32(F64(level) / full_scale).bits()
  expect to_float64(level) == (F64(level) / full_scale).bits()
}

fn steps_as_int16(steps: F64) -> Int { from_float64((steps / 32_768.0).bits(), 2) }

test steps_as_int16 {
  0.5                 => 1
  -0.5                => 0
  1.5                 => 2
  -1.5                => -1
  0.5 - 0.5.powi(54)  => 0
  -0.5 - 0.5.powi(53) => -1
  32_767.5            => 32_767
  32_768.0            => 32_767
  -32_768.0           => -32_768
  -0.0                => 0
  -1e-310             => 0
  1e300               => 32_767
  -F64.infinity()     => -32_768
  F64.nan()           => 0
}

test "both widths of float give the same integer" (value: F32, width: IntWidth) {
  expect from_float32(value.bits(), width) == from_float64(F64(value).bits(), width)
}

test is_over32 {
  0x3f80_0000 => false  // 1
  0xbf80_0000 => false  // -1
  0x3f80_0001 => true
  0xbf80_0001 => true
  0xff80_0000 => true  // An infinity.
  0xffc0_0000 => true  // A NaN.
}
