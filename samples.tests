import ./fuzz/plain

fn resized_copy(source: [u8], from: Sample, to: Sample) -> List<u8> {
  var target = List.filled(source.size / from.width * to.width, u8(0xee))
  resize(source, from, edit target, to)
  target
}

test resize_int {
  0x1234, 2, 3      => 0x12_3400
  0x8000, 2, 4      => 0x8000_0000
  0x12_347f, 3, 2   => 0x1234
  0x12_3480, 3, 2   => 0x1235
  0xff_ff80, 3, 2   => 0
  0xff_ff7f, 3, 2   => 0xffff
  0x7f_ffff, 3, 2   => 0x7fff
  0x80_0000, 3, 2   => 0x8000
  0x7fff_ff80, 4, 3 => 0x7f_ffff
}

test narrow_float {
  0x3fe0_0000_0000_0000 => 0x3f00_0000  // 0.5
  0x8000_0000_0000_0000 => 0x8000_0000  // -0
  0x3ff0_0000_1000_0000 => 0x3f80_0000  // A tie goes to the even neighbor, down
  0x3ff0_0000_3000_0000 => 0x3f80_0002  // or up.
  0x3ff0_0000_1000_0001 => 0x3f80_0001  // Just past a tie.
  0x3690_0000_0000_0001 => 1            // Just over half of the smallest float.
  0x7fef_ffff_ffff_ffff => 0x7f80_0000  // Too large, so it's infinite.
  0x7ff0_0000_0000_0001 => 0x7fc0_0000  // A NaN stays one.
}

test "a run of any length agrees with the plain version" {
  (from, to) = each(plain.sample_pairs())
  source = plain.noise(each(0, 1, 7, 8, 9, 15, 16, 17, 21, 22, 32, 33, 1003) * from.width)
  expect resized_copy(source, from, to) == plain.all_resized(source, from, to)
}

test "the loudest samples don't wrap around in a long run" {
  expect resized_copy([u8(0xff), 0xff, 0x7f].repeat(19), :int24, :int16)
    == [u8(0xff), 0x7f].repeat(19)
}

test "odd floats survive being widened and narrowed again" {
  // These are -0, the smallest float, an infinity, and signaling and quiet NaNs.
  bits: u32 = each(0x8000_0000, 1, 0xff80_0000, 0x7f80_0001, 0xffc1_2345)
  source = bits.le_bytes().repeat(19)
  expect resized_copy(resized_copy(source, :float32, :float64), :float64, :float32) == source
}

test "ties, and the floats on each side of them, agree with the plain version" {
  to = each(Sample.int16, Sample.int24, Sample.int32)
  full_scale = F64(1 << (8 * to.width - 1))
  tie = each(-1.0, 1.0) * each(0.5, 1.5, 2.5, 1000.5, full_scale - 0.5, full_scale) / full_scale
  var narrow = List<u8>(), wide = List<u8>()
  for offset in -9..=9 {
    narrow.put_le32(u32(Int(F32(tie).bits()) + offset))
    wide.put_le64(tie.bits() +% u64.wrap(offset))
  }

  expect resized_copy(narrow, :float32, to) == plain.all_resized(narrow, :float32, to)
  expect resized_copy(wide, :float64, to) == plain.all_resized(wide, :float64, to)
}
