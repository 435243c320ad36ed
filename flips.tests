import ./fuzz/plain
import ./recordings { Layout }

test negate_int {
  0, 2           => 0
  1, 2           => 0xffff
  0x7fff, 2      => 0x8001
  0x8000, 2      => 0x7fff
  0xff_ffff, 3   => 1
  0x80_0000, 3   => 0x7f_ffff
  0x8000_0001, 4 => 0x7fff_ffff
  0x8000_0000, 4 => 0x7fff_ffff
}

test "a float's zero changes its sign, unless it stands for an integer" {
  expect negate32(0, :changes_sign) == F32(-0.0).bits() and negate32(0, :stays) == 0
  expect negate64(0, :changes_sign) == (-0.0).bits() and negate64(0, :stays) == 0
}

test "flipping agrees with the plain version" {
  channels: List<Size> = each([], [2], [2, 0], [1, 2, 0])
  (layout, sample) = (each(Layout.all), each(Sample.all))
  recording = Recording { layout, sample, channels: 3, frames: each(0, 1, 37) }
  original = plain.noise(recording.size() + 3)
  var buffer = copy original
  flip(edit buffer, recording, channels, :changes_sign, each(1, 100))
  expect buffer
    == plain.converted(original, recording, recording, [0, 1, 2], channels) + original.last_items(3)
}
