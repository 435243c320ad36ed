// Tests jobs to and from floats, and their overs.

import untangle { BufferTooSmall, Layout, Recording, Sample, WouldClip, plan }
import ../fuzz/plain
import ./helpers { float32s, float64s, ints, one_track, trio }

const quartet = Recording { layout: :planar, sample: :float32, channels: 4, frames: 3 }

fn quartet_with_overs() -> List<u8> {
  (nan, infinity) = (F64.nan(), F64.infinity())
  float32s([0.25, 0.5, 1.5, nan, 0.0, 0.0, 0.0, -2.0, infinity, -1.0, nan, 1.0])
}

test "24-bit integers go to floats and back" {
  original = ints([0, -8_388_608, 4_194_304, 8_388_607, -1, 1], :int24)
  job = plan(Recording { ..trio, sample: :int24, channels: 2 }, :planar, [1, 0], :float32)
  expect job.buffer_size() == 24

  var buffer = original + plain.noise(6)
  step = 0.5.powi(23)
  expect job.run(edit buffer) == 0
  expect buffer == float32s([-1.0, 1.0 - step, step, 0.0, 0.5, -step])

  back = job.reversed() else panic("nothing was lost")
  expect back.run(edit buffer) == 0
  expect buffer[..18] == original
}

test "32-bit integers are rounded as 32-bit floats, and exact as 64-bit ones" {
  values = [2_147_483_647, 16_777_217, 16_777_219, -2_147_483_648]
  step = 0.5.powi(31)
  var rounded = ints(values, :int32), exact = ints(values, :int32) + plain.noise(16)
  plan(one_track(:int32, 4), :planar, sample: :float32).run(edit rounded)
  expect rounded == float32s([1.0, 16_777_216.0 * step, 16_777_220.0 * step, -1.0])

  job = plan(one_track(:int32, 4), :planar, sample: :float64)
  job.run(edit exact)
  expect exact == float64s(values.map(value => F64(value) * step))

  back = job.reversed() else panic("nothing was lost")
  back.run(edit exact)
  expect exact[..16] == ints(values, :int32)
}

test "floats round to the nearest integer, and full scale isn't an over" {
  values = [0.5, -0.5, 1.5, -1.5, 0.5 - 0.5.powi(54), 32_767.5, 32_768.0, -32_768.0, -0.0]
  var buffer = float64s(values.map(value => value / 32_768.0))
  expect plan(one_track(:float64, 9), :planar, sample: :int16).run(edit buffer) == 0
  expect buffer[..18] == ints([1, 0, 2, -1, 0, 32_767, 32_767, -32_768, 0], :int16)
}

test "overs are refused, unless the buffer is too small as well" {
  var buffer = quartet_with_overs()
  job = plan(quartet, :interleaved, [3, 2, 0], :int16)
  expect job.run(edit buffer) fails WouldClip { overs: 4, frame: 1, channel: 2 }
  expect job.run(edit buffer[..47]) fails BufferTooSmall { size: 47, needed: 48 }
  expect buffer == quartet_with_overs()
}

test "overs are clipped and counted if that's allowed" {
  var buffer = quartet_with_overs()
  expect plan(quartet, :interleaved, [3, 2, 0], :int16, allow_clipping: true).run(edit buffer) == 4
  expect buffer[..18]
    == ints([-32_768, 0, 8192, 0, -32_768, 16_384, 32_767, 32_767, 32_767], :int16)
}

test "dropped channels and spare bytes have no overs" {
  var buffer = float32s([0.5, 3.0, 1.0, F64.nan(), 9.0])
  from = Recording { layout: :interleaved, sample: :float32, channels: 2, frames: 2 }
  expect plan(from, each(Layout.all), [0], :int32).run(edit buffer) == 0
  expect buffer[..8] == ints([1_073_741_824, 2_147_483_647], :int32)
  expect buffer[16..] == float32s([9.0])
}

test "a job from floats to floats has no overs" {
  var buffer = quartet_with_overs() + plain.noise(48)
  expect plan(quartet, :interleaved, sample: each(Sample.float32, Sample.float64)).run(edit buffer)
    == 0
}

test "an empty recording has no overs, however many channels it claims" {
  var buffer = float32s([9.0])
  from = Recording { ..quartet, channels: 1 << 50, frames: 0 }
  expect plan(from, :interleaved, sample: :int16).run(edit buffer) == 0
}
