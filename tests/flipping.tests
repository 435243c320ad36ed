// Tests jobs that flip channels.

import untangle { CannotFlip, Layout, Recording, Sample, WouldClip, plan }
import ../fuzz/plain
import ./helpers { float32s, float64s, ints, one_track, smallest_of, trio }

test "a flipped channel is numbered as it was before the job" {
  (flip, first_track): (List<Int>, List<Int>) =
    each(([2], [-300, 7]), ([1], [300, -7]), ([], [300, -7]))
  var buffer = ints([100, -200, 300, 0, 5, -7], :int16)
  plan(Recording { ..trio, frames: 2 }, :planar, keep: [2, 0], flip: flip).run(edit buffer)
  expect buffer[..8] == ints(first_track + [100, 0], :int16)
}

test "a sample is flipped before it's rounded" {
  var buffer = ints([128, -128, 384, 1000], :int24)
  plan(one_track(:int24, 4), :planar, sample: :int16, flip: [0]).run(edit buffer)
  expect buffer[..8] == ints([0, 1, -1, -4], :int16)
}

test "flipping a float changes only its sign" {
  second = float32s([1.0, 2.0, 3.0, 4.0])
  var buffer = float32s([0.25, 0.0, -3.0]) + ints([0x7fc0_0001], :int32) + second
  plan(Recording { ..one_track(:float32, 4), channels: 2 }, :planar, flip: [0]).run(edit buffer)
  expect buffer == float32s([-0.25, -0.0, 3.0]) + ints([0xffc0_0001], :int32) + second
}

test "a flipped float that's too large or too small to narrow keeps its new sign" {
  var buffer = float64s([1e39, -1e39, 1e-50])
  expect plan(one_track(:float64, 3), :planar, sample: :float32, flip: [0]).run(edit buffer) == 0
  expect buffer[..12] == float32s([-F64.infinity(), F64.infinity(), -0.0])
}

test "a flipped over is refused, or clipped by its new sign" {
  original = float32s([0.5, 1.5 / 32_768.0, -2.0])
  from = one_track(:float32, 3)
  var buffer = copy original
  expect plan(from, :planar, sample: :int16, flip: [0]).run(edit buffer) fails WouldClip {
    overs: 1,
    frame: 2,
    channel: 0,
  }

  expect buffer == original
  expect plan(from, :planar, sample: :int16, allow_clipping: true, flip: [0]).run(edit buffer) == 1
  expect buffer[..6] == ints([-16_384, -1, 32_767], :int16)
}

test "the smallest integer can't be flipped as its own kind, even with clipping allowed" {
  sample = each(Sample.int16, Sample.int24, Sample.int32)
  low = smallest_of(sample)
  original = ints([low, low, 5, 0, low, low, 0, 0, low], sample)
  var buffer = copy original
  job = plan(
    Recording { ..trio, sample },
    each(Layout.all),
    [2, 0],
    allow_clipping: each(false, true),
    flip: [1, 2],
  )
  expect job.run(edit buffer) fails CannotFlip { count: 2, frame: 1, channel: 2 }
  expect buffer == original
}

test "the smallest integer can be flipped as a wider kind, and then narrowed" {
  var buffer = ints([100, -32_768], :int16) + plain.noise(2)
  widen = plan(one_track(:int16, 2), :planar, sample: :int24, flip: [0])
  expect widen.run(edit buffer) == 0
  expect buffer == ints([-25_600, 8_388_607], :int24)
  expect plan(widen.to, :planar, sample: :int16).run(edit buffer) == 0
  expect buffer[..4] == ints([-100, 32_767], :int16)
}

test "the smallest integer is no trouble in a channel that's dropped or isn't flipped" {
  var buffer = ints([-32_768, -32_768, -32_767], :int16)
  expect plan(Recording { ..trio, frames: 1 }, :planar, [2, 0], flip: [1, 2]).run(edit buffer) == 0
  expect buffer[..4] == ints([32_767, -32_768], :int16)
}

test "as another kind, the smallest integer is flipped to full scale, and comes back" {
  (before, after) =
    each(plain.sample_pairs().filter(((from, to)) => not from.is_float and from != to))
  original = ints([smallest_of(before), 0], before)
  job = plan(one_track(before, 2), :planar, sample: after, flip: [0])
  var buffer = original + plain.noise(12)
  expect job.run(edit buffer) == 0
  expect buffer[..job.to.size()] == match after {
    :float32 => float32s([1.0, 0.0])
    :float64 => float64s([1.0, 0.0])
    else => ints([-smallest_of(after) - 1, 0], after)
  }

  if job.reversed() is some(back) {
    back.run(edit buffer)
    expect buffer[..original.size] == original
  }
}

test "every kind of job flips as the plain version does, and back" {
  (before, after) = each(plain.sample_pairs())
  from = Recording { layout: each(Layout.all), sample: before, channels: 3, frames: 21 }
  keep: List<Int> = each([0, 1, 2], [1, 2, 0], [2, 0])
  job = plan(from, each(Layout.all), keep, after, allow_clipping: true, flip: [2, 1])
  original = plain.noise(job.buffer_size() + 3)
  var buffer = copy original
  expect job.run(edit buffer, 24) == plain.overs(original, from, after, keep).size
  expect buffer[..job.to.size()] == plain.converted(original, from, job.to, keep, [2, 1])
  expect buffer.last_items(3) == original.last_items(3)

  if job.reversed() is some(back) {
    back.run(edit buffer)
    expect buffer[..from.size()] == original[..from.size()]
  }
}
