// Tests jobs that change the layout and pick channels. tests/ has the other topics.

import random
import ./fuzz/plain
import ./tests/helpers { ints, trio }

// Runs a job in a buffer with three bytes to spare, which it has to leave alone.
fn expect_converted(from: Recording, layout: Layout, keep: [Int], sample: Sample, tile_size: Size) {
  job = plan(from, layout, keep, sample, allow_clipping: true)
  before = plain.noise(job.buffer_size() + 3)
  var buffer = copy before
  expect job.run(edit buffer, tile_size) == plain.overs(before, from, sample, keep).size
  expect buffer[..job.to.size()]
    == plain.converted(before, from, Recording { ..from, layout, sample }, keep)
  expect buffer.last_items(3) == before.last_items(3)
}

test "each track comes out in one piece" {
  var buffer = copy "a1b1c1a2b2c2a3b3c3".bytes
  plan(trio, :planar).run(edit buffer)
  expect buffer == "a1a2a3b1b2b3c1c2c3".bytes
}

test "dropping a channel makes room to widen the others" {
  var buffer = copy "a1b1c1a2b2c2a3b3c3".bytes
  plan(trio, :planar, keep: [2, 0], sample: :int24).run(edit buffer)
  expect buffer == "\0c1\0c2\0c3\0a1\0a2\0a3".bytes
}

test "every kind of job agrees with the plain version" {
  (before, after) = each(plain.sample_pairs())
  from = Recording { layout: each(Layout.all), sample: before, channels: 3, frames: 53 }
  keep: List<Int> = each([0, 1, 2], [1, 2, 0], [0, 1], [2, 0], [1])
  expect_converted(from, each(Layout.all), keep, after, 24)
}

test "a single channel only changes its width" {
  (before, after) = each(plain.sample_pairs())
  from = Recording { layout: each(Layout.all), sample: before, channels: 1, frames: 53 }
  expect_converted(from, each(Layout.all), [0], after, 24)
}

test "a random job agrees with the plain version" (seed: u32, before: Layout, after: Layout) {
  var rng = random.new(seed)
  pairs = plain.sample_pairs()
  (sample, new_sample) = pairs[rng.below(pairs.size)]
  from = Recording { layout: before, sample, channels: 1 + rng.below(18), frames: rng.below(400) }
  var keep = List.filled_by(from.channels, channel => channel)
  rng.shuffle(edit keep)
  if rng.below(2) == 0 { keep.truncate(1 + rng.below(from.channels)) }
  expect_converted(from, after, keep, new_sample, 1 + rng.below(20 * from.frame_size()))
}

// These tiles are long enough for vectors, and the recordings long enough for several rounds.
test "a long random job agrees with the plain version" (seed: u32, before: Layout) {
  set_time_limit(120s)
  var rng = random.new(seed)
  pairs = plain.sample_pairs()
  (sample, new_sample) = pairs[rng.below(pairs.size)]
  tile_frames = 16 + rng.below(24)
  channels = 2 + rng.below([7, 20][rng.below(2)])
  from = Recording { layout: before, sample, channels, frames: rng.below(70 * tile_frames) }
  var keep = List.filled_by(channels, channel => channel)
  rng.shuffle(edit keep)
  if rng.below(2) == 0 { keep.truncate(1 + rng.below(channels)) }
  after = if before == :planar { Layout.interleaved } else { Layout.planar }
  expect_converted(from, after, keep, new_sample, tile_frames * from.frame_size())
}

test "a recording with a great many channels and few frames agrees with the plain version" {
  from = Recording { layout: each(Layout.all), sample: :int16, channels: 8200, frames: 3 }
  keep = List.filled_by(each(5, 8199), track => 8199 - track)
  expect_converted(from, each(Layout.all), keep, :int24, 4096)
}

test "tiles of the smallest and largest sizes" {
  from = Recording { ..trio, layout: each(Layout.all), frames: 40 }
  expect_converted(from, each(Layout.all), [2, 0, 1], :int24, each(1, 1 << 56))
}

test "an empty recording costs nothing, however many channels it claims" {
  var buffer = List<u8>()
  expect plan(Recording { ..trio, channels: 1 << 50, frames: 0 }, :planar).run(edit buffer) succeeds
}

test "a job on no frames doesn't look at its buffer" {
  job = plan(Recording { ..trio, frames: 0 }, :planar, keep: [2, 0], flip: [0])
  expect job.buffer_size() == 0
  expect job.reversed() is none

  var buffer = ints([-32_768], :int16)
  expect job.run(edit buffer) == 0
  expect buffer == ints([-32_768], :int16)
}
