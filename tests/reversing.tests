// Tests reverse jobs.

import random
import untangle { CannotFlip, Layout, Recording, Sample, WouldClip, plan }
import ../fuzz/plain
import ./helpers { float32s, ints, one_track, trio }

test "there and back restores every byte" (seed: u32, before: Layout, after: Layout) {
  var rng = random.new(seed)
  pairs = plain.lossless_pairs()
  (sample, new_sample) = pairs[rng.below(pairs.size)]
  from = Recording { layout: before, sample, channels: 1 + rng.below(18), frames: rng.below(400) }
  var keep = List.filled_by(from.channels, channel => channel)
  if rng.below(4) > 0 { rng.shuffle(edit keep) }
  job = plan(from, after, keep, new_sample)
  back = job.reversed() else panic("nothing was lost")

  // The two ways use different tiles, so a mistake in one can't be undone by its mirror image.
  original = plain.noise(job.buffer_size(), seed)
  var buffer = copy original
  job.run(edit buffer, 1 + rng.below(20 * from.frame_size()))
  back.run(edit buffer, 1 + rng.below(20 * from.frame_size()))
  expect buffer[..from.size()] == original[..from.size()]
}

test "there's no way back from dropping or narrowing" {
  may_clip = each(false, true)
  narrowing = plan(Recording { ..trio, sample: :int24 }, :planar, sample: :int16)
  expect plan(trio, :planar, keep: [0, 1]).reversed(may_clip) is none
  expect narrowing.reversed(may_clip) is none
}

test "there's a way back exactly when the new kind holds every value of the old one" {
  (before, after) = each(plain.sample_pairs())
  back = plan(Recording { ..trio, sample: before }, :planar, sample: after).reversed()
  expect (back is not none) == plain.lossless_pairs().has((before, after))
}

test "the reverse of a reverse job is the first one, but only clips if it's asked to" {
  job = plan(Recording { ..trio, frames: 2 }, :planar, [2, 0, 1], allow_clipping: true, flip: [0])
  back = job.reversed(allow_clipping: true) else panic("nothing was lost")
  again = back.reversed() else panic("nothing was lost")
  expect not again.allows_clipping

  var buffer = ints([1, 2, 3, 4, 5, 6], :int16)
  again.run(edit buffer)
  expect buffer == ints([3, 6, -1, -4, 2, 5], :int16)
}

test "the reverse of a job that widens has no reverse" {
  widen = plan(Recording { ..trio, frames: 2 }, each(Layout.all), sample: :int24)
  back = widen.reversed() else panic("nothing was lost")
  expect back.reversed() is none
}

test "a reverse job flips the same microphone back" {
  original = ints([1000, -4_194_304, -1, 0, 7, 123_456], :int24)
  tracks = [4_194_304, 0, -123_456, 1000, -1, 7]
  (sample, expected) = each(
    (Sample.int24, ints(tracks, :int24)),
    (Sample.float32, float32s(tracks.map(value => F64(value) * 0.5.powi(23)))),
  )

  job = plan(Recording { ..trio, sample: :int24, channels: 2 }, :planar, [1, 0], sample, flip: [1])
  var buffer = original + plain.noise(6)
  job.run(edit buffer)
  expect buffer[..job.to.size()] == expected

  back = job.reversed() else panic("nothing was lost")
  back.run(edit buffer)
  expect buffer[..18] == original
}

test "a reverse job can't flip the smallest integer either, even if it may clip" {
  job = plan(one_track(:int16, 2), :planar, flip: [0])
  back = job.reversed(allow_clipping: true) else panic("nothing was lost")
  var buffer = ints([100, 5], :int16)
  job.run(edit buffer)
  buffer.store_le16(2, 0x8000)
  expect back.run(edit buffer) fails CannotFlip { count: 1, frame: 1, channel: 0 }
  expect buffer == ints([-100, -32_768], :int16)
}

test "a reverse job refuses an over unless it was asked to clip, whatever the first job allowed" {
  (keep, flip): (List<Int>, List<Int>) = each(([1, 0], []), ([2, 0, 1], [0]))
  from = Recording { ..trio, channels: keep.size, frames: 2 }
  job = plan(from, :planar, keep, :float32, allow_clipping: each(false, true), flip: flip)
  back = job.reversed() else panic("nothing was lost")
  edited = float32s([0.25, 0.5, 0.75, 1.5, -0.25, -0.5][..2 * keep.size])
  var buffer = copy edited
  expect back.run(edit buffer) fails WouldClip { overs: 1, frame: 1, channel: 1 }
  expect buffer == edited
}

// The second track is the first microphone's, flipped.
test "a reverse job that may clip puts each microphone back, and counts what it clips" {
  job = plan(Recording { ..trio, frames: 2 }, :planar, [2, 0, 1], :float32, each(false, true), [0])
  var floats = ints([100, 200, 300, 400, 500, 600], :int16) + plain.noise(12)
  job.run(edit floats)

  back = job.reversed(allow_clipping: true) else panic("nothing was lost")
  var untouched = copy floats, edited = copy floats
  expect back.run(edit untouched) == 0
  expect untouched[..12] == ints([100, 200, 300, 400, 500, 600], :int16)

  edited.store_le32(12, F32(1.5).bits())
  expect back.run(edit edited) == 1
  expect edited[..12] == ints([100, 200, 300, -32_768, 500, 600], :int16)
}

// Noise stands in for the edits, and nearly half of it is overs.
test "whatever the edits, a reverse job that may clip puts each microphone back" (
  seed: u32,
  before: Layout,
  after: Layout,
) {
  var rng = random.new(seed)
  pairs = plain.lossless_pairs().filter(((from, to)) => from != to)
  (sample, new_sample) = pairs[rng.below(pairs.size)]
  from = Recording { layout: before, sample, channels: 1 + rng.below(18), frames: rng.below(40) }
  microphones = List.filled_by(from.channels, channel => channel)
  var keep = copy microphones
  rng.shuffle(edit keep)
  flip = microphones.filter(_ => rng.below(2) == 0)
  job = plan(from, after, keep, new_sample, flip: flip)
  back = job.reversed(allow_clipping: true) else panic("nothing was lost")

  places = microphones.map(microphone => keep.find(microphone) else panic("all are kept"))
  flipped_places = flip.map(microphone => places[microphone])
  edited = plain.noise(job.buffer_size(), seed)
  var buffer = copy edited
  expect back.run(edit buffer) == plain.overs(edited, job.to, sample, places).size
  expect buffer[..from.size()] == plain.converted(edited, job.to, from, places, flipped_places)
}
