// Tests what run's refusals have in common, and their messages.

import random
import untangle {
  BufferTooSmall, CannotFlip, Layout, PlanError, Recording, Sample, WouldClip, plan,
}
import ../fuzz/plain
import ./helpers { float32s, ints, one_track, refusal, smallest_of, trio }

test "a buffer that's too small is left as it was" {
  before = plain.noise(26)
  var buffer = copy before
  job = plan(trio, :planar, sample: :int24)
  expect job.run(edit buffer) fails BufferTooSmall { size: 26, needed: 27 }
  expect buffer == before
}

test "a job that has been refused can still be run on other audio" {
  from = Recording { layout: :planar, sample: :int16, channels: 2, frames: 2 }
  job = plan(from, :interleaved, keep: [1, 0], flip: [0, 1])
  original = ints([5, -32_768, -32_768, 7], :int16)
  var buffer = copy original
  expect job.run(edit buffer[..7]) fails BufferTooSmall { size: 7, needed: 8 }
  expect buffer == original
  expect job.run(edit buffer) fails CannotFlip { count: 2, frame: 0, channel: 1 }
  expect buffer == original

  buffer = ints([1, 2, 3, 4], :int16)
  job.run(edit buffer)
  expect buffer == ints([-3, -1, -4, -2], :int16)
}

test "a refusal says what's wrong" {
  expect "{PlanError.no_such_channel(3)}" == "the recording has no channel 3, counting from 0"
  expect "{BufferTooSmall { size: 26, needed: 27 }}"
    == "the buffer has 26 bytes, and the job needs 27"
  expect "{WouldClip { overs: 4, frame: 1, channel: 2 }}"
    == "the job would clip 4 overs, the first at frame 1 of channel 2, counting from 0"
  expect "{CannotFlip { count: 4, frame: 1, channel: 2 }}"
    == "a flipped channel has the smallest integer, which has no negative (4 samples, the first at "
      + "frame 1 of channel 2, counting from 0), but flipping it as a wider kind works"
}

test "a refused flip says why, and doesn't blame clipping" {
  sample = each(Sample.int16, Sample.int24, Sample.int32)
  job = plan(one_track(sample, 2), :planar, allow_clipping: each(false, true), flip: [0])
  original = ints([100, smallest_of(sample)], sample)
  var buffer = copy original
  expect job.run(edit buffer) fails CannotFlip { count: 1, frame: 1, channel: 0 }
  expect buffer == original

  message = refusal(job, original) else panic("it has no negative")
  expect not message.contains("clip")
  expect message.contains("flip") and message.contains("a wider kind")
}

test "a flipped float that's past full scale is still refused as an over" {
  job = plan(one_track(:float32, 2), :planar, sample: :int16, flip: [0])
  expect refusal(job, float32s([0.5, -2.0]))
    == "the job would clip 1 over, the first at frame 1 of channel 0, counting from 0"
}

test "a refusal speaks of clipping exactly when allowing it would help" (
  seed: u32,
  sample: Sample,
) {
  var rng = random.new(seed)
  new_sample = if rng.below(2) == 0 { sample } else { Sample.all[rng.below(Sample.all.size)] }
  from = Recording { ..trio, layout: Layout.all[rng.below(2)], sample }
  keep = [2, 0, 1][..1 + rng.below(3)]
  flip = [0, 1, 2].filter(_ => rng.below(2) == 0)
  strict = plan(from, :planar, keep, new_sample, flip: flip)
  lenient = plan(from, :planar, keep, new_sample, allow_clipping: true, flip: flip)

  // These make many overs and smallest integers, and now and then the buffer is a byte short.
  size = strict.buffer_size() - Int(rng.below(8) == 0)
  bytes = List.filled_by(size, _ => u8([0, 0, 0x80, 0x7f][rng.below(4)]))
  if refusal(strict, bytes) is some(message) {
    expect message.contains("clip") == (refusal(lenient, bytes) is none)
  }
}
