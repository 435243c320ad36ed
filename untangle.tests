import random
import ./fuzz/plain

const trio = Recording { layout: :interleaved, sample: :int16, channels: 3, frames: 3 }

// Runs a job in a buffer with three bytes to spare, which it has to leave alone.
fn expect_converted(from: Recording, layout: Layout, keep: [Int], sample: Sample, tile_size: Size) {
  job = plan(from, layout, keep, sample, allow_clipping: true)
  before = plain.noise(job.buffer_size() + 3)
  var buffer = copy before
  expect job.run(edit buffer, tile_size) == plain.overs(before, from, sample, keep).size
  expect buffer[..job.to.size()]
    == plain.converted(before, from, Recording { ..from, layout, sample }, keep)
  expect buffer.last_items(3) == before.last_items(3)
}

test "each track comes out in one piece" {
  var buffer = copy "a1b1c1a2b2c2a3b3c3".bytes
  plan(trio, :planar).run(edit buffer)
  expect buffer == "a1a2a3b1b2b3c1c2c3".bytes
}

test "dropping a channel makes room to widen the others" {
  var buffer = copy "a1b1c1a2b2c2a3b3c3".bytes
  plan(trio, :planar, keep: [2, 0], sample: :int24).run(edit buffer)
  expect buffer == "\0c1\0c2\0c3\0a1\0a2\0a3".bytes
}

test "every kind of job agrees with the plain version" {
  (before, after) = each(plain.sample_pairs())
  from = Recording { layout: each(Layout.all), sample: before, channels: 3, frames: 53 }
  keep: List<Int> = each([0, 1, 2], [1, 2, 0], [0, 1], [2, 0], [1])
  expect_converted(from, each(Layout.all), keep, after, 24)
}

test "a single channel only changes its width" {
  (before, after) = each(plain.sample_pairs())
  from = Recording { layout: each(Layout.all), sample: before, channels: 1, frames: 53 }
  expect_converted(from, each(Layout.all), [0], after, 24)
}

test "a random job agrees with the plain version" (seed: u32, before: Layout, after: Layout) {
  var rng = random.new(seed)
  pairs = plain.sample_pairs()
  (sample, new_sample) = pairs[rng.below(pairs.size)]
  from = Recording { layout: before, sample, channels: 1 + rng.below(18), frames: rng.below(400) }
  var keep = List.filled_by(from.channels, channel => channel)
  rng.shuffle(edit keep)
  if rng.below(2) == 0 { keep.truncate(1 + rng.below(from.channels)) }
  expect_converted(from, after, keep, new_sample, 1 + rng.below(20 * from.frame_size()))
}

// These tiles are long enough for vectors, and the recordings long enough for several rounds.
test "a long random job agrees with the plain version" (seed: u32, before: Layout) {
  set_time_limit(120s)
  var rng = random.new(seed)
  pairs = plain.sample_pairs()
  (sample, new_sample) = pairs[rng.below(pairs.size)]
  tile_frames = 16 + rng.below(24)
  channels = 2 + rng.below([7, 20][rng.below(2)])
  from = Recording { layout: before, sample, channels, frames: rng.below(70 * tile_frames) }
  var keep = List.filled_by(channels, channel => channel)
  rng.shuffle(edit keep)
  if rng.below(2) == 0 { keep.truncate(1 + rng.below(channels)) }
  after = if before == :planar { Layout.interleaved } else { Layout.planar }
  expect_converted(from, after, keep, new_sample, tile_frames * from.frame_size())
}

test "a recording with a great many channels and few frames agrees with the plain version" {
  from = Recording { layout: each(Layout.all), sample: :int16, channels: 8200, frames: 3 }
  keep = List.filled_by(each(5, 8199), track => 8199 - track)
  expect_converted(from, each(Layout.all), keep, :int24, 4096)
}

test "there and back restores every byte" (seed: u32, before: Layout, after: Layout) {
  var rng = random.new(seed)
  pairs = plain.lossless_pairs()
  (sample, new_sample) = pairs[rng.below(pairs.size)]
  from = Recording { layout: before, sample, channels: 1 + rng.below(18), frames: rng.below(400) }
  var keep = List.filled_by(from.channels, channel => channel)
  if rng.below(4) > 0 { rng.shuffle(edit keep) }
  job = plan(from, after, keep, new_sample)
  back = job.reversed() else panic("nothing was lost")

  // The two ways use different tiles, so a mistake in one can't be undone by its mirror image.
  original = plain.noise(job.buffer_size(), seed)
  var buffer = copy original
  job.run(edit buffer, 1 + rng.below(20 * from.frame_size()))
  back.run(edit buffer, 1 + rng.below(20 * from.frame_size()))
  expect buffer[..from.size()] == original[..from.size()]
}

test "there's no way back from dropping or narrowing" {
  may_clip = each(false, true)
  narrowing = plan(Recording { ..trio, sample: :int24 }, :planar, sample: :int16)
  expect plan(trio, :planar, keep: [0, 1]).reversed(may_clip) is none
  expect narrowing.reversed(may_clip) is none
}

test "there's a way back exactly when the new kind holds every value of the old one" {
  (before, after) = each(plain.sample_pairs())
  back = plan(Recording { ..trio, sample: before }, :planar, sample: after).reversed()
  expect (back is not none) == plain.lossless_pairs().has((before, after))
}

test "tiles of the smallest and largest sizes" {
  from = Recording { ..trio, layout: each(Layout.all), frames: 40 }
  expect_converted(from, each(Layout.all), [2, 0, 1], :int24, each(1, 1 << 56))
}

test "a job that makes no sense is refused" {
  expect plan(trio, :planar, keep: []) fails :no_channel_kept
  expect plan(trio, :planar, keep: [0, 3]) fails :no_such_channel(3)
  expect plan(trio, :planar, keep: [-1]) fails :no_such_channel(-1)
  expect plan(trio, :planar, keep: [1, 0, 1]) fails :kept_twice(1)
}

test "a buffer that's too small is left as it was" {
  before = plain.noise(26)
  var buffer = copy before
  job = plan(trio, :planar, sample: :int24)
  expect job.run(edit buffer) fails BufferTooSmall { size: 26, needed: 27 }
  expect buffer == before
}

test "a refusal says what's wrong" {
  expect "{PlanError.no_such_channel(3)}" == "the recording has no channel 3, counting from 0"
  expect "{BufferTooSmall { size: 26, needed: 27 }}"
    == "the buffer has 26 bytes, and the job needs 27"
  expect "{WouldClip { overs: 4, frame: 1, channel: 2 }}"
    == "the job would clip 4 overs, the first at frame 1 of channel 2, counting from 0"
  expect "{CannotFlip { count: 4, frame: 1, channel: 2 }}"
    == "a flipped channel has the smallest integer, which has no negative (4 samples, the first at "
      + "frame 1 of channel 2, counting from 0), but flipping it as a wider kind works"
}

test "a job that changes nothing has no steps" {
  expect plan(trio, :interleaved, keep: [0, 1, 2], sample: :int16).steps.is_empty()
}

test "a header's impossible counts are refused" {
  (channels, frames) = each((0, 5), (-1, -1), (2, -1), (1 << 32, 1 << 32), (2, (1 << 52) + 1))
  expect Recording.checked(:planar, :int16, channels, frames) is none
  expect Recording.checked(:planar, :float64, 2, 1 << 52)?.size() == 1 << 56
}

test "an empty recording costs nothing, however many channels it claims" {
  var buffer = List<u8>()
  expect plan(Recording { ..trio, channels: 1 << 50, frames: 0 }, :planar).run(edit buffer) succeeds
}

fn ints(values: [Int], sample: Sample) -> List<u8> {
  values.flat_map(value => copy u64.wrap(value).le_bytes()[..sample.width])
}

fn float32s(values: [F64]) -> List<u8> {
  values.flat_map(value => copy F32(value).bits().le_bytes()[..])
}

fn float64s(values: [F64]) -> List<u8> {
  values.flat_map(value => copy value.bits().le_bytes()[..])
}

fn one_track(sample: Sample, frames: Size) -> Recording {
  Recording { layout: :planar, sample, channels: 1, frames }
}

test "24-bit integers go to floats and back" {
  original = ints([0, -8_388_608, 4_194_304, 8_388_607, -1, 1], :int24)
  job = plan(Recording { ..trio, sample: :int24, channels: 2 }, :planar, [1, 0], :float32)
  expect job.buffer_size() == 24

  var buffer = original + plain.noise(6)
  step = 0.5.powi(23)
  expect job.run(edit buffer) == 0
  expect buffer == float32s([-1.0, 1.0 - step, step, 0.0, 0.5, -step])

  back = job.reversed() else panic("nothing was lost")
  expect back.run(edit buffer) == 0
  expect buffer[..18] == original
}

test "32-bit integers are rounded as 32-bit floats, and exact as 64-bit ones" {
  values = [2_147_483_647, 16_777_217, 16_777_219, -2_147_483_648]
  step = 0.5.powi(31)
  var rounded = ints(values, :int32), exact = ints(values, :int32) + plain.noise(16)
  plan(one_track(:int32, 4), :planar, sample: :float32).run(edit rounded)
  expect rounded == float32s([1.0, 16_777_216.0 * step, 16_777_220.0 * step, -1.0])

  job = plan(one_track(:int32, 4), :planar, sample: :float64)
  job.run(edit exact)
  expect exact == float64s(values.map(value => F64(value) * step))

  back = job.reversed() else panic("nothing was lost")
  back.run(edit exact)
  expect exact[..16] == ints(values, :int32)
}

test "floats round to the nearest integer, and full scale isn't an over" {
  values = [0.5, -0.5, 1.5, -1.5, 0.5 - 0.5.powi(54), 32_767.5, 32_768.0, -32_768.0, -0.0]
  var buffer = float64s(values.map(value => value / 32_768.0))
  expect plan(one_track(:float64, 9), :planar, sample: :int16).run(edit buffer) == 0
  expect buffer[..18] == ints([1, 0, 2, -1, 0, 32_767, 32_767, -32_768, 0], :int16)
}

const quartet = Recording { layout: :planar, sample: :float32, channels: 4, frames: 3 }

fn quartet_with_overs() -> List<u8> {
  (nan, infinity) = (F64.nan(), F64.infinity())
  float32s([0.25, 0.5, 1.5, nan, 0.0, 0.0, 0.0, -2.0, infinity, -1.0, nan, 1.0])
}

test "overs are refused, unless the buffer is too small as well" {
  var buffer = quartet_with_overs()
  job = plan(quartet, :interleaved, [3, 2, 0], :int16)
  expect job.run(edit buffer) fails WouldClip { overs: 4, frame: 1, channel: 2 }
  expect job.run(edit buffer[..47]) fails BufferTooSmall { size: 47, needed: 48 }
  expect buffer == quartet_with_overs()
}

test "overs are clipped and counted if that's allowed" {
  var buffer = quartet_with_overs()
  expect plan(quartet, :interleaved, [3, 2, 0], :int16, allow_clipping: true).run(edit buffer) == 4
  expect buffer[..18]
    == ints([-32_768, 0, 8192, 0, -32_768, 16_384, 32_767, 32_767, 32_767], :int16)
}

test "dropped channels and spare bytes have no overs" {
  var buffer = float32s([0.5, 3.0, 1.0, F64.nan(), 9.0])
  from = Recording { layout: :interleaved, sample: :float32, channels: 2, frames: 2 }
  expect plan(from, each(Layout.all), [0], :int32).run(edit buffer) == 0
  expect buffer[..8] == ints([1_073_741_824, 2_147_483_647], :int32)
  expect buffer[16..] == float32s([9.0])
}

test "a job from floats to floats has no overs" {
  var buffer = quartet_with_overs() + plain.noise(48)
  expect plan(quartet, :interleaved, sample: each(Sample.float32, Sample.float64)).run(edit buffer)
    == 0
}

test "a reverse job doesn't clip just because the first job could" {
  from = Recording { ..trio, channels: 2, frames: 2 }
  job = plan(from, :planar, [1, 0], :float32, allow_clipping: true)
  back = job.reversed() else panic("nothing was lost")
  edited = float32s([0.25, 0.5, 0.75, 1.5])
  var buffer = copy edited
  expect back.run(edit buffer) fails WouldClip { overs: 1, frame: 1, channel: 1 }
  expect buffer == edited
}

test "an empty recording has no overs, however many channels it claims" {
  var buffer = float32s([9.0])
  from = Recording { ..quartet, channels: 1 << 50, frames: 0 }
  expect plan(from, :interleaved, sample: :int16).run(edit buffer) == 0
}

test "a flipped channel is numbered as it was before the job" {
  (flip, first_track): (List<Int>, List<Int>) =
    each(([2], [-300, 7]), ([1], [300, -7]), ([], [300, -7]))
  var buffer = ints([100, -200, 300, 0, 5, -7], :int16)
  plan(Recording { ..trio, frames: 2 }, :planar, keep: [2, 0], flip: flip).run(edit buffer)
  expect buffer[..8] == ints(first_track + [100, 0], :int16)
}

test "flipping a channel that isn't there, or one twice, is refused" {
  keep: List<Int> = each([0, 1, 2], [2, 0])
  expect plan(trio, :planar, keep, flip: [3]) fails :no_such_channel(3)
  expect plan(trio, :planar, keep, flip: [-1]) fails :no_such_channel(-1)
  expect plan(trio, :planar, keep, flip: [1, 1]) fails :kept_twice(1)
  expect "{PlanError.kept_twice(1)}" == "channel 1 can only be kept once, and flipped once"
}

test "a reverse job flips the same microphone back" {
  original = ints([1000, -4_194_304, -1, 0, 7, 123_456], :int24)
  tracks = [4_194_304, 0, -123_456, 1000, -1, 7]
  (sample, expected) = each(
    (Sample.int24, ints(tracks, :int24)),
    (Sample.float32, float32s(tracks.map(value => F64(value) * 0.5.powi(23)))),
  )

  job = plan(Recording { ..trio, sample: :int24, channels: 2 }, :planar, [1, 0], sample, flip: [1])
  var buffer = original + plain.noise(6)
  job.run(edit buffer)
  expect buffer[..job.to.size()] == expected

  back = job.reversed() else panic("nothing was lost")
  back.run(edit buffer)
  expect buffer[..18] == original
}

// The second track is the first microphone's, flipped.
fn trip_to_floats(allow_clipping: Bool) -> (Job, List<u8>) {
  job = plan(Recording { ..trio, frames: 2 }, :planar, [2, 0, 1], :float32, allow_clipping, [0])
  var buffer = ints([100, 200, 300, 400, 500, 600], :int16) + plain.noise(12)
  job.run(edit buffer)
  (job, buffer)
}

test "a reverse job that may clip puts each microphone back, and counts what it clips" {
  (job, floats) = trip_to_floats(each(false, true))
  back = job.reversed(allow_clipping: true) else panic("nothing was lost")
  var untouched = copy floats, edited = copy floats
  expect back.run(edit untouched) == 0
  expect untouched[..12] == ints([100, 200, 300, 400, 500, 600], :int16)

  edited.store_le32(12, F32(1.5).bits())
  expect back.run(edit edited) == 1
  expect edited[..12] == ints([100, 200, 300, -32_768, 500, 600], :int16)
}

test "a reverse job refuses an over unless it was asked to clip" {
  (job, floats) = trip_to_floats(each(false, true))
  back = job.reversed() else panic("nothing was lost")
  edited = floats[..12] + float32s([1.5]) + floats[16..]
  var buffer = copy edited
  expect back.run(edit buffer) fails WouldClip { overs: 1, frame: 1, channel: 1 }
  expect buffer == edited
}

// Noise stands in for the edits, and nearly half of it is overs.
test "whatever the edits, a reverse job that may clip puts each microphone back" (
  seed: u32,
  before: Layout,
  after: Layout,
) {
  var rng = random.new(seed)
  pairs = plain.lossless_pairs().filter(((from, to)) => from != to)
  (sample, new_sample) = pairs[rng.below(pairs.size)]
  from = Recording { layout: before, sample, channels: 1 + rng.below(18), frames: rng.below(40) }
  microphones = List.filled_by(from.channels, channel => channel)
  var keep = copy microphones
  rng.shuffle(edit keep)
  flip = microphones.filter(_ => rng.below(2) == 0)
  job = plan(from, after, keep, new_sample, flip: flip)
  back = job.reversed(allow_clipping: true) else panic("nothing was lost")

  places = microphones.map(microphone => keep.find(microphone) else panic("all are kept"))
  flipped_places = flip.map(microphone => places[microphone])
  edited = plain.noise(job.buffer_size(), seed)
  var buffer = copy edited
  expect back.run(edit buffer) == plain.overs(edited, job.to, sample, places).size
  expect buffer[..from.size()] == plain.converted(edited, job.to, from, places, flipped_places)
}

test "a sample is flipped before it's rounded" {
  var buffer = ints([128, -128, 384, 1000], :int24)
  plan(one_track(:int24, 4), :planar, sample: :int16, flip: [0]).run(edit buffer)
  expect buffer[..8] == ints([0, 1, -1, -4], :int16)
}

test "flipping a float changes only its sign" {
  second = float32s([1.0, 2.0, 3.0, 4.0])
  var buffer = float32s([0.25, 0.0, -3.0]) + ints([0x7fc0_0001], :int32) + second
  plan(Recording { ..quartet, channels: 2, frames: 4 }, :planar, flip: [0]).run(edit buffer)
  expect buffer == float32s([-0.25, -0.0, 3.0]) + ints([0xffc0_0001], :int32) + second
}

test "a flipped over is refused, or clipped by its new sign" {
  original = float32s([0.5, 1.5 / 32_768.0, -2.0])
  from = one_track(:float32, 3)
  var buffer = copy original
  expect plan(from, :planar, sample: :int16, flip: [0]).run(edit buffer) fails WouldClip {
    overs: 1,
    frame: 2,
    channel: 0,
  }

  expect buffer == original
  expect plan(from, :planar, sample: :int16, allow_clipping: true, flip: [0]).run(edit buffer) == 1
  expect buffer[..6] == ints([-16_384, -1, 32_767], :int16)
}

fn smallest_of(sample: Sample) -> Int { -(1 << (8 * sample.width - 1)) }

test "the smallest integer can't be flipped as its own kind, even with clipping allowed" {
  sample = each(Sample.int16, Sample.int24, Sample.int32)
  low = smallest_of(sample)
  original = ints([low, low, 5, 0, low, low, 0, 0, low], sample)
  var buffer = copy original
  job = plan(
    Recording { ..trio, sample },
    each(Layout.all),
    [2, 0],
    allow_clipping: each(false, true),
    flip: [1, 2],
  )
  expect job.run(edit buffer) fails CannotFlip { count: 2, frame: 1, channel: 2 }
  expect buffer == original
}

// What a job says when it's refused, if it is.
fn Job.refusal(self, bytes: [u8]) -> Text? {
  var buffer = copy bytes
  _ = @run(edit buffer) catch reason { return "{reason}" }
  none
}

test "a refused flip says why, and doesn't blame clipping" {
  sample = each(Sample.int16, Sample.int24, Sample.int32)
  job = plan(one_track(sample, 2), :planar, allow_clipping: each(false, true), flip: [0])
  original = ints([100, smallest_of(sample)], sample)
  var buffer = copy original
  expect job.run(edit buffer) fails CannotFlip { count: 1, frame: 1, channel: 0 }
  expect buffer == original

  message = job.refusal(original) else panic("it has no negative")
  expect not message.contains("clip")
  expect message.contains("flip") and message.contains("a wider kind")
}

test "a refusal speaks of clipping exactly when allowing it would help" (
  seed: u32,
  sample: Sample,
) {
  var rng = random.new(seed)
  new_sample = if rng.below(2) == 0 { sample } else { Sample.all[rng.below(Sample.all.size)] }
  from = Recording { ..trio, layout: Layout.all[rng.below(2)], sample }
  keep = [2, 0, 1][..1 + rng.below(3)]
  flip = [0, 1, 2].filter(_ => rng.below(2) == 0)
  strict = plan(from, :planar, keep, new_sample, flip: flip)
  lenient = plan(from, :planar, keep, new_sample, allow_clipping: true, flip: flip)

  // These make many overs and smallest integers, and now and then the buffer is a byte short.
  size = strict.buffer_size() - Int(rng.below(8) == 0)
  bytes = List.filled_by(size, _ => u8([0, 0, 0x80, 0x7f][rng.below(4)]))
  if strict.refusal(bytes) is some(message) {
    expect message.contains("clip") == (lenient.refusal(bytes) is none)
  }
}

test "a reverse job can't flip the smallest integer either, even if it may clip" {
  job = plan(one_track(:int16, 2), :planar, flip: [0])
  back = job.reversed(allow_clipping: true) else panic("nothing was lost")
  var buffer = ints([100, 5], :int16)
  job.run(edit buffer)
  buffer.store_le16(2, 0x8000)
  expect back.run(edit buffer) fails CannotFlip { count: 1, frame: 1, channel: 0 }
  expect buffer == ints([-100, -32_768], :int16)
}

test "a flipped float that's past full scale is still refused as an over" {
  job = plan(one_track(:float32, 2), :planar, sample: :int16, flip: [0])
  expect job.refusal(float32s([0.5, -2.0]))
    == "the job would clip 1 over, the first at frame 1 of channel 0, counting from 0"
}

test "the smallest integer can be flipped as a wider kind, and then narrowed" {
  var buffer = ints([100, -32_768], :int16) + plain.noise(2)
  widen = plan(one_track(:int16, 2), :planar, sample: :int24, flip: [0])
  expect widen.run(edit buffer) == 0
  expect buffer == ints([-25_600, 8_388_607], :int24)
  expect plan(widen.to, :planar, sample: :int16).run(edit buffer) == 0
  expect buffer[..4] == ints([-100, 32_767], :int16)
}

test "the smallest integer is no trouble in a channel that's dropped or isn't flipped" {
  var buffer = ints([-32_768, -32_768, -32_767], :int16)
  expect plan(Recording { ..trio, frames: 1 }, :planar, [2, 0], flip: [1, 2]).run(edit buffer) == 0
  expect buffer[..4] == ints([32_767, -32_768], :int16)
}

test "as another kind, the smallest integer is flipped to full scale, and comes back" {
  (before, after) =
    each(plain.sample_pairs().filter(((from, to)) => not from.is_float and from != to))
  original = ints([smallest_of(before), 0], before)
  job = plan(one_track(before, 2), :planar, sample: after, flip: [0])
  var buffer = original + plain.noise(12)
  expect job.run(edit buffer) == 0
  expect buffer[..job.to.size()] == match after {
    :float32 => float32s([1.0, 0.0])
    :float64 => float64s([1.0, 0.0])
    else => ints([-smallest_of(after) - 1, 0], after)
  }

  if job.reversed() is some(back) {
    back.run(edit buffer)
    expect buffer[..original.size] == original
  }
}

test "every kind of job flips as the plain version does, and back" {
  (before, after) = each(plain.sample_pairs())
  from = Recording { layout: each(Layout.all), sample: before, channels: 3, frames: 21 }
  keep: List<Int> = each([0, 1, 2], [1, 2, 0], [2, 0])
  job = plan(from, each(Layout.all), keep, after, allow_clipping: true, flip: [2, 1])
  original = plain.noise(job.buffer_size() + 3)
  var buffer = copy original
  expect job.run(edit buffer, 24) == plain.overs(original, from, after, keep).size
  expect buffer[..job.to.size()] == plain.converted(original, from, job.to, keep, [2, 1])
  expect buffer.last_items(3) == original.last_items(3)

  if job.reversed() is some(back) {
    back.run(edit buffer)
    expect buffer[..from.size()] == original[..from.size()]
  }
}

test "when both lists are wrong, the refusal is about the first wrong thing in keep" {
  expect plan(trio, :planar, keep: [], flip: [9]) fails :no_channel_kept
  expect "{PlanError.no_channel_kept}" == "at least one channel has to be kept"
  expect plan(trio, :planar, keep: [1, 1, 5], flip: [9]) fails :kept_twice(1)
  expect plan(trio, :planar, keep: [5, 1, 1], flip: [0, 0]) fails :no_such_channel(5)
  expect plan(trio, :planar, keep: [2], flip: [0, 0, 7]) fails :kept_twice(0)
}

test "a job that has been refused can still be run on other audio" {
  from = Recording { layout: :planar, sample: :int16, channels: 2, frames: 2 }
  job = plan(from, :interleaved, keep: [1, 0], flip: [0, 1])
  original = ints([5, -32_768, -32_768, 7], :int16)
  var buffer = copy original
  expect job.run(edit buffer[..7]) fails BufferTooSmall { size: 7, needed: 8 }
  expect buffer == original
  expect job.run(edit buffer) fails CannotFlip { count: 2, frame: 0, channel: 1 }
  expect buffer == original

  buffer = ints([1, 2, 3, 4], :int16)
  job.run(edit buffer)
  expect buffer == ints([-3, -1, -4, -2], :int16)
}

test "the reverse of a reverse job is the first one, but only clips if it's asked to" {
  job = plan(Recording { ..trio, frames: 2 }, :planar, [2, 0, 1], allow_clipping: true, flip: [0])
  back = job.reversed(allow_clipping: true) else panic("nothing was lost")
  again = back.reversed() else panic("nothing was lost")
  expect not again.allows_clipping

  var buffer = ints([1, 2, 3, 4, 5, 6], :int16)
  again.run(edit buffer)
  expect buffer == ints([3, 6, -1, -4, 2, 5], :int16)
}

test "the reverse of a job that widens has no reverse" {
  widen = plan(Recording { ..trio, frames: 2 }, each(Layout.all), sample: :int24)
  back = widen.reversed() else panic("nothing was lost")
  expect back.reversed() is none
}

test "a job that only flips has no steps" {
  job = plan(Recording { ..trio, frames: 2 }, :interleaved, flip: [1])
  expect job.steps.is_empty()

  var buffer = ints([1, 2, 3, 4, 5, 6], :int16)
  job.run(edit buffer)
  expect buffer == ints([1, -2, 3, 4, -5, 6], :int16)
}

test "a job that only reorders has one step" {
  (layout, action) =
    each((Layout.interleaved, Action.pick_channels), (Layout.planar, Action.pick_tracks))
  from = Recording { ..trio, layout, frames: 2 }
  expect plan(from, layout, [2, 0, 1]).steps == [Step { action, from, to: from }]
}

test "a change of kind that keeps the size is a step of its own before interleaving" {
  from = Recording { layout: :planar, sample: :int32, channels: 3, frames: 2 }
  job = plan(from, :interleaved, [2, 0], :float32)
  expect job.steps.map(step => (step.action, step.from.size(), step.to.size()))
    == [(:narrow, 24, 24), (:interleave, 24, 16)]
}

test "a flipped float that's too large or too small to narrow keeps its new sign" {
  var buffer = float64s([1e39, -1e39, 1e-50])
  expect plan(one_track(:float64, 3), :planar, sample: :float32, flip: [0]).run(edit buffer) == 0
  expect buffer[..12] == float32s([-F64.infinity(), F64.infinity(), -0.0])
}

test "a job on no frames doesn't look at its buffer" {
  job = plan(Recording { ..trio, frames: 0 }, :planar, keep: [2, 0], flip: [0])
  expect job.buffer_size() == 0
  expect job.reversed() is none

  var buffer = ints([-32_768], :int16)
  expect job.run(edit buffer) == 0
  expect buffer == ints([-32_768], :int16)
}
