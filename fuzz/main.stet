// Runs random jobs, and compares each with the plain version. Tests run on one core and with no
// vector instructions, so this is what tries the optimized code on odd shapes, tiles and samples.
import parallel
import random { Rng }
import untangle { BufferTooSmall, CannotFlip, Job, Layout, Recording, Sample, TileSize, WouldClip }
import ./plain

data WrongBytes { check: Text }

// Samples made of these include full scale, rounding ties, infinities and both kinds of NaN.
const edge_bytes: [u8; 6] = [0x00, 0x01, 0x7f, 0x80, 0xf0, 0xff]

fn harsh_audio(edit rng: Rng, size: Size) -> List<u8> {
  var bytes = List<u8>(), is_edge = false
  for at in 0..size {
    if at % 24 == 0 { is_edge = rng.below(2) == 0 }
    bytes.push(if is_edge { edge_bytes[rng.below(edge_bytes.size)] } else { u8(rng.below(256)) })
  }

  bytes
}

// Nearly half of all floats are overs, and most of the rest are too quiet for an integer. This
// replaces all of them, most or none with ones of any loudness up to full scale, many of them ties.
fn tame(edit rng: Rng, edit bytes: [u8], sample: Sample) {
  count = bytes.size / sample.width
  rarity = any_size(edit rng, 8 * count + 1)
  for i in 0..count {
    if rng.below(rarity) == 0 { continue }

    steps = 1 << rng.below(54)
    value = F64(rng.below(2 * steps + 1) - steps) / F64(steps) / F64(1 << rng.below(20))
    if sample == :float32 {
      bytes.store_le32(i * 4, F32(value).bits())
    } else {
      bytes.store_le64(i * 8, value.bits())
    }
  }
}

// Harsh audio has many of the smallest integer, which gets a flip refused. This raises all of them,
// most or none by one step.
fn raise_smallest(edit rng: Rng, edit bytes: [u8], sample: Sample) {
  count = bytes.size / sample.width
  rarity = any_size(edit rng, 8 * count + 1)
  for i in 0..count {
    edit one = bytes.chunk(i, sample.width)
    if plain.int_value(one) == -1.0 and rng.below(rarity) > 0 { one[0] = 1 }
  }
}

// Returns a number from 1 to the limit. Each order of magnitude is about as likely as the next.
fn any_size(edit rng: Rng, limit: Int) -> Size {
  F64(limit + 1).pow(rng.float()).to_int_clamped(1, limit)
}

// Most are short enough for a recording to have several rounds.
fn any_tile_size(edit rng: Rng, from: Recording) -> TileSize? {
  if rng.below(16) == 0 { return none }
  1 + rng.below(from.frame_size() * (1 + from.frames / 16) / any_size(edit rng, 16) + 1)
}

// A job, and the lists that it was planned with.
data Trial { seed: Int, job: Job, keep: List<Int>, flip: List<Int> }

fn any_trial(edit rng: Rng, seed: Int, flips: Bool) -> Trial {
  pairs = plain.sample_pairs()
  (sample, new_sample) = pairs[rng.below(pairs.size)]
  channels = if rng.below(32) == 0 { 8000 + rng.below(2000) } else { any_size(edit rng, 300) }
  samples = [3000, 30_000, 30_000, 300_000][rng.below(4)]
  frames = rng.below(samples / channels + 40)
  from = Recording { layout: Layout.all[rng.below(2)], sample, channels, frames }

  var keep = List.filled_by(channels, channel => channel)
  if rng.below(4) > 0 { rng.shuffle(edit keep) }
  if rng.below(2) == 0 { keep.truncate(any_list_size(edit rng, channels)) }

  // Three jobs in four change the layout.
  is_planar = (from.layout == :planar) == (rng.below(4) == 0)
  layout = if is_planar { Layout.planar } else { Layout.interleaved }

  var flip = List<Int>()
  if flips {
    flip = List.filled_by(channels, channel => channel)
    rng.shuffle(edit flip)
    flip.truncate(any_list_size(edit rng, channels))
  }

  job = untangle.plan(from, layout, keep, new_sample, flip: flip)
  if job.buffer_size() > 8 << 20 { panic("a job with this much room wouldn't use a short tile") }
  Trial { seed, job, keep, flip }
}

fn any_list_size(edit rng: Rng, channels: Int) -> Int {
  [1 + rng.below(channels), any_size(edit rng, channels)][rng.below(2)]
}

// Returns a buffer for the job, with some bytes to spare.
fn Trial.any_audio(self, edit rng: Rng) -> List<u8> {
  (from, to) = (@job.from, @job.to)
  var bytes = harsh_audio(edit rng, @job.buffer_size() + 64)
  if from.sample.is_float and not to.sample.is_float {
    tame(edit rng, edit bytes[..from.size()], from.sample)
  } else if not @flip.is_empty() and from.sample == to.sample and not to.sample.is_float {
    raise_smallest(edit rng, edit bytes[..from.size()], from.sample)
  }

  bytes
}

// What a run comes to.
type Outcome = clipped(Size) | would_clip(WouldClip) | cannot_flip(CannotFlip)

fn outcome_of(job: Job, edit buffer: [u8], tile_size: TileSize?) -> Outcome {
  clipped = job.run(edit buffer, tile_size) catch refusal {
    return match refusal {
      WouldClip(reason) => :would_clip(reason)
      CannotFlip(reason) => :cannot_flip(reason)
      BufferTooSmall(_) => panic("the buffer has bytes to spare")
    }
  }

  :clipped(clipped)
}

fn Trial.expected_outcome(self, bytes: [u8]) -> Outcome {
  unflippable = plain.unflippable(bytes, @job.from, @job.to.sample, @keep, @flip)
  if unflippable.min() is some((frame, channel)) {
    return :cannot_flip(CannotFlip { count: unflippable.size, frame, channel })
  }

  overs = plain.overs(bytes, @job.from, @job.to.sample, @keep)
  (frame, channel) = overs.min() else return :clipped(0)
  :would_clip(WouldClip { overs: overs.size, frame, channel })
}

fn Trial.check(self, is_right: Bool, what: Str) {
  if not is_right { fail WrongBytes { check: "{what} of seed {@seed}" } }
}

// Checks the result that's in the buffer, the way back from it, and the spare bytes.
fn Trial.check_trip(self, edit rng: Rng, original: [u8], edit buffer: [u8]) {
  (from, to, room) = (@job.from, @job.to, @job.buffer_size())
  @check(buffer[..to.size()] == plain.converted(original, from, to, @keep, @flip), "the result")
  if @job.reversed(allow_clipping: @seed % 2 == 0) is some(back) {
    back.run(edit buffer, any_tile_size(edit rng, from))
    @check(buffer[..from.size()] == original[..from.size()], "the way back")
  }

  @check(buffer[room..] == original[room..], "the spare bytes")
}

fn check_job(seed: Int, flips: Bool) {
  var rng = random.new(seed)
  trial = any_trial(edit rng, seed, flips)
  (from, to) = (trial.job.from, trial.job.to)
  original = trial.any_audio(edit rng)
  tile_size = any_tile_size(edit rng, from)

  var buffer = copy original
  outcome = outcome_of(trial.job, edit buffer, tile_size)
  trial.check(outcome == trial.expected_outcome(original), "the outcome")
  trial.check(outcome is :clipped(_) or buffer == original, "the refused buffer")
  match outcome {
    :clipped(_) => {}
    :would_clip(refusal) => {
      lenient = untangle.plan(
        from,
        to.layout,
        trial.keep,
        to.sample,
        allow_clipping: true,
        flip: trial.flip,
      )
      trial.check(lenient.run(edit buffer, tile_size) == refusal.overs, "the clipped overs")
    }
    :cannot_flip(_) => return  // Integers are never clipped, so there's no more to try.
  }

  trial.check_trip(edit rng, original, edit buffer)
}

fn check_jobs(first_seed: Int, count: Int, flips: Bool) {
  for seed in first_seed..first_seed + count { check_job(seed, flips) }
}

// No proof says that a float comes back, but there are few enough of 32 bits to try them all.
fn check_every_float() {
  count = 1 << 20
  from = Recording { layout: :planar, sample: :float32, channels: 1, frames: count }
  there = untangle.plan(from, :planar, sample: :float64)
  back = there.reversed() else panic("nothing was dropped or narrowed")
  var buffer = List.filled(there.buffer_size(), u8(0))
  for first in 0..1 << 32 by count {
    for i in 0..count { buffer.store_le32(i * 4, u32(first + i)) }
    there.run(edit buffer)
    back.run(edit buffer)
    if not every i in 0..count { buffer.load_le32(i * 4) == first + i } {
      fail WrongBytes { check: "the floats from {first.hex(8)}" }
    }
  }
}

// The proofs go by their own definition of a float's value. This compares every 32-bit float and
// integer with what the processor makes of it.
fn check_every_word() {
  count = 1 << 14
  pairs: [(Sample, Sample)] = [
    (:float32, :int16),
    (:float32, :int24),
    (:float32, :int32),
    (:int32, :float32),
    (:int32, :float64),
  ]
  for (sample, new_sample) in pairs {
    from = Recording { layout: :planar, sample, channels: 1, frames: count }
    job = untangle.plan(from, :planar, sample: new_sample, allow_clipping: true)
    parallel.each_index((1 << 32) / count, batch => check_words(job, batch * count))
  }
}

fn check_words(job: Job, first: Size) {
  to = job.to.sample
  var buffer = List.filled(job.buffer_size() + 8, u8(0))
  for i in 0..job.from.frames { buffer.store_le32(i * 4, u32(first + i)) }
  job.run(edit buffer)
  for i in 0..job.from.frames {
    level = F64(i32.wrap(first + i)) / 2_147_483_648.0
    expected = match to {
      :float32 => u64(F32(level).bits())
      :float64 => level.bits()
      else => u64.wrap(plain.nearest_int(F32.from_bits(u32(first + i)), to))
    }

    if (buffer.load_le64(i * to.width) ^ expected) <<% (64 - 8 * to.width) != 0 {
      fail WrongBytes { check: "the {job.from.sample} {(first + i).hex(8)} as {to}" }
    }
  }
}

fn main() -> u8 {
  match Env.args().map(argument => "{argument}") {
    ["floats"] => check_every_float()
    ["words"] => check_every_word()
    [first, count] if first.to_int() is some(start) and count.to_int() is some(jobs) =>
      check_jobs(start, jobs, flips: false)
    ["flips", first, count] if first.to_int() is some(start) and count.to_int() is some(jobs) =>
      check_jobs(start, jobs, flips: true)
    else => {
      Log.line("usage: fuzz [flips] FIRST_SEED JOBS, fuzz floats, or fuzz words")
      return 2
    }
  }

  0
}
