// Converts a multichannel recording between interleaved and planar layouts, in the buffer that it's
// already in. The same job can reorder, drop or flip channels, and convert samples to another kind.
//
//     take_1 = Recording { layout: :interleaved, sample: :int24, channels: 64, frames }
//     job = untangle.plan(take_1, :planar, keep: [7, 0, 1], sample: :int32)
//     job.run(edit buffer)
//     first_track = buffer.chunk(0, job.to.track_size())

pub module

import ./budget { set_aside_size }
import ./channel_lists
import ./flips { Zero }
import ./grid { Grid }
import ./misfits
import ./model {
  are_distinct_channels, are_same_microphones, can_convert, can_keep, converted_in_front, flipped,
  is_misfit, is_over, resized, sample_at, source_of,
}
import ./passes { Pass, carry_out, passes_between }
import ./recordings
import ./samples { narrows }
import ./scan { Scan }
import ./steps { describe, steps_between }
import ./tiles

pub type Sample = samples.Sample
pub type Width = samples.Width
pub type Channels = recordings.Channels
pub type Layout = recordings.Layout
pub type Recording = recordings.Recording
pub type Step = steps.Step
pub type Action = steps.Action
pub type PlanError = channel_lists.PlanError
pub type WouldClip = misfits.WouldClip
pub type CannotFlip = misfits.CannotFlip

// The most bytes that a job works on at a time. A large job raises it to its default.
pub type TileSize = Size where it > 0

// The default for up to 8,192 channels, which is 512 KiB.
pub const default_tile_size = budget.default_tile_size

pub data BufferTooSmall { size: Size, needed: Size }

BufferTooSmall is Shown {
  fn text(self) -> Text { "the buffer has {@size} bytes, and the job needs {@needed}" }
}

// A job that has been checked and planned. It can be run on any number of buffers.
pub type Job {
  pub readonly from: Recording,
  pub readonly to: Recording,
  pub readonly steps: List<Step>,
  pub readonly allows_clipping: Bool,
  passes: List<Pass>,  // run carries out these, and the steps only describe them.
  keep: List<Size>?,   // This is none if every channel stays where it is.

  // The kept microphones that are flipped, by their channels before the job and after it.
  flipped_from: List<Size>,
  flipped_to: List<Size>,
}
  claim describe(@steps, @from, @to)
  claim carry_out(@passes, @from, @to, @keep is not none)
  claim can_convert(@from, @to, @keep)
  claim are_same_microphones(@flipped_from, @from, @flipped_to, @to, @keep)

// Plans a job that leaves a recording in the given layout. keep lists the channels that the result
// has, in their new order and counting from 0, and sample is what they're converted to. Leave
// either out for no change. allow_clipping lets run clip floats that are overs, where it would
// refuse them. flip lists the channels to negate, as they're numbered before the job.
pub fn plan(
  from: Recording,
  layout: Layout,
  keep: [Int]? = none,
  sample: Sample? = none,
  allow_clipping: Bool = false,
  flip: [Int] = [],
) -> Job fails PlanError {
  claim never panics
  spec is_keep_valid = if keep is some(listed) { can_keep(listed, from.channels) } else { true }
  claim succeeds == (is_keep_valid and are_distinct_channels(flip, from.channels))
  claim if succeeds { result.allows_clipping == allow_clipping }
  claim if succeeds { result.from == from and result.to.frames == from.frames }
  claim if succeeds {
    result.to.layout == layout and result.to.sample == (sample else from.sample)
  }

  claim if succeeds { result.to.channels == (keep?.size else from.channels) }
  claim if succeeds {
    every channel in 0..result.to.channels {
      result.source_of(channel) == if keep is some(listed) { listed[channel] } else { channel }
    }
  }

  // A kept microphone is flipped if it was listed, and never otherwise.
  claim if succeeds {
    every channel in 0..result.to.channels {
      result.flips(channel) == flip.has(result.source_of(channel))
    }
  }

  // keep is checked first, so a refusal is about that if both lists are wrong.
  picked = channel_lists.checked_keep(keep, from.channels)
  flipped_to = channel_lists.places_of(channel_lists.checked(flip, from.channels), picked)
  flipped_from = if picked is some(listed) {
    flipped_to.map(place => listed[place])
  } else {
    copy flipped_to
  }

  to_sample = sample else from.sample
  to = Recording { ..from, layout, sample: to_sample, channels: picked?.size else from.channels }
  job_between(from, to, picked, flipped_from, flipped_to, allow_clipping)
}

inline fn job_between(
  from: Recording,
  to: Recording,
  take keep: List<Size>?,
  take flipped_from: List<Size>,
  take flipped_to: List<Size>,
  allows_clipping: Bool,
) -> Job {
  proved require can_convert(from, to, keep)
  proved require are_same_microphones(flipped_from, from, flipped_to, to, keep)

  picks = keep is not none
  Job {
    from,
    to,
    steps: steps_between(from, to, picks),
    allows_clipping,
    passes: passes_between(from, to, picks),
    keep,
    flipped_from,
    flipped_to,
  }
}

// The bytes that the buffer needs, which is the size of the recording before or after, whichever is
// larger.
pub fn Job.buffer_size(self) -> Size { max(@from.size(), @to.size()) }

// Returns the job that restores every byte of this one's input, or none if this one drops or
// narrows. It flips the same microphones back. The floats may have been edited in between, so it
// allows clipping only if that's asked for here, whatever this job allows.
pub fn Job.reversed(self, allow_clipping: Bool = false) -> Job? {
  claim (result is none)
    == (@to.channels < @from.channels or not holds_all_of(@to.sample, @from.sample))
  claim if result is some(back) {
    back.from == @to and back.to == @from and back.allows_clipping == allow_clipping
  }

  claim if result is some(back) {
    every channel in 0..@from.channels { @source_of(back.source_of(channel)) == channel }
  }

  claim if result is some(back) {
    every channel in 0..@from.channels { back.flips(channel) == @flips(back.source_of(channel)) }
  }

  if @to.channels < @from.channels or narrows(@from.sample, @to.sample) { return none }

  job_between(
    @to,
    @from,
    @keep.map(order => channel_lists.inverse(order)),
    @flipped_to,
    @flipped_from,
    allow_clipping,
  )
}

// Converts the recording at the start of buffer, and leaves the result there. If that's smaller,
// the rest of the old recording's bytes are left with no meaning. It returns the number of overs
// that it clipped. If it fails, the buffer is as it was.
//
// Leave out tile_size unless you've measured. It's an upper limit, so the job uses a smaller tile
// if a large one would take too much memory. If buffer_size() is over 8 MiB, a tile that's smaller
// than the job's default counts as the default.
pub fn Job.run(self, edit buffer: [u8], tile_size: TileSize? = none) -> ignorable Size
    fails BufferTooSmall | WouldClip | CannotFlip {
  // It does the whole job or changes nothing, and keeps to its room.
  claim never panics
  claim terminates
  claim if succeeds {
    @has_converted(old buffer, buffer) and result == @over_count(old buffer)
  }

  claim if succeeds { buffer[@buffer_size()..] == (old buffer)[@buffer_size()..] }
  claim if fails { buffer == old buffer }

  // These are its only refusals.
  spec has_room = buffer.size >= max(@from.size(), @to.size())
  claim (fails BufferTooSmall) == not has_room
  claim (fails WouldClip) == (has_room and @over_count(old buffer) > 0 and not @allows_clipping)
  claim (fails CannotFlip) == (has_room and @unflippable_count(old buffer) > 0)
  claim if fails WouldClip { overs, frame, channel } {
    overs == @over_count(old buffer) and @kept_samples(old buffer).is_first(frame, channel)
  }

  claim if fails CannotFlip { count, frame, channel } {
    count == @unflippable_count(old buffer)
      and @flipped_samples(old buffer).is_first(frame, channel)
  }

  // Sample by sample, no over is clipped unless that's allowed, and no flip loses an integer.
  claim if has_room and @floats_to_integers() and not @allows_clipping {
    succeeds == @keeps_no_over(old buffer)
  }

  claim if has_room and @keeps_integers() { succeeds == @flips_no_misfit(old buffer) }

  // The recording is never copied, whatever tile is asked for.
  claim before tiles.separate_grid(_, grid) { @sets_little_aside(grid) }
  claim before tiles.interleave_grid(_, grid) { @sets_little_aside(grid) }
  claim before passes.Pass.run(tile_size: size) { size == @tile_limit(tile_size) }
  claim before flips.flip(tile_size: size) { size == @tile_limit(tile_size) }

  needed = @buffer_size()
  if buffer.size < needed { fail BufferTooSmall { size: buffer.size, needed } }

  // Only the buffer's size vouches for the number of channels, so don't list those of an empty
  // recording.
  if needed == 0 { return 0 }

  proof model.same_microphones_are_listed(@flipped_from, @from, @flipped_to, @to, @keep)
  var clipped: Size = 0
  match misfits.to_search_for(@from.sample, @to.sample) {
    some(:over) => clipped = misfits.check_overs(buffer, @from, @keep, @allows_clipping)
    some(:smallest_integer) => misfits.check_flips(buffer, @from, @flipped_from)
    none => {}
  }

  tile = budget.tile_size_for(@from, needed, tile_size)

  // A sample is negated before it's narrowed, since ties go up. But it's widened first, since as a
  // float even the smallest integer has a negative.
  flips_first = narrows(@from.sample, @to.sample)
  zero: Zero = if @from.sample.is_float { :changes_sign } else { :stays }
  if flips_first { flips.flip(edit buffer, @from, @flipped_from, zero, tile) }

  spec before_passes = buffer
  passes.run_all(
    edit buffer[..needed],
    @passes,
    @keep,
    tile,
    budget.allowance_for(needed),
    proof_only((@from, @to)),
  )
  proof converted_in_front(before_passes, @from, buffer, @to, @keep, needed)

  spec after_passes = buffer
  if not flips_first { flips.flip(edit buffer, @to, @flipped_to, zero, tile) }
  proof model.flip_joins(
    old buffer,
    before_passes,
    after_passes,
    buffer,
    @flipped_from,
    @from,
    @flipped_to,
    @to,
    @keep,
  )
  clipped
}

// The rest defines the words that the claims use. Where one restates the code, that's on purpose,
// so that one slip can't change both.

// The channel of the recording that becomes this channel of the result.
pub spec fn Job.source_of(self, channel: Int) -> Int { model.source_of(@keep, channel) }

// Whether this channel of the result is flipped.
pub spec fn Job.flips(self, channel: Int) -> Bool { @flipped_to.has(channel) }

// Each kept channel has its own microphone's samples, in their original order, and flipped only if
// it's meant to be.
spec fn Job.has_converted(self, before: [u8], after: [u8]) -> Bool {
  every frame in 0..@to.frames {
    every channel in 0..@to.channels {
      bits = sample_at(before, @from, frame, @source_of(channel))
      sample_at(after, @to, frame, channel)
        == if @flips(channel) {
          flipped(bits, @from.sample, @to.sample)
        } else {
          resized(bits, @from.sample, @to.sample)
        }
    }
  }
}

// The claims look for overs in the kept channels, and for the smallest integer in the flipped ones.
spec fn Job.kept_samples(self, buffer: [u8]) -> Scan {
  Scan { bytes: buffer, recording: @from, searched: @keep }
}

spec fn Job.flipped_samples(self, buffer: [u8]) -> Scan {
  Scan { bytes: buffer, recording: @from, searched: @flipped_from }
}

spec fn Job.floats_to_integers(self) -> Bool { @from.sample.is_float and not @to.sample.is_float }

spec fn Job.keeps_integers(self) -> Bool { @from.sample == @to.sample and not @to.sample.is_float }

spec fn Job.over_count(self, buffer: [u8]) -> Int {
  if @floats_to_integers() { @kept_samples(buffer).total() } else { 0 }
}

spec fn Job.unflippable_count(self, buffer: [u8]) -> Int {
  if @keeps_integers() { @flipped_samples(buffer).total() } else { 0 }
}

spec fn Job.keeps_no_over(self, buffer: [u8]) -> Bool {
  every frame in 0..@from.frames {
    every channel in 0..@to.channels {
      not is_over(sample_at(buffer, @from, frame, @source_of(channel)), @from.sample)
    }
  }
}

internal spec fn Job.flips_no_misfit(self, buffer: [u8]) -> Bool {
  every frame in 0..@from.frames {
    every channel in 0..@to.channels {
      if @flips(channel) {
        not is_misfit(sample_at(buffer, @from, frame, @source_of(channel)), @from.sample)
      }
    }
  }
}

spec fn Job.sets_little_aside(self, grid: Grid) -> Bool {
  set_aside_size(grid) <= (22 << 20) + @buffer_size() / 20
}

// No pass of a large job is held to less than the default tile. Any other tile is passed on.
spec fn Job.tile_limit(self, tile_size: TileSize?) -> Int {
  default_size = max(512 << 10, 64 * min(@from.channels, @from.frames))
  asked = tile_size else default_size
  if @buffer_size() > 8 << 20 { max(asked, default_size) } else { asked }
}

// One kind of sample has every value of another.
pub spec fn holds_all_of(kind: Sample, other: Sample) -> Bool {
  match kind {
    :int16 => other is :int16
    :int24 => other is :int16 | :int24
    :int32 => other is :int16 | :int24 | :int32
    :float32 => other is :int16 | :int24 | :float32
    :float64 => true
  }
}

// These two are for callers' claims, and keep their old names. In them alone, "over" also covers
// the smallest integer.
pub spec fn Job.flips_no_over(self, buffer: [u8]) -> Bool { @flips_no_misfit(buffer) }

pub spec fn Job.overs_in(self, buffer: [u8]) -> Int {
  @over_count(buffer) + @unflippable_count(buffer)
}
