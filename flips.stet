// Negates the samples of some channels, where they are and without changing their kind.

part proofs/flips

import ./model {
  are_distinct_channels, batch_is_whole, bits_at, cell, cell_in_rows, is_flipped, is_width, negated,
  sample_at,
}
import ./recordings { Channels, Recording }
import ./samples { IntWidth, Sample, load, store, to_level }

// A batch is gone through once for each flipped channel, so it should fit in a core's first cache.
const max_flip_batch_size = 16 * 1024

// What becomes of a float that's positive zero. One that stands for an integer has to stay.
pub type Zero = changes_sign | stays

// channels lists the ones to flip.
pub fn flip(
  edit buffer: [u8],
  recording: Recording,
  channels: [Size],
  zero: Zero,
  tile_size: Size,
) {
  proved require recording.size() <= buffer.size,
    are_distinct_channels(channels, recording.channels)
  proved require recording.frames > 0
  claim never panics
  claim terminates
  claim is_flipped(old buffer, buffer, recording, channels, zero)
  claim buffer[recording.size()..] == (old buffer)[recording.size()..]

  if channels.is_empty() { return }

  Recording { layout, sample, .. } = recording
  batch_size = min(tile_size, max_flip_batch_size)
  if layout == :interleaved {
    flip = Flip { sample, zero, channels: recording.channels, flipped: channels }
    flip.frames(edit buffer[..recording.size()], batch_size)
    proof frames_are_flipped(flip, old buffer, buffer, recording)
    return
  }

  // A track is a recording of one channel.
  only: [Size; 1] = [0]
  flip = Flip { sample, zero, channels: 1, flipped: only }
  for i, channel in channels {
    invariant is_flipped(old buffer, buffer, recording, channels[..i], zero)

    spec before = buffer
    flip.frames(edit buffer.chunk(channel, recording.track_size()), batch_size)
    proof track_is_flipped(flip, before, buffer, recording, channel)
  }
}

// What happens to each frame of an interleaved recording.
data Flip { sample: Sample, zero: Zero, channels: Channels, flipped: [Size] }

fn Flip.frame_size(self) -> Size { @channels * @sample.width }

fn Flip.frames(self, edit bytes: [u8], batch_size: Size) {
  spec count = (old bytes).size / @frame_size()
  proved require are_distinct_channels(@flipped, @channels), bytes.size == count * @frame_size()
  proved require batch_size <= max_flip_batch_size
  claim never panics
  claim terminates
  claim @is_done(old bytes, bytes, count)

  size = @frame_size()
  batch = max(batch_size / size, 1)
  bytes.parallel_chunks(batch * size, (start, edit chunk) => {
    invariant @is_done(old bytes, bytes, min(start / size, count))
    invariant bytes[min(start, bytes.size)..] == (old bytes)[min(start, bytes.size)..]

    proof batch_is_whole(size, batch, count, start, chunk.size)
    spec before = bytes
    @batch(edit chunk, chunk.size / size)
    proof batch_is_done(self, old bytes, before, bytes, start / size, chunk.size / size)
  })
}

// Each arm passes its kind as a literal, so that it gets code of its own.
simd fn Flip.batch(self, edit bytes: [u8], frames: Size) {
  proved require are_distinct_channels(@flipped, @channels), bytes.size == frames * @frame_size()
  claim never panics
  claim terminates
  claim @is_done(old bytes, bytes, frames)

  match @sample {
    :int16 => @each_channel(edit bytes, frames, :int16)
    :int24 => @each_channel(edit bytes, frames, :int24)
    :int32 => @each_channel(edit bytes, frames, :int32)
    :float32 => @each_channel(edit bytes, frames, :float32)
    :float64 => @each_channel(edit bytes, frames, :float64)
  }
}

inline fn Flip.each_channel(self, edit bytes: [u8], frames: Size, sample: Sample) {
  proved require sample == @sample, are_distinct_channels(@flipped, @channels)
  proved require bytes.size == frames * @frame_size()
  claim never panics
  claim @is_done(old bytes, bytes, frames)

  for channel in @flipped {
    // With literals, a whole track's loop can use vectors.
    if @channels == 1 {
      flip_channel(edit bytes, frames, 1, 0, sample, @zero)
    } else {
      flip_channel(edit bytes, frames, @channels, channel, sample, @zero)
    }
  }
}

inline fn flip_channel(
  edit bytes: [u8],
  frames: Size,
  channels: Channels,
  channel: Size,
  sample: Sample,
  zero: Zero,
) {
  require channel < channels, bytes.size == frames * channels * sample.width
  claim never panics
  claim is_negated(old bytes, bytes, frames, channels, channel, frames, sample, zero)

  for frame in 0..frames {
    invariant is_negated(old bytes, bytes, frames, channels, channel, frame, sample, zero)

    spec before = bytes
    flip_sample(edit bytes, (frame * channels + channel) * sample.width, sample, zero)
    proof one_cell_is_negated(before, bytes, frames, channels, frame, channel, sample, zero)
  }
}

inline fn flip_sample(edit bytes: [u8], at: Size, sample: Sample, zero: Zero) {
  proved require at + sample.width <= bytes.size
  claim never panics
  claim has_negated(old bytes, bytes, at, sample, zero)

  match sample {
    :float64 => bytes.store_le64(at, negate64(bytes.load_le64(at), zero))
    :float32 => bytes.store_le32(at, negate32(bytes.load_le32(at), zero))
    else =>
      store(edit bytes, at, sample.width, negate_int(load(bytes, at, sample.width), sample.width))
  }
}

pub inline fn negate32(bits: u32, zero: Zero) -> u32 {
  claim result == negated(bits, :float32, zero)

  if bits == 0 and zero == :stays { 0 } else { bits ^ 0x8000_0000 }
}

pub inline fn negate64(bits: u64, zero: Zero) -> u64 {
  claim result == negated(bits, :float64, zero)

  if bits == 0 and zero == :stays { 0 } else { bits ^ 0x8000_0000_0000_0000 }
}

// The smallest integer becomes the largest, since its own negative would wrap around.
pub inline fn negate_int(bits: u32, width: IntWidth) -> u32 {
  level = max(to_level(bits, width), -i32.max_value())
  u32.wrap(-level) >> (32 - 8 * width)
}
