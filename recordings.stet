// Describes how a recording lies in memory.

import ./samples { Sample }

// A frame is one sample from each channel. An interleaved recording stores one frame after another,
// and a planar one stores one channel's whole track after another.
pub type Layout = interleaved | planar

// This many of the widest samples is the largest size that a buffer can have.
pub const max_samples = 1 << 53

pub type Channels = Int where 1 <= it <= max_samples

pub data Recording { layout: Layout, sample: Sample, channels: Channels, frames: Size }
  where channels * frames <= max_samples

// Use this for counts from outside, such as a file's header. It returns none if no recording could
// have them.
pub fn Recording.checked(layout: Layout, sample: Sample, channels: Int, frames: Int) -> Recording? {
  claim never panics
  claim (result is not none)
    == (1 <= channels <= max_samples and 0 <= channels * frames <= max_samples)
  claim if result is some(found) {
    (found.layout, found.sample) == (layout, sample)
      and found.channels == channels
      and found.frames == frames
  }

  if channels < 1 or frames < 0 or channels > max_samples / max(frames, 1) { return none }
  Recording { layout, sample, channels, frames }
}

// The size of the whole recording, in bytes.
pub fn Recording.size(self) -> Size { @channels * @frames * @sample.width }

// The size of one sample from each channel, in bytes.
pub fn Recording.frame_size(self) -> Size { @channels * @sample.width }

// The size of all of one channel's samples, in bytes.
pub fn Recording.track_size(self) -> Size { @frames * @sample.width }
