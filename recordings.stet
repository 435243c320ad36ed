// Describes how a recording lies in memory.

import ./samples { Sample }

// A frame is one sample from each channel. An interleaved recording stores one frame after another,
// and a planar one stores one channel's whole track after another.
pub type Layout = interleaved | planar

// This many of the widest samples is the largest size that a buffer can have.
pub const max_samples = 1 << 53

pub type Channels = Int where 1 <= it <= max_samples

pub data Recording { layout: Layout, sample: Sample, channels: Channels, frames: Size }
  where channels * frames <= max_samples

// The size of the whole recording, in bytes.
pub fn Recording.size(self) -> Size { @channels * @frames * @sample.width }

// The size of one sample from each channel, in bytes.
pub fn Recording.frame_size(self) -> Size { @channels * @sample.width }

// The size of all of one channel's samples, in bytes.
pub fn Recording.track_size(self) -> Size { @frames * @sample.width }
