import ./recordings { Layout }
import ./samples { Sample }

// The work that takes some channels of 24 bits to the given number of channels and sample.
fn work(before: Layout, after: Layout, channels: Size, kept: Size, sample: Sample) -> List<Work> {
  from = Recording { layout: before, sample: :int24, channels, frames: 100 }
  to = Recording { layout: after, sample, channels: kept, frames: 100 }
  passes_between(from, to, kept < channels).map(pass => pass.work)
}

test work {
  :interleaved, :interleaved, 8, 8, :int24 => []
  :interleaved, :interleaved, 8, 2, :int16 => [:pick_channels]
  :interleaved, :interleaved, 8, 2, :int32 => [:pick_channels, :resize]
  :planar, :planar, 8, 2, :int16           => [:pick_tracks, :resize]
  :interleaved, :planar, 8, 2, :int32      => [:separate]
  :interleaved, :planar, 7, 2, :int32      => [:separate, :resize]
  :planar, :interleaved, 8, 3, :int16      => [:interleave]
  :planar, :interleaved, 8, 2, :int16      => [:resize, :interleave]
  :planar, :interleaved, 8, 2, :int32      => [:interleave, :resize]
  :planar, :interleaved, 1, 1, :int32      => [:turn, :resize]
}
