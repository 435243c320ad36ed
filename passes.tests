import random
import ./fuzz/plain
import ./recordings { Layout }
import ./samples { Sample }

// The passes that take some channels of 24 bits to the given number of channels and sample.
fn kinds(
  before: Layout,
  after: Layout,
  channels: Size,
  kept: Size,
  sample: Sample,
) -> List<PassKind> {
  from = Recording { layout: before, sample: :int24, channels, frames: 100 }
  to = Recording { layout: after, sample, channels: kept, frames: 100 }
  passes_between(from, to, kept < channels).map(pass => pass.kind)
}

test kinds {
  :interleaved, :interleaved, 8, 8, :int24  => []
  :interleaved, :interleaved, 8, 2, :int16  => [:pick_channels]
  :interleaved, :interleaved, 8, 2, :int32  => [:pick_channels, :resize]
  :planar, :planar, 8, 2, :int16            => [:pick_tracks, :resize]
  :interleaved, :planar, 8, 2, :int32       => [:separate]
  :interleaved, :planar, 7, 2, :int32       => [:separate, :resize]
  :planar, :interleaved, 8, 3, :int16       => [:interleave]
  :planar, :interleaved, 8, 2, :int16       => [:resize, :interleave]
  :planar, :interleaved, 8, 2, :int32       => [:interleave, :resize]
  :planar, :interleaved, 1, 1, :int32       => [:swap_layout, :resize]
  :planar, :interleaved, 9000, 2, :int16    => [:pick_tracks, :resize, :swap_layout]
  :interleaved, :planar, 9000, 2, :int32    => [:pick_channels, :swap_layout, :resize]
  :interleaved, :planar, 9000, 8999, :int16 => [:resize, :swap_layout, :pick_tracks]
  :interleaved, :planar, 9000, 8999, :int32 => [:swap_layout, :pick_tracks, :resize]
}

test "a job with more channels than frames agrees with the plain version" (
  seed: u32,
  before: Layout,
) {
  var rng = random.new(seed)
  pairs = plain.sample_pairs()
  (sample, new_sample) = pairs[rng.below(pairs.size)]
  channels = 2 + rng.below(120)
  from = Recording { layout: before, sample, channels, frames: rng.below(min(channels, 24)) }
  var keep = List.filled_by(channels, channel => Size(channel))
  picks = rng.below(4) > 0
  if picks {
    rng.shuffle(edit keep)
    keep.truncate([channels, 1 + rng.below(channels), 1 + channels / 20][rng.below(3)])
  }

  after = if before == :planar { Layout.interleaved } else { Layout.planar }
  to = Recording { layout: after, sample: new_sample, channels: keep.size, frames: from.frames }
  original = plain.noise(max(from.size(), to.size()), seed)
  var buffer = copy original
  tile_size = 1 + rng.below(400)
  allowance = rng.below(2 * original.size + 1)
  for pass in passes_between(from, to, picks, many: 1) {
    pass.run(edit buffer, if picks { some(keep[..]) } else { none }, tile_size, allowance)
  }

  expect buffer[..to.size()] == plain.converted(original, from, to, keep)
}
