import ./recordings { Layout }
import ./samples { Sample }

// The actions that take eight channels of 24 bits to the given number of channels and sample.
fn actions(before: Layout, after: Layout, channels: Size, sample: Sample) -> List<Action> {
  from = Recording { layout: before, sample: :int24, channels: 8, frames: 100 }
  to = Recording { layout: after, sample, channels, frames: 100 }
  steps_between(from, to, channels < 8).map(step => step.action)
}

test actions {
  :interleaved, :interleaved, 8, :int24 => []
  :interleaved, :interleaved, 8, :int16 => [:narrow]
  :interleaved, :interleaved, 2, :int16 => [:pick_channels]
  :interleaved, :interleaved, 2, :int32 => [:pick_channels, :widen]
  :interleaved, :planar, 2, :int16      => [:separate]
  :interleaved, :planar, 2, :int32      => [:separate, :widen]
  :planar, :planar, 8, :int32           => [:widen]
  :planar, :planar, 2, :int16           => [:pick_tracks, :narrow]
  :planar, :interleaved, 2, :int16      => [:narrow, :interleave]
  :planar, :interleaved, 8, :int32      => [:interleave]
  :planar, :interleaved, 2, :int32      => [:interleave, :widen]
}

test "a change of kind that keeps the size narrows" {
  (before, after) = each((Sample.int32, Sample.float32), (Sample.float32, Sample.int32))
  from = Recording { layout: each(Layout.all), sample: before, channels: 8, frames: 100 }
  to = Recording { ..from, sample: after }
  expect steps_between(from, to, false) == [Step { action: :narrow, from, to }]
}
