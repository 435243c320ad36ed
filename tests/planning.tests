// Tests what plan accepts, and the steps that it lists.

import untangle { Action, Layout, PlanError, Recording, Step, plan }
import ./helpers { ints, trio }

test "a header's impossible counts are refused" {
  (channels, frames) = each((0, 5), (-1, -1), (2, -1), (1 << 32, 1 << 32), (2, (1 << 52) + 1))
  expect Recording.checked(:planar, :int16, channels, frames) is none
  expect Recording.checked(:planar, :float64, 2, 1 << 52)?.size() == 1 << 56
}

test "a job that makes no sense is refused" {
  expect plan(trio, :planar, keep: []) fails :no_channel_kept
  expect plan(trio, :planar, keep: [0, 3]) fails :no_such_channel(3)
  expect plan(trio, :planar, keep: [-1]) fails :no_such_channel(-1)
  expect plan(trio, :planar, keep: [1, 0, 1]) fails :kept_twice(1)
}

test "flipping a channel that isn't there, or one twice, is refused" {
  keep: List<Int> = each([0, 1, 2], [2, 0])
  expect plan(trio, :planar, keep, flip: [3]) fails :no_such_channel(3)
  expect plan(trio, :planar, keep, flip: [-1]) fails :no_such_channel(-1)
  expect plan(trio, :planar, keep, flip: [1, 1]) fails :kept_twice(1)
  expect "{PlanError.kept_twice(1)}" == "channel 1 can only be kept once, and flipped once"
}

test "when both lists are wrong, the refusal is about the first wrong thing in keep" {
  expect plan(trio, :planar, keep: [], flip: [9]) fails :no_channel_kept
  expect "{PlanError.no_channel_kept}" == "at least one channel has to be kept"
  expect plan(trio, :planar, keep: [1, 1, 5], flip: [9]) fails :kept_twice(1)
  expect plan(trio, :planar, keep: [5, 1, 1], flip: [0, 0]) fails :no_such_channel(5)
  expect plan(trio, :planar, keep: [2], flip: [0, 0, 7]) fails :kept_twice(0)
}

test "a job that changes nothing has no steps" {
  expect plan(trio, :interleaved, keep: [0, 1, 2], sample: :int16).steps.is_empty()
}

test "a job that only flips has no steps" {
  job = plan(Recording { ..trio, frames: 2 }, :interleaved, flip: [1])
  expect job.steps.is_empty()

  var buffer = ints([1, 2, 3, 4, 5, 6], :int16)
  job.run(edit buffer)
  expect buffer == ints([1, -2, 3, 4, -5, 6], :int16)
}

test "a job that only reorders has one step" {
  (layout, action) =
    each((Layout.interleaved, Action.pick_channels), (Layout.planar, Action.pick_tracks))
  from = Recording { ..trio, layout, frames: 2 }
  expect plan(from, layout, [2, 0, 1]).steps == [Step { action, from, to: from }]
}

test "a change of kind that keeps the size is a step of its own before interleaving" {
  from = Recording { layout: :planar, sample: :int32, channels: 3, frames: 2 }
  job = plan(from, :interleaved, [2, 0], :float32)
  expect job.steps.map(step => (step.action, step.from.size(), step.to.size()))
    == [(:narrow, 24, 24), (:interleave, 24, 16)]
}
