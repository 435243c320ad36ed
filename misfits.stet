// Says what a job searches for before it changes a byte, and whether it may then go on. The search
// takes a pass of its own, since no byte may change until the last sample has been seen.

import ./recordings { Recording }
import ./samples { Sample }
import ./scan { Position, Scan }

// A misfit is a sample that the result's kind has no value for. An over is a float that's past full
// scale, and the smallest integer has no negative of its own kind.
pub type Misfit = over | smallest_integer

// The misfit that a job has to search for, if there is one.
pub fn to_search_for(from: Sample, to: Sample) -> Misfit? {
  if to.is_float { return none }
  if from.is_float { return :over }
  if from == to { :smallest_integer } else { none }
}

// An over is a float that's above 1.0, below -1.0 or a NaN, in a kept channel of a job that makes
// integers. The first is in the earliest frame, and then the lowest channel. Both count from 0, in
// the recording as it was before the job. Allowing clipping cures this refusal.
pub data WouldClip { overs: Size, frame: Size, channel: Size }

WouldClip is Shown {
  fn text(self) -> Text {
    overs = if @overs == 1 { "1 over" } else { "{@overs} overs" }
    "the job would clip {overs}, the first at frame {@frame} of channel {@channel}, counting from 0"
  }
}

// In a job that keeps its kind of integer, the kept channels that are flipped have this many
// samples of the smallest integer. The first is placed as WouldClip's is. Allowing clipping doesn't
// help, since the reverse job couldn't restore them.
pub data CannotFlip { count: Size, frame: Size, channel: Size }

CannotFlip is Shown {
  fn text(self) -> Text {
    samples = if @count == 1 { "1 sample" } else { "{@count} samples" }
    "a flipped channel has the smallest integer, which has no negative "
      + "({samples}, the first at frame {@frame} of channel {@channel}, counting from 0), "
      + "but flipping it as a wider kind works"
  }
}

// Returns the number of overs in the kept channels, unless there are some and they mayn't be
// clipped.
pub fn check_overs(buffer: [u8], from: Recording, keep: [Size]?, may_clip: Bool) -> Size
    fails WouldClip {
  spec kept = Scan { bytes: buffer, recording: from, searched: keep }
  proved require from.sample.is_float, kept.is_valid()
  claim never panics
  claim terminates
  claim succeeds == (may_clip or kept.has_no_misfit())
  claim (kept.total() == 0) == kept.has_no_misfit()
  claim if succeeds { result == kept.total() }
  claim if fails WouldClip { overs, frame, channel } {
    overs == kept.total() and kept.is_first(frame, channel)
  }

  scan = Scan { bytes: buffer, recording: from, searched: keep }
  overs = scan.count()
  if overs == 0 or may_clip { return overs }

  Position { frame, channel } = scan.first()
  fail WouldClip { overs, frame, channel }
}

// Fails if a flipped channel has the smallest integer. That's never clipped, since the reverse job
// couldn't restore it.
pub fn check_flips(buffer: [u8], from: Recording, flipped: [Size]) fails CannotFlip {
  spec listed = Scan { bytes: buffer, recording: from, searched: flipped }
  proved require not from.sample.is_float, listed.is_valid()
  claim never panics
  claim terminates
  claim succeeds == listed.has_no_misfit()
  claim succeeds == (listed.total() == 0)
  claim if fails CannotFlip { count, frame, channel } {
    count == listed.total() and listed.is_first(frame, channel)
  }

  if flipped.is_empty() { return }

  scan = Scan { bytes: buffer, recording: from, searched: flipped }
  count = scan.count()
  if count == 0 { return }

  Position { frame, channel } = scan.first()
  fail CannotFlip { count, frame, channel }
}
