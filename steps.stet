// Chooses the steps that describe a job to its caller. They aren't what run carries out, and
// chains.stet says why.

import ./chains { Chain, Conversion, fit_in, grows, lead_between, shrink_first, shrinks }
import ./recordings { Recording }
import ./samples { narrows }

// The first four also drop and reorder channels, so a job has at most one of them. To save a pass
// over the buffer, pick_channels and separate may narrow as they go, and interleave may widen.
pub type Action = pick_channels | pick_tracks | separate | interleave | narrow | widen

pub data Step { action: Action, from: Recording, to: Recording }

Step is Conversion {
  Kind = Action
  fn new(kind: Action, from: Recording, to: Recording) -> Step { Step { action: kind, from, to } }
  spec fn before(self) -> Recording { @from }
  spec fn after(self) -> Recording { @to }
}

// picks says whether any channel is dropped or reordered.
pub fn steps_between(from: Recording, to: Recording, picks: Bool) -> List<Step> {
  require to.frames == from.frames
  require to.channels <= from.channels, picks or to.channels == from.channels

  claim describe(result, from, to)

  smallest = if narrows(from.sample, to.sample) {
    to
  } else {
    Recording { ..to, sample: from.sample }
  }

  var steps = Chain<Step>.new(from)
  match (from.layout, to.layout) {
    (:interleaved, :interleaved) => if picks { steps.add(:pick_channels, smallest) }
    (:interleaved, :planar) => steps.add(:separate, smallest)
    (:planar, :planar) => if picks {
      steps.add(:pick_tracks, Recording { ..to, sample: from.sample })
    }
    (:planar, :interleaved) => {
      if smallest.sample != from.sample {
        steps.add(:narrow, Recording { ..from, sample: smallest.sample })
      }

      // If this step drops tracks, widening waits until they're gone.
      steps.add(:interleave, if to.channels < from.channels { smallest } else { to })
    }
  }

  if narrows(steps.now.sample, to.sample) { steps.add(:narrow, to) }
  if to.sample.width > steps.now.sample.width { steps.add(:widen, to) }
  steps.conversions
}

// The steps lead from one recording to the other, shrink it first, and need no more room than the
// larger of the two. Unlike a pass, no step both shrinks and grows it.
pub spec fn describe(steps: [Step], from: Recording, to: Recording) -> Bool {
  lead_between(steps, from, to)
    and shrink_first(steps)
    and fit_in(steps, max(from.size(), to.size()))
    and every step in steps { not (shrinks(step) and grows(step)) }
}
