// Chooses the steps of a job, and their order. passes.stet chooses how they're carried out.

import ./recordings { Recording }
import ./samples { narrows }

// The first four also drop and reorder channels, so a job has at most one of them. To save a pass
// over the buffer, pick_channels and separate may narrow as they go, and interleave may widen.
pub type Action = pick_channels | pick_tracks | separate | interleave | narrow | widen

pub data Step { action: Action, from: Recording, to: Recording }

// picks says whether any channel is dropped or reordered.
pub fn steps_between(from: Recording, to: Recording, picks: Bool) -> List<Step> {
  require to.frames == from.frames
  require to.channels <= from.channels, picks or to.channels == from.channels

  claim lead_between(result, from, to)
  claim shrink_first(result)
  claim fit_in(result, max(from.size(), to.size()))

  smallest = if narrows(from.sample, to.sample) {
    to
  } else {
    Recording { ..to, sample: from.sample }
  }

  var steps = List<Step>(), now = from
  match (from.layout, to.layout) {
    (:interleaved, :interleaved) => if picks { add(edit steps, edit now, :pick_channels, smallest) }
    (:interleaved, :planar) => add(edit steps, edit now, :separate, smallest)
    (:planar, :planar) => if picks {
      add(edit steps, edit now, :pick_tracks, Recording { ..to, sample: from.sample })
    }
    (:planar, :interleaved) => {
      if smallest.sample != from.sample {
        add(edit steps, edit now, :narrow, Recording { ..from, sample: smallest.sample })
      }

      // If this step drops tracks, widening waits until they're gone.
      add(
        edit steps,
        edit now,
        :interleave,
        if to.channels < from.channels { smallest } else { to },
      )
    }
  }

  if narrows(now.sample, to.sample) { add(edit steps, edit now, :narrow, to) }
  if to.sample.width > now.sample.width { add(edit steps, edit now, :widen, to) }
  steps
}

fn add(edit steps: List<Step>, edit now: Recording, action: Action, to: Recording) {
  steps.push(Step { action, from: now, to })
  now = to
}

// Each step starts with what the one before it left.
pub spec fn lead_between(steps: [Step], from: Recording, to: Recording) -> Bool {
  if steps.size == 0 { return from == to }
  steps[0].from == from
    and steps[steps.size - 1].to == to
    and every i in 1..steps.size { steps[i].from == steps[i - 1].to }
}

// Once a step has added channels or bytes to a sample, neither it nor a later one removes any.
pub spec fn shrink_first(steps: [Step]) -> Bool {
  every later in 0..steps.size {
    every earlier in 0..=later { not (grows(steps[earlier]) and shrinks(steps[later])) }
  }
}

pub spec fn fit_in(steps: [Step], size: Int) -> Bool {
  every step in steps { step.from.size() <= size and step.to.size() <= size }
}

spec fn shrinks(step: Step) -> Bool {
  step.to.channels < step.from.channels or step.to.sample.width < step.from.sample.width
}

spec fn grows(step: Step) -> Bool {
  step.to.channels > step.from.channels or step.to.sample.width > step.from.sample.width
}
