// A job is planned twice, and each plan is a chain of conversions from its input to its result.
//
// The passes, which passes.stet chooses, are the plan that's carried out. They depend on what's
// fastest for the recording's shape, and may change whenever the code is tuned. The steps, which
// steps.stet chooses, are never carried out. They describe the job to its caller, and go only by
// its layouts, channels and kinds of sample. This module has what the two plans share.

import ./recordings { Recording }

pub data Conversion<Kind> { kind: Kind, from: Recording, to: Recording }

// A plan that's being made. now is the recording that its last conversion leaves.
pub data Chain<Kind> { conversions: List<Conversion<Kind>>, now: Recording }

pub fn Chain.new(from: Recording) -> Chain<Kind> { Chain { conversions: [], now: from } }

pub fn Chain.add(edit self, take kind: Kind, to: Recording) {
  @conversions.push(Conversion { kind, from: @now, to })
  @now = to
}

// Each conversion starts with what the one before it left.
pub spec fn lead_between<Kind>(chain: [Conversion<Kind>], from: Recording, to: Recording) -> Bool {
  if chain.size == 0 { return from == to }
  chain[0].from == from
    and chain[chain.size - 1].to == to
    and every i in 1..chain.size { chain[i].from == chain[i - 1].to }
}

// Once a conversion has grown the recording, no later one shrinks it. This lets one do both.
pub spec fn shrink_first<Kind>(chain: [Conversion<Kind>]) -> Bool {
  every later in 0..chain.size {
    every earlier in 0..later { not (grows(chain[earlier]) and shrinks(chain[later])) }
  }
}

pub spec fn fit_in<Kind>(chain: [Conversion<Kind>], size: Int) -> Bool {
  every each in chain { each.from.size() <= size and each.to.size() <= size }
}

pub spec fn shrinks<Kind>(conversion: Conversion<Kind>) -> Bool {
  Conversion { from, to, .. } = conversion
  to.channels < from.channels or to.sample.width < from.sample.width
}

pub spec fn grows<Kind>(conversion: Conversion<Kind>) -> Bool {
  Conversion { from, to, .. } = conversion
  to.channels > from.channels or to.sample.width > from.sample.width
}
