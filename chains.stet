// A job is planned twice, and each plan is a chain of conversions from its input to its result.
//
// The passes, which passes.stet chooses, are the plan that's carried out. They depend on what's
// fastest for the recording's shape, and may change whenever the code is tuned. The steps, which
// steps.stet chooses, are never carried out. They describe the job to its caller, and go only by
// its layouts, channels and kinds of sample. This module has what the two plans share.

import ./recordings { Recording }

// A step or a pass. Each has kinds of its own.
pub trait Conversion: Plain {
  type Kind: Plain
  new(kind: Self.Kind, from: Recording, to: Recording) -> Self
  spec before(self) -> Recording
  spec after(self) -> Recording
}

// A plan that's being made. now is the recording that its last conversion leaves.
pub data Chain<T: Conversion> { conversions: List<T>, now: Recording }

pub fn Chain.new(from: Recording) -> Chain<T> { Chain { conversions: [], now: from } }

pub fn Chain.add(edit self, kind: T.Kind, to: Recording) {
  @conversions.push(T.new(kind, @now, to))
  @now = to
}

// Each conversion starts with what the one before it left.
pub spec fn lead_between<T: Conversion>(chain: [T], from: Recording, to: Recording) -> Bool {
  if chain.size == 0 { return from == to }
  chain[0].before() == from
    and chain[chain.size - 1].after() == to
    and every i in 1..chain.size { chain[i].before() == chain[i - 1].after() }
}

// Once a conversion has grown the recording, no later one shrinks it. This lets one do both.
pub spec fn shrink_first<T: Conversion>(chain: [T]) -> Bool {
  every later in 0..chain.size {
    every earlier in 0..later { not (grows(chain[earlier]) and shrinks(chain[later])) }
  }
}

pub spec fn fit_in<T: Conversion>(chain: [T], size: Int) -> Bool {
  every conversion in chain {
    max(conversion.before().size(), conversion.after().size()) <= size
  }
}

pub spec fn shrinks<T: Conversion>(conversion: T) -> Bool {
  (from, to) = (conversion.before(), conversion.after())
  to.channels < from.channels or to.sample.width < from.sample.width
}

pub spec fn grows<T: Conversion>(conversion: T) -> Bool {
  (from, to) = (conversion.before(), conversion.after())
  to.channels > from.channels or to.sample.width > from.sample.width
}
