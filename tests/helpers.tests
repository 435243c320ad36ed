// What the tests of whole jobs share.

import untangle { Job, Recording, Sample }

pub const trio = Recording { layout: :interleaved, sample: :int16, channels: 3, frames: 3 }

pub fn one_track(sample: Sample, frames: Size) -> Recording {
  Recording { layout: :planar, sample, channels: 1, frames }
}

pub fn ints(values: [Int], sample: Sample) -> List<u8> {
  values.flat_map(value => copy u64.wrap(value).le_bytes()[..sample.width])
}

pub fn float32s(values: [F64]) -> List<u8> {
  values.flat_map(value => copy F32(value).bits().le_bytes()[..])
}

pub fn float64s(values: [F64]) -> List<u8> {
  values.flat_map(value => copy value.bits().le_bytes()[..])
}

pub fn smallest_of(sample: Sample) -> Int { -(1 << (8 * sample.width - 1)) }

// What a job says when it's refused, if it is.
pub fn refusal(job: Job, bytes: [u8]) -> Text? {
  var buffer = copy bytes
  _ = job.run(edit buffer) catch reason { return "{reason}" }
  none
}
