// Times a job that flips channels of an interleaved or planar 24-bit recording, and then its
// reverse if it has one, and checks every sample of their results. KEEP and FLIP are lists such as
// 63,5, or `all` for every channel in reverse order. KEEP may also be `same`, for no change.
import untangle { CannotFlip, Job, Layout, Recording, Sample }
import ./harness { WrongSample, recorded_channel }

const usage = "usage: flips LAYOUT CHANNELS FRAMES NEW_LAYOUT NEW_SAMPLE KEEP FLIP"

// Each channel is a ramp, which never has the smallest integer.
inline fn ramp(frame: Int, channel: Int) -> Int { (frame + 1000 * channel) % 2_000_001 - 1_000_000 }

inline fn recorded_bits(frame: Int, channel: Int) -> u64 { u64.wrap(ramp(frame, channel)) }

// The bits of a 24-bit value as a kind of sample.
inline fn bits_of(value: Int, sample: Sample) -> u64 {
  match sample {
    :int16 => u64.wrap((value + 128) >> 8)
    :int24 => u64.wrap(value)
    :int32 => u64.wrap(value * 256)
    :float32 => u64(F32(F64(value) / 8_388_608.0).bits())
    :float64 => (F64(value) / 8_388_608.0).bits()
  }
}

// The last sample is the last channel's, in either layout.
fn check_refusal(job: Job, edit buffer: [u8]) {
  last = job.from.size() - 3
  original = copy buffer[last..][..3]
  buffer[last..][..3].copy_from([0, 0, 0x80])
  var refusal: CannotFlip? = none
  _ = job.run(edit buffer) catch CannotFlip(reason) { refusal = reason }
  expected = CannotFlip { count: 1, frame: job.from.frames - 1, channel: job.from.channels - 1 }
  if refusal != expected or buffer[last..][..3] != [0, 0, 0x80] {
    fail WrongSample { job: "the refusal" }
  }

  buffer[last..][..3].copy_from(original)
  if not harness.is_right(buffer, job.from, recorded_bits) {
    fail WrongSample { job: "the refused buffer" }
  }
}

fn main() -> u8 {
  (job, keep, flip) = parse(Env.args().map(argument => "{argument}")) else {
    Log.line(usage)
    return 2
  }

  flips_all = flip.size == job.from.channels
  var buffer = List.filled(job.buffer_size(), u8(1))
  harness.record(edit buffer[..job.from.size()], job.from, recorded_bits)
  last = job.from.channels - 1
  if job.to.sample == :int24 and flip.has(last) and (keep?.has(last) else true) {
    check_refusal(job, edit buffer)
  }

  _ = harness.time(job, edit buffer, none, (frame, kept) => {
    channel = recorded_channel(keep, kept)
    value = ramp(frame, channel)
    bits_of(if flips_all or flip.has(channel) { -value } else { value }, job.to.sample)
  })

  if job.reversed() is some(back) { _ = harness.time(back, edit buffer, none, recorded_bits) }
  0
}

fn parse(arguments: [Text]) -> (Job, List<Int>?, List<Int>)? {
  [layout, channels, frames, new_layout, new_sample, kept, flipped] = arguments else return none
  from = try Recording.checked(
    try Layout.from_name(layout),
    :int24,
    try channels.to_int(),
    try frames.to_int(),
  )
  keep = if kept == "same" { none } else { some(try channel_list(kept, from)) }
  flip = try channel_list(flipped, from)
  job = untangle.plan(
    from,
    try Layout.from_name(new_layout),
    keep,
    try Sample.from_name(new_sample),
    flip: flip,
  )
  (job, keep, flip)
}

fn channel_list(text: Str, from: Recording) -> List<Int>? {
  if text == "all" {
    return List.filled_by(from.channels, i => from.channels - 1 - i)
  }

  var channels = List<Int>()
  for number in text.split(',') { channels.push(try number.to_int()) }
  channels
}
