// Times a job that flips channels of an interleaved or planar 24-bit recording, and then its
// reverse if it has one, and checks every sample of their results. KEEP and FLIP are lists such as
// 63,5, or `all` for every channel in reverse order. KEEP may also be `same`, for no change.
import parallel
import untangle { CannotFlip, Job, Layout, Recording, Sample }
import ./signal { WrongSample, batch, describe, each_sample }

const usage = "usage: flips LAYOUT CHANNELS FRAMES NEW_LAYOUT NEW_SAMPLE KEEP FLIP"

// Each channel is a ramp, which never has the smallest integer.
inline fn ramp(frame: Int, channel: Int) -> Int { (frame + 1000 * channel) % 2_000_001 - 1_000_000 }

fn record(edit bytes: [u8], from: Recording) {
  bytes.parallel_chunks(batch * 3, (start, edit chunk) => {
    each_sample(from, start / 3, chunk.size / 3, (at, frame, channel) => {
      chunk[at..][..3].copy_from(u32.wrap(ramp(frame, channel)).le_bytes()[..3])
    })
  })
}

// The bits of a 24-bit value as a kind of sample.
inline fn bits_of(value: Int, sample: Sample) -> u64 {
  match sample {
    :int16 => u64.wrap((value + 128) >> 8)
    :int24 => u64.wrap(value)
    :int32 => u64.wrap(value * 256)
    :float32 => u64(F32(F64(value) / 8_388_608.0).bits())
    :float64 => (F64(value) / 8_388_608.0).bits()
  }
}

fn check(buffer: [u8], to: Recording, keep: [Int]?, flips: fn(Int) -> Bool) {
  (bytes, width) = (buffer[..to.size()], to.sample.width)
  wrong_counts = parallel.filled_by(bytes.size.ceil_div(batch * width), number => {
    chunk = bytes.chunk_up_to(number, batch * width)
    var wrong = 0
    each_sample(to, number * batch, chunk.size / width, (at, frame, kept) => {
      channel = if keep is some(listed) { listed[kept] } else { kept }
      value = ramp(frame, channel)
      bits = bits_of(if flips(channel) { -value } else { value }, to.sample)
      found = chunk.le64(at) else chunk[at..].load_le64_padded()
      wrong += Int((found ^ bits) <<% (64 - 8 * width) != 0)
    })

    wrong
  })

  if wrong_counts.sum() > 0 { fail WrongSample { job: describe(to) } }
}

fn time(job: Job, edit buffer: [u8]) {
  start = Clock.monotonic()
  job.run(edit buffer)
  seconds = (Clock.monotonic() - start).float_seconds()
  Console.print("{describe(job.from)} to {describe(job.to)}: {seconds.to_fixed(2)} s")
}

// The last sample is the last channel's, in either layout.
fn check_refusal(job: Job, edit buffer: [u8]) {
  last = job.from.size() - 3
  original = copy buffer[last..][..3]
  buffer[last..][..3].copy_from([0, 0, 0x80])
  var refusal: CannotFlip? = none
  _ = job.run(edit buffer) catch CannotFlip(reason) { refusal = reason }
  expected = CannotFlip { count: 1, frame: job.from.frames - 1, channel: job.from.channels - 1 }
  if refusal != expected or buffer[last..][..3] != [0, 0, 0x80] {
    fail WrongSample { job: "the refusal" }
  }

  buffer[last..][..3].copy_from(original)
  check(buffer, job.from, none, _ => false)
}

fn main() -> u8 {
  (job, keep, flip) = parse(Env.args().map(argument => "{argument}")) else {
    Log.line(usage)
    return 2
  }

  flips_all = flip.size == job.from.channels
  var buffer = List.filled(job.buffer_size(), u8(1))
  record(edit buffer[..job.from.size()], job.from)
  last = job.from.channels - 1
  if job.to.sample == :int24 and flip.has(last) and (keep?.has(last) else true) {
    check_refusal(job, edit buffer)
  }

  time(job, edit buffer)
  check(buffer, job.to, keep, channel => flips_all or flip.has(channel))
  if job.reversed() is some(back) {
    time(back, edit buffer)
    check(buffer, job.from, none, _ => false)
  }

  0
}

fn parse(arguments: [Text]) -> (Job, List<Int>?, List<Int>)? {
  [layout, channels, frames, new_layout, new_sample, kept, flipped] = arguments else return none
  from = try Recording.checked(
    try Layout.from_name(layout),
    :int24,
    try channels.to_int(),
    try frames.to_int(),
  )
  keep = if kept == "same" { none } else { some(try channel_list(kept, from)) }
  flip = try channel_list(flipped, from)
  job = untangle.plan(
    from,
    try Layout.from_name(new_layout),
    keep,
    try Sample.from_name(new_sample),
    flip: flip,
  )
  (job, keep, flip)
}

fn channel_list(text: Str, from: Recording) -> List<Int>? {
  if text == "all" {
    return List.filled_by(from.channels, i => from.channels - 1 - i)
  }

  var channels = List<Int>()
  for number in text.split(',') { channels.push(try number.to_int()) }
  channels
}
