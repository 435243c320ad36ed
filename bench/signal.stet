// Fills a buffer with made-up audio, times jobs on it, and checks every sample of their results.
import parallel
import untangle { Job, Recording, Sample, TileSize, Width }

// The number of samples that a core writes or checks at a time.
pub const batch = 1 << 16

// Its samples depend on their places, and have the values of integers of this width.
pub data Signal { narrowest: Width }

// Returns a signal that both kinds of sample hold exactly.
pub fn Signal.new(from: Sample, to: Sample) -> Signal {
  Signal { narrowest: min(exact_width(from), exact_width(to)) }
}

fn exact_width(sample: Sample) -> Width {
  if sample == :float32 { 3 } else { min(sample.width, 4) }
}

pub data WrongSample { job: Text }

inline fn Signal.bits(self, sample: Sample, frame: Int, channel: Int) -> u64 {
  hash = (u64(frame) *% 0x9e37_79b9_7f4a_7c15 +% u64(channel)) *% 0xd6e8_feb8_6659_fd93
  value = hash >> (64 - 8 * @narrowest)
  if not sample.is_float { return value << (8 * (sample.width - @narrowest)) }

  level = F64(i32.wrap(value << (32 - 8 * @narrowest))) / 2_147_483_648.0
  if sample == :float32 { u64(F32(level).bits()) } else { level.bits() }
}

// Calls visit with the offset, frame and channel of each sample in a batch.
pub inline fn each_sample(recording: Recording, first: Int, count: Int, visit: fn(Int, Int, Int)) {
  is_planar = recording.layout == :planar
  length = if is_planar { recording.frames } else { recording.channels }
  var outer = first / length, inner = first % length
  for i in 0..count {
    (frame, channel) = if is_planar { (inner, outer) } else { (outer, inner) }
    visit(i * recording.sample.width, frame, channel)
    inner += 1
    if inner == length { (outer, inner) = (outer + 1, 0) }
  }
}

pub fn Signal.record(self, edit bytes: [u8], from: Recording) {
  width = from.sample.width
  bytes.parallel_chunks(batch * width, (start, edit chunk) => {
    each_sample(from, start / width, chunk.size / width, (at, frame, channel) => {
      bits = @bits(from.sample, frame, channel)

      // The extra bytes are overwritten by the next sample.
      if at + 8 <= chunk.size {
        chunk.store_le64(at, bits)
      } else {
        chunk[at..][..width].copy_from(bits.le_bytes()[..width])
      }
    })
  })
}

pub fn Signal.is_right(self, bytes: [u8], to: Recording, keep: [Int]?) -> Bool {
  width = to.sample.width
  wrong_counts = parallel.filled_by(bytes.size.ceil_div(batch * width), number => {
    chunk = bytes.chunk_up_to(number, batch * width)
    var wrong = 0
    each_sample(to, number * batch, chunk.size / width, (at, frame, kept) => {
      bits = @bits(to.sample, frame, if keep is some(listed) { listed[kept] } else { kept })
      found = chunk.le64(at) else chunk[at..].load_le64_padded()
      wrong += Int((found ^ bits) <<% (64 - 8 * width) != 0)
    })

    wrong
  })

  wrong_counts.sum() == 0
}

// Runs a job, and prints and returns its time. channels says which of the recorded channels each of
// the result's should be, and is none if each should be itself.
pub fn Signal.time(
  self,
  job: Job,
  edit buffer: [u8],
  channels: [Int]?,
  tile_size: TileSize? = none,
) -> Duration {
  start = Clock.monotonic()
  job.run(edit buffer, tile_size)
  time = Clock.monotonic() - start

  name = "{describe(job.from)} to {describe(job.to)}"
  if not @is_right(buffer[..job.to.size()], job.to, channels) { fail WrongSample { job: name } }
  speed = F64(job.buffer_size()) / time.float_seconds() / 1e9
  Console.print("{name.pad_end(54)} {time.float_seconds().to_fixed(2)} s  {speed.to_fixed(1)} GB/s")
  time
}

pub fn describe(recording: Recording) -> Text {
  "{recording.channels} {recording.sample} {recording.layout}"
}
