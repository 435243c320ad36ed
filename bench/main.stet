// Times a range of jobs in one large buffer, and checks every sample of each result. Its argument
// is the buffer's size in MiB.
import parallel
import untangle { Layout, Recording, Sample }

// A job that keeps the last few channels, in reverse order.
data Trial { from: Layout, to: Layout, before: Sample, after: Sample, channels: Size, kept: Size }

fn trial(
  from: Layout,
  to: Layout,
  before: Sample,
  after: Sample,
  channels: Size,
  kept: Size,
) -> Trial {
  Trial { from, to, before, after, channels, kept }
}

const trials = [
  trial(:interleaved, :planar, :int24, :int24, 64, 64),
  trial(:planar, :interleaved, :int24, :int24, 64, 64),
  trial(:interleaved, :planar, :int16, :int16, 2, 2),
  trial(:planar, :interleaved, :float64, :float64, 6, 6),
  trial(:interleaved, :planar, :float32, :float32, 1021, 1021),
  trial(:interleaved, :planar, :int24, :int32, 64, 48),
  trial(:interleaved, :planar, :int32, :int24, 61, 61),
  trial(:planar, :interleaved, :int16, :int24, 64, 64),
  trial(:planar, :interleaved, :float64, :float32, 64, 12),
  trial(:interleaved, :interleaved, :int24, :int24, 64, 64),
  trial(:interleaved, :interleaved, :int24, :int16, 64, 63),
  trial(:planar, :planar, :float32, :float64, 64, 40),
]

// The number of samples that a core writes or checks at a time.
const batch = 1 << 16

data WrongSample { trial: Trial }

// Returns the bits of a sample that depends on its place, and that both of the trial's widths hold
// exactly.
inline fn Trial.bits(self, sample: Sample, frame: Int, channel: Int) -> u64 {
  hash = (u64(frame) *% 0x9e37_79b9_7f4a_7c15 +% u64(channel)) *% 0xd6e8_feb8_6659_fd93
  narrowest = min(@before.width, @after.width)
  match sample {
    :float32 => u64(F32(hash >> 40).bits())
    :float64 => F64(hash >> 40).bits()
    else => (hash >> (64 - 8 * narrowest)) << (8 * (sample.width - narrowest))
  }
}

// Calls visit with the offset, frame and channel of each sample in a batch.
inline fn each_sample(recording: Recording, first: Int, count: Int, visit: fn(Int, Int, Int)) {
  is_planar = recording.layout == :planar
  length = if is_planar { recording.frames } else { recording.channels }
  var outer = first / length, inner = first % length
  for i in 0..count {
    (frame, channel) = if is_planar { (inner, outer) } else { (outer, inner) }
    visit(i * recording.sample.width, frame, channel)
    inner += 1
    if inner == length { (outer, inner) = (outer + 1, 0) }
  }
}

fn Trial.record(self, edit bytes: [u8], from: Recording) {
  width = from.sample.width
  bytes.parallel_chunks(batch * width, (start, edit chunk) => {
    each_sample(from, start / width, chunk.size / width, (at, frame, channel) => {
      bits = @bits(from.sample, frame, channel)

      // The extra bytes are overwritten by the next sample.
      if at + 8 <= chunk.size {
        chunk.store_le64(at, bits)
      } else {
        chunk[at..][..width].copy_from(bits.le_bytes()[..width])
      }
    })
  })
}

fn Trial.is_right(self, bytes: [u8], to: Recording, keep: [Int]) -> Bool {
  width = to.sample.width
  wrong_counts = parallel.filled_by(bytes.size.ceil_div(batch * width), number => {
    chunk = bytes.chunk_up_to(number, batch * width)
    var wrong = 0
    each_sample(to, number * batch, chunk.size / width, (at, frame, kept) => {
      bits = @bits(to.sample, frame, keep[kept])
      found = chunk.le64(at) else chunk[at..].load_le64_padded()
      wrong += Int((found ^ bits) <<% (64 - 8 * width) != 0)
    })

    wrong
  })

  wrong_counts.sum() == 0
}

fn Trial.run(self, edit buffer: [u8]) {
  frames = buffer.size / max(@channels * @before.width, @kept * @after.width)
  from = Recording { layout: @from, sample: @before, channels: @channels, frames }
  keep = List.filled_by(@kept, i => @channels - 1 - i)
  job = untangle.plan(from, @to, keep, @after)
  @record(edit buffer[..from.size()], from)

  start = Clock.monotonic()
  job.run(edit buffer)
  seconds = (Clock.monotonic() - start).float_seconds()

  if not @is_right(buffer[..job.to.size()], job.to, keep) { fail WrongSample { trial: self } }
  name = "{@channels} {@before} {@from} to {@kept} {@after} {@to}"
  speed = F64(job.buffer_size()) / seconds / 1e9
  Console.print("{name.pad_end(54)} {seconds.to_fixed(2)} s  {speed.to_fixed(1)} GB/s")
}

fn main() -> u8 {
  [argument] = Env.args() else return usage()
  mebibytes = argument.to_int() else return usage()
  if not (1 <= mebibytes < 1 << 28) { return usage() }

  var buffer = List.filled(mebibytes << 20, u8(1))
  for each_trial in trials { each_trial.run(edit buffer) }
  0
}

fn usage() -> u8 {
  Log.line("usage: bench MEBIBYTES")
  2
}
