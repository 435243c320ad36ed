// Fills a buffer with audio, times jobs on it, and checks every sample of their results. The audio
// is given as a function from a frame and a channel to a sample's bits.
import parallel
import untangle { Job, Recording, TileSize }

// The number of samples that a core writes or checks at a time.
const batch = 1 << 16

pub data WrongSample { job: Text }

// Calls visit with the offset, frame and channel of each sample in a batch.
inline fn each_sample(recording: Recording, first: Int, count: Int, visit: fn(Int, Int, Int)) {
  is_planar = recording.layout == :planar
  length = if is_planar { recording.frames } else { recording.channels }
  var outer = first / length, inner = first % length
  for i in 0..count {
    (frame, channel) = if is_planar { (inner, outer) } else { (outer, inner) }
    visit(i * recording.sample.width, frame, channel)
    inner += 1
    if inner == length { (outer, inner) = (outer + 1, 0) }
  }
}

pub inline fn record(edit bytes: [u8], from: Recording, bits_at: fn(Int, Int) -> u64) {
  width = from.sample.width
  bytes.parallel_chunks(batch * width, (start, edit chunk) => {
    each_sample(from, start / width, chunk.size / width, (at, frame, channel) => {
      bits = bits_at(frame, channel)

      // The extra bytes are overwritten by the next sample.
      if at + 8 <= chunk.size {
        chunk.store_le64(at, bits)
      } else {
        chunk[at..][..width].copy_from(bits.le_bytes()[..width])
      }
    })
  })
}

// Whether the recording at the start of the buffer has the expected samples.
pub inline fn is_right(buffer: [u8], to: Recording, expected: fn(Int, Int) -> u64) -> Bool {
  (bytes, width) = (buffer[..to.size()], to.sample.width)
  wrong_counts = parallel.filled_by(bytes.size.ceil_div(batch * width), number => {
    chunk = bytes.chunk_up_to(number, batch * width)
    var wrong = 0
    each_sample(to, number * batch, chunk.size / width, (at, frame, channel) => {
      found = chunk.le64(at) else chunk[at..].load_le64_padded()
      wrong += Int((found ^ expected(frame, channel)) <<% (64 - 8 * width) != 0)
    })

    wrong
  })

  wrong_counts.sum() == 0
}

// Runs a job and checks its result, and prints and returns its time.
pub inline fn time(
  job: Job,
  edit buffer: [u8],
  tile_size: TileSize?,
  expected: fn(Int, Int) -> u64,
) -> Duration {
  start = Clock.monotonic()
  job.run(edit buffer, tile_size)
  taken = Clock.monotonic() - start

  name = "{describe(job.from)} to {describe(job.to)}"
  if not is_right(buffer, job.to, expected) { fail WrongSample { job: name } }
  speed = F64(job.buffer_size()) / taken.float_seconds() / 1e9
  Console.print(
    "{name.pad_end(54)} {taken.float_seconds().to_fixed(2)} s  {speed.to_fixed(1)} GB/s"
  )
  taken
}

fn describe(recording: Recording) -> Text {
  "{recording.channels} {recording.sample} {recording.layout}"
}

// The recorded channel that a channel of the result should be. keep is none if each is itself.
pub inline fn recorded_channel(keep: [Int]?, channel: Int) -> Int {
  if keep is some(listed) { listed[channel] } else { channel }
}
