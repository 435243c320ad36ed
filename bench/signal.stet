// Made-up audio that a job doesn't round, for jobs that don't flip.
import untangle { Job, Recording, Sample, TileSize, Width }
import ./harness { recorded_channel }

// Its samples depend on their places, and have the values of integers of this width.
pub data Signal { narrowest: Width }

// Returns a signal that both kinds of sample hold exactly.
pub fn Signal.new(from: Sample, to: Sample) -> Signal {
  Signal { narrowest: min(exact_width(from), exact_width(to)) }
}

fn exact_width(sample: Sample) -> Width {
  if sample == :float32 { 3 } else { min(sample.width, 4) }
}

inline fn Signal.bits(self, sample: Sample, frame: Int, channel: Int) -> u64 {
  hash = (u64(frame) *% 0x9e37_79b9_7f4a_7c15 +% u64(channel)) *% 0xd6e8_feb8_6659_fd93
  value = hash >> (64 - 8 * @narrowest)
  if not sample.is_float { return value << (8 * (sample.width - @narrowest)) }

  level = F64(i32.wrap(value << (32 - 8 * @narrowest))) / 2_147_483_648.0
  if sample == :float32 { u64(F32(level).bits()) } else { level.bits() }
}

pub fn Signal.record(self, edit bytes: [u8], from: Recording) {
  harness.record(edit bytes, from, (frame, channel) => @bits(from.sample, frame, channel))
}

pub fn Signal.is_in(self, buffer: [u8], recording: Recording) -> Bool {
  harness.is_right(buffer, recording, (frame, channel) => @bits(recording.sample, frame, channel))
}

// Runs a job, and prints and returns its time. channels says which of the recorded channels each of
// the result's should be, and is none if each should be itself.
pub fn Signal.time(
  self,
  job: Job,
  edit buffer: [u8],
  channels: [Int]?,
  tile_size: TileSize? = none,
) -> Duration {
  harness.time(job, edit buffer, tile_size, (frame, channel) => {
    @bits(job.to.sample, frame, recorded_channel(channels, channel))
  })
}
