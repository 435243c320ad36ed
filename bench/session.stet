// Times a day's work in one buffer of 6.9 GB: four jobs on a five-minute orchestral take, and a
// trip there and back for each of three other recordings.
import untangle { Recording }
import ./signal { Signal }

const orchestra = Recording {
  layout: :interleaved,
  sample: :int24,
  channels: 64,
  frames: 28_800_001,
}

// These are about 2 GB each.
const others = [
  Recording { layout: :interleaved, sample: :int16, channels: 2, frames: 500_000_001 },
  Recording { layout: :interleaved, sample: :int24, channels: 6, frames: 111_111_111 },
  Recording { layout: :interleaved, sample: :float32, channels: 128, frames: 3_906_251 },
]

fn there_and_back(recording: Recording, edit buffer: [u8]) -> Duration {
  audio = Signal(recording.sample, recording.sample)
  audio.record(edit buffer[..recording.size()], recording)
  channels = List.filled_by(recording.channels, channel => channel)
  there = untangle.plan(recording, :planar)
  back = untangle.plan(there.to, :interleaved)
  audio.time(there, edit buffer, channels) + audio.time(back, edit buffer, channels)
}

fn main() {
  // Multiplying by 37 shuffles the channels, and the last four of that order are dropped.
  keep = List.filled_by(60, track => (track * 37 + 11) % 64)
  widen = untangle.plan(orchestra, :planar, keep, sample: :int32)
  narrow = untangle.plan(widen.to, :interleaved, sample: :int24)
  var buffer = List.filled(widen.buffer_size(), u8(1))

  audio = Signal(orchestra.sample, widen.to.sample)
  var total = there_and_back(orchestra, edit buffer)
  total += audio.time(widen, edit buffer, keep)
  total += audio.time(narrow, edit buffer, keep)
  for recording in others { total += there_and_back(recording, edit buffer) }
  Console.print("All ten jobs took {total.float_seconds().to_fixed(2)} s.")
}
