import random
import ./fuzz/plain
import ./recordings { Layout }

// The longest of these have several batches.
test "the count and the first over agree with the plain version" (
  seed: u32,
  layout: Layout,
  is_wide: Bool,
) {
  var rng = random.new(seed)
  sample = if is_wide { Sample.float64 } else { Sample.float32 }
  frames = rng.below([4, 50, 2500][rng.below(3)])
  recording = Recording { layout, sample, channels: 1 + rng.below(5), frames }
  var keep = List.filled_by(recording.channels, channel => Size(channel))
  picks = rng.below(3) > 0
  if picks {
    rng.shuffle(edit keep)
    keep.truncate(1 + rng.below(keep.size))
  }

  // A float whose last byte is 0x40 is at least 2. The buffer's last one is past the recording.
  var bytes = List.filled(recording.size() + sample.width, u8(0))
  bytes[bytes.size - 1] = 0x40
  for _ in 0..rng.below(8) {
    bytes[(1 + rng.below(bytes.size / sample.width)) * sample.width - 1] = 0x40
  }

  scan = Scan { bytes, recording, searched: if picks { some(keep[..]) } else { none } }
  expected = plain.overs(bytes, recording, :int16, keep)
  expect scan.count() == expected.size
  if expected.min() is some((frame, channel)) { expect scan.first() == Position { frame, channel } }
}

test "each frame is in exactly one batch" {
  frames = each(1023, 1024, 1025, 65_536, 65_537)
  recording = Recording { layout: each(Layout.all), sample: :float32, channels: 2, frames }
  nans = List.filled(recording.size(), u8(0xff))
  expect Scan { bytes: nans, recording, searched: none }.count() == 2 * frames
}

test "frames on both sides of the most channels that are tallied" {
  channels = each(max_tallies, max_tallies + 1)
  recording = Recording {
    layout: :interleaved,
    sample: each(:float32, :float64),
    channels,
    frames: 3,
  }

  var bytes = List.filled(recording.size(), u8(0))
  for (frame, channel) in [(0, 6), (1, 2), (1, 5), (1, channels - 1), (2, 0)] {
    bytes[(frame * channels + channel + 1) * recording.sample.width - 1] = 0x40
  }

  keep: List<Size> = [channels - 1, 0, 5]
  scan = Scan { bytes, recording, searched: keep }
  expect scan.count() == 3
  expect scan.first() == Position { frame: 1, channel: 5 }
}

test "among integers, only the smallest is a misfit" {
  (layout, sample) = (each(Layout.all), each(Sample.int16, Sample.int24, Sample.int32))
  recording = Recording { layout, sample, channels: 3, frames: 3 }
  smallest = -(1 << (8 * sample.width - 1))

  // These are the same in both layouts.
  values = [smallest + 1, -1, smallest, -1, smallest, -smallest - 1, smallest, -smallest - 1, 0]
  bytes = values.flat_map(value => copy u64.wrap(value).le_bytes()[..sample.width])
  expect Scan { bytes, recording, searched: none }.count() == 3

  keep: List<Size> = [1, 0]
  scan = Scan { bytes, recording, searched: keep }
  expect scan.count() == 2
  expect scan.first() == Position { frame: 1, channel: 1 }
}
