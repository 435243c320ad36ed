import ./fuzz/plain

test "resizing agrees with the plain version" {
  (before, after) = each(plain.sample_pairs())
  from = Recording { layout: :planar, sample: before, channels: 2, frames: each(0, 1, 5, 131) }
  to = Recording { ..from, sample: after }
  original = plain.noise(max(from.size(), to.size()))
  var buffer = copy original
  resize(edit buffer, from, to, each(1, 24, 100))
  expect buffer[..to.size()] == plain.converted(original, from, to, [0, 1])
}

test "picking channels agrees with the plain version" {
  keep: List<Size> = each([4], [8, 0, 3], [0, 1, 2, 3, 5, 6, 7, 8], [8, 7, 6, 5, 4, 3, 2, 1, 0])
  from = Recording { layout: :interleaved, sample: :int24, channels: 9, frames: each(0, 1, 203) }
  to = Recording { ..from, sample: each(:int24, :int16), channels: keep.size }
  original = plain.noise(from.size())
  var buffer = copy original
  pick_channels(edit buffer, from, to, keep, each(1, 60, 270))
  expect buffer[..to.size()] == plain.converted(original, from, to, keep)
}

test "picking tracks agrees with the plain version" {
  keep: List<Size> = each([4], [1, 2, 3, 4], [4, 0, 3], [1, 0, 3, 4, 2])
  from = Recording { layout: :planar, sample: :int24, channels: 5, frames: each(0, 1, 50) }
  to = Recording { ..from, channels: keep.size }
  original = plain.noise(from.size())
  var buffer = copy original
  pick_tracks(edit buffer, from, keep, each(1, 64, 1000))
  expect buffer[..to.size()] == plain.converted(original, from, to, keep)
}
