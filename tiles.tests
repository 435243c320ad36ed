import ./passes { passes_between }
import ./fuzz/plain
import ./samples { Sample }

// A change of width gets a pass of its own if the two recordings don't line up.
fn convert(edit buffer: [u8], from: Recording, to: Recording, keep: [Size], tile_size: Count) {
  for pass in passes_between(from, to, true) { pass.run(edit buffer, keep, tile_size, 1 << 56) }
}

// The buffer has no room to spare, so a write past its end would panic.
fn expect_separated(
  sample: Sample,
  new_sample: Sample,
  channels: Size,
  keep: [Size],
  frames: Size,
  tile_frames: Count,
) {
  from = Recording { layout: :interleaved, sample, channels, frames }
  to = Recording { layout: :planar, sample: new_sample, channels: keep.size, frames }
  before = plain.noise(max(from.size(), to.size()))
  var buffer = copy before
  convert(edit buffer, from, to, keep, tile_frames * from.frame_size())
  expect buffer[..to.size()] == plain.converted(before, from, to, keep)
}

fn expect_interleaved(
  sample: Sample,
  new_sample: Sample,
  channels: Size,
  keep: [Size],
  frames: Size,
  tile_frames: Count,
) {
  from = Recording { layout: :planar, sample, channels, frames }
  to = Recording { layout: :interleaved, sample: new_sample, channels: keep.size, frames }
  before = plain.noise(max(from.size(), to.size()))
  var buffer = copy before
  convert(edit buffer, from, to, keep, tile_frames * to.frame_size())
  expect buffer[..to.size()] == plain.converted(before, from, to, keep)
}

// These go from no rounds at all to several in each part, with every length of ragged end.
test "every short length" {
  (frames, tile_frames) = (each(0..170), each(1, 2, 5))
  expect_separated(:int24, :int24, 3, [0, 1, 2], frames, tile_frames)
  expect_separated(:int32, :int24, 4, [3, 0, 2], frames, tile_frames)
  expect_interleaved(:int24, :int24, 3, [0, 1, 2], frames, tile_frames)
  expect_interleaved(:int24, :int32, 4, [3, 0, 2], frames, tile_frames)
}

test "each pair of samples, with channels dropped and reordered" {
  (wide, narrow) = each(plain.sample_pairs().filter(((from, to)) => from.width >= to.width))
  expect_separated(wide, narrow, 11, [9, 0, 10, 4, 3], 311, 9)
  expect_interleaved(narrow, wide, 11, [9, 0, 10, 4, 3, 1, 2, 8, 6], 311, 9)
}

test "a recording with many more rounds than are held" {
  expect_separated(:int24, :int16, 3, [2, 0], 2003, 4)
  expect_interleaved(:int16, :int24, 3, [2, 0, 1], 2003, 4)
}

test "quarters that don't end where lanes do" {
  expect_separated(:int32, :int24, 4, [3, 0, 2], 1003, 4)
  expect_interleaved(:int16, :int24, 3, [2, 0, 1], 1003, 4)
}

test "tracks that are kept in only some regions" {
  keep: List<Size> = each([0], [11], [5, 6], [11, 0, 3])
  expect_interleaved(:int16, :int16, 12, keep, 403, 3)
  expect_separated(:int16, :int16, 12, keep, 403, 3)
}

test "tracks that are larger than the interleaved recording" {
  (narrow, wide) = each(plain.sample_pairs().filter(((from, to)) => from.width < to.width))
  frames = each(0, 5, 19, 52, 310, 311, 313)
  expect_separated(narrow, wide, 12, [9, 0, 10, 4, 3, 1, 2, 8, 6, 11, 7], frames, 3)
  expect_interleaved(wide, narrow, 13, [9, 0, 10, 4, 3, 1, 2, 8, 6, 11, 7, 12], frames, 3)
}

test "tiles that are shortened to fit an allowance give the same audio" {
  (before, after) = each((Layout.interleaved, Layout.planar), (Layout.planar, Layout.interleaved))
  from = Recording { layout: before, sample: :int16, channels: 5, frames: 1003 }
  to = Recording { layout: after, sample: :int32, channels: 4, frames: 1003 }
  keep: List<Size> = [4, 0, 2, 1]
  original = plain.noise(to.size())
  var buffer = copy original
  allowance = each(0, 1000, 4000, 12_000)
  for pass in passes_between(from, to, true) { pass.run(edit buffer, keep, 1 << 40, allowance) }

  expect buffer == plain.converted(original, from, to, keep)
}

// A strip of 100 channels has 48 frames here, so these tiles end in strips of different lengths.
test "tiles of several strips" {
  keep = List.filled_by(93, track => Size(track * 37 % 100))
  tile_frames = each(50, 85, 96)
  expect_separated(:int24, :int32, 100, keep, 16 * tile_frames + 6, tile_frames)
  expect_interleaved(:int24, :int24, 100, keep, 16 * tile_frames + 6, tile_frames)
}
