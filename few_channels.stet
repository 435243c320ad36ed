// Transposes frames that have too few channels to fill a square. A group of frames is loaded whole,
// and shuffled in vector registers.

import ./fetch { Upcoming }
import ./model { are_transposed, bits_at, bits_in_range, same_bytes_are_same_bits }
import ./proofs/patches {
  Matrix, Patch, all_are_patched, is_done, is_patched, line_is_patched, patch_is_done,
}
import ./samples { IntWidth, group_size, load, load_group, low_bytes, store_group }

const max_channels = 7

pub type Few = Int where 2 <= it <= max_channels

// Turns frames into a row for each channel.
pub simd fn split(
  frames: [u8],
  edit rows: [u8],
  channels: Few,
  width: IntWidth,
  upcoming: Upcoming,
) {
  require rows.size == frames.size, frames.size >= group_size * channels * width
  proved require frames.size % (channels * width) == 0
  claim never panics
  claim are_transposed(frames, rows, frames.size / (channels * width), channels, width)

  with_literals(channels, width, (c, w) => split_groups(frames, edit rows, c, w, upcoming))
}

// Turns a row for each channel into frames.
pub simd fn join(
  rows: [u8],
  edit frames: [u8],
  channels: Few,
  width: IntWidth,
  upcoming: Upcoming,
) {
  require frames.size == rows.size, rows.size >= group_size * channels * width
  proved require rows.size % (channels * width) == 0
  claim never panics
  claim are_transposed(rows, frames, channels, rows.size / (channels * width), width)

  with_literals(channels, width, (c, w) => join_groups(rows, edit frames, c, w, upcoming))
}

// Each arm passes a literal, so that every pair gets shuffles of its own.
inline fn with_literals(channels: Few, width: IntWidth, use: fn(Few, IntWidth)) {
  match width {
    2 => with_channels(channels, 2, use)
    3 => with_channels(channels, 3, use)
    else => with_channels(channels, 4, use)
  }
}

inline fn with_channels(channels: Few, width: IntWidth, use: fn(Few, IntWidth)) {
  match channels {
    2 => use(2, width)
    3 => use(3, width)
    4 => use(4, width)
    5 => use(5, width)
    6 => use(6, width)
    else => use(7, width)
  }
}

inline fn split_groups(
  frames: [u8],
  edit rows: [u8],
  channels: Few,
  width: IntWidth,
  upcoming: Upcoming,
) {
  spec count = frames.size / (channels * width)
  proved require frames.size == count * channels * width,
    rows.size == frames.size,
    count >= group_size
  claim never panics
  claim are_transposed(frames, rows, count, channels, width)

  length = frames.size / (channels * width)
  spec matrix = Matrix { source: frames, rows: length, columns: channels, width }
  var pacer = upcoming.pacer(length.ceil_div(group_size))
  for next in 0..length by group_size {
    invariant is_done(matrix, rows, 0, next, 0, channels)

    // The last group may overlap the one before it.
    at = min(next, length - group_size)
    pacer.step()
    spec before = rows
    split_group(
      frames[at * channels * width..],
      edit rows[at * width..],
      length * width,
      channels,
      width,
    )
    proof patch_is_done(matrix, before, rows, at, 0, group_size, channels)
  }

  pacer.finish()
}

inline fn split_group(frames: [u8], edit rows: [u8], stride: Size, channels: Few, width: IntWidth) {
  spec patch = Patch { from: frames, from_stride: channels * width, to_stride: stride, width }
  proved require group_size * channels * width <= frames.size, stride >= group_size * width
  proved require (channels - 1) * stride + group_size * width <= rows.size
  claim never panics
  claim is_patched(patch, old rows, rows, group_size, channels)

  group = frames[..group_size * channels * width]
  var tracks = [[u32(0); group_size]; max_channels]
  for c in 0..channels {
    for k in 0..group_size {
      invariant every done in 0..c {
        every i in 0..group_size { low_bytes(tracks[done][i], width) == patch.read(i, done) }
      }

      invariant every i in 0..k { low_bytes(tracks[c][i], width) == patch.read(i, c) }

      tracks[c][k] = load(group, (k * channels + c) * width, width)
      proof { unfold patch.read(k, c) }
    }
  }

  for c in 0..channels {
    spec before = rows
    store_group(edit rows[c * stride..][..group_size * width], width, tracks[c])
    proof line_is_patched(patch, old rows, before, rows, group_size, c)
  }
}

inline fn join_groups(
  rows: [u8],
  edit frames: [u8],
  channels: Few,
  width: IntWidth,
  upcoming: Upcoming,
) {
  spec count = rows.size / (channels * width)
  proved require rows.size == channels * count * width,
    frames.size == rows.size,
    count >= group_size
  claim never panics
  claim are_transposed(rows, frames, channels, count, width)

  length = rows.size / (channels * width)
  spec matrix = Matrix { source: rows, rows: channels, columns: length, width }
  var pacer = upcoming.pacer(length.ceil_div(group_size))
  for next in 0..length by group_size {
    invariant is_done(matrix, frames, 0, channels, 0, next)

    at = min(next, length - group_size)
    pacer.step()
    spec before = frames
    join_group(
      rows[at * width..],
      length * width,
      edit frames[at * channels * width..],
      channels,
      width,
    )
    proof patch_is_done(matrix, before, frames, 0, at, channels, group_size)
  }

  pacer.finish()
}

inline fn join_group(rows: [u8], stride: Size, edit frames: [u8], channels: Few, width: IntWidth) {
  spec patch = Patch { from: rows, from_stride: stride, to_stride: channels * width, width }
  proved require group_size * channels * width <= frames.size
  proved require (channels - 1) * stride + group_size * width <= rows.size
  claim never panics
  claim is_patched(patch, old frames, frames, channels, group_size)

  var tracks = [[u32(0); group_size]; max_channels], mixed = [[u32(0); group_size]; max_channels]
  for c in 0..channels {
    invariant every done in 0..c {
      every k in 0..group_size { low_bytes(tracks[done][k], width) == patch.read(done, k) }
    }

    tracks[c] = load_group(rows[c * stride..][..group_size * width], width)
  }

  for i in 0..channels {
    invariant every done in 0..i {
      every k in 0..group_size {
        low_bytes(mixed[done][k], width) == patch.nth(done * group_size + k, channels)
      }
    }

    for k in 0..group_size {
      invariant every j in 0..k {
        low_bytes(mixed[i][j], width) == patch.nth(i * group_size + j, channels)
      }

      mixed[i][k] = tracks[(i * group_size + k) % channels][(i * group_size + k) / channels]
    }
  }

  edit group = frames[..group_size * channels * width]
  for i in 0..channels {
    invariant every n in 0..i * group_size {
      bits_at(group, n * width, width) == patch.nth(n, channels)
    }

    store_group(edit group.chunk(i, group_size * width), width, mixed[i])
  }

  proof all_are_patched(patch, old frames, frames, channels, group_size)
}
