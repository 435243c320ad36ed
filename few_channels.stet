// Transposes frames that have too few channels to fill a square. A group of frames is loaded whole,
// and shuffled in vector registers.

import ./fetch { Upcoming }
import ./samples { IntWidth, group_size, load, load_group, store_group }

const max_channels = 7

pub type Few = Int where 2 <= it <= max_channels

// Turns frames into a row for each channel.
pub simd fn split(
  frames: [u8],
  edit rows: [u8],
  channels: Few,
  width: IntWidth,
  upcoming: Upcoming,
) {
  require rows.size == frames.size, frames.size >= group_size * channels * width

  with_literals(channels, width, (c, w) => split_groups(frames, edit rows, c, w, upcoming))
}

// Turns a row for each channel into frames.
pub simd fn join(
  rows: [u8],
  edit frames: [u8],
  channels: Few,
  width: IntWidth,
  upcoming: Upcoming,
) {
  require frames.size == rows.size, rows.size >= group_size * channels * width

  with_literals(channels, width, (c, w) => join_groups(rows, edit frames, c, w, upcoming))
}

// Each arm passes a literal, so that every pair gets shuffles of its own.
inline fn with_literals(channels: Few, width: IntWidth, use: fn(Few, IntWidth)) {
  match width {
    2 => with_channels(channels, 2, use)
    3 => with_channels(channels, 3, use)
    else => with_channels(channels, 4, use)
  }
}

inline fn with_channels(channels: Few, width: IntWidth, use: fn(Few, IntWidth)) {
  match channels {
    2 => use(2, width)
    3 => use(3, width)
    4 => use(4, width)
    5 => use(5, width)
    6 => use(6, width)
    else => use(7, width)
  }
}

inline fn split_groups(
  frames: [u8],
  edit rows: [u8],
  channels: Few,
  width: IntWidth,
  upcoming: Upcoming,
) {
  length = frames.size / (channels * width)
  each_group(length, upcoming, at => {
    group = frames[at * channels * width..][..group_size * channels * width]
    var tracks = [[u32(0); group_size]; max_channels]
    for c in 0..channels {
      for k in 0..group_size {
        tracks[c][k] = load(group, (k * channels + c) * width, width)
      }
    }

    for c in 0..channels {
      store_group(edit rows[(c * length + at) * width..][..group_size * width], width, tracks[c])
    }
  })
}

inline fn join_groups(
  rows: [u8],
  edit frames: [u8],
  channels: Few,
  width: IntWidth,
  upcoming: Upcoming,
) {
  length = rows.size / (channels * width)
  each_group(length, upcoming, at => {
    var tracks = [[u32(0); group_size]; max_channels], mixed = [[u32(0); group_size]; max_channels]
    for c in 0..channels {
      tracks[c] = load_group(rows[(c * length + at) * width..][..group_size * width], width)
    }

    for i in 0..channels {
      for k in 0..group_size {
        mixed[i][k] = tracks[(i * group_size + k) % channels][(i * group_size + k) / channels]
      }
    }

    edit group = frames[at * channels * width..][..group_size * channels * width]
    for i in 0..channels {
      store_group(edit group.chunk(i, group_size * width), width, mixed[i])
    }
  })
}

// Calls convert with the first frame of each group. The last group may overlap the one before it.
inline fn each_group(length: Size, upcoming: Upcoming, convert: fn(Size)) {
  require length >= group_size

  var pacer = upcoming.pacer(length.ceil_div(group_size))
  for next in 0..length by group_size {
    pacer.step()
    convert(min(next, length - group_size))
  }

  pacer.finish()
}
