// Changes a recording in place without changing its layout: the width of its samples, or which
// channels it has.

import ./cycles
import ./grid { Count }
import ./recordings { Recording }
import ./samples
import ./transpose { transpose }

// Widens or narrows every sample, in either layout.
pub fn resize(edit buffer: [u8], from: Recording, to: Recording, tile_size: Count) {
  items = Items {
    count: from.channels * from.frames,
    from_size: from.sample.width,
    to_size: to.sample.width,
  }

  repack(edit buffer, items, tile_size, (source, edit target) => {
    samples.resize(source, from.sample, edit target, to.sample)
  })
}

// Leaves each frame of an interleaved recording with the channels in keep, and may narrow them.
pub fn pick_channels(
  edit buffer: [u8],
  from: Recording,
  to: Recording,
  keep: [Size],
  tile_size: Count,
) {
  if from.frame_size() > tile_size { return pick_from_long_frames(edit buffer, from, to, keep) }

  items = Items { count: from.frames, from_size: from.frame_size(), to_size: to.frame_size() }
  repack(edit buffer, items, tile_size, (source, edit target) => {
    frames = source.size / from.frame_size()
    var rows = List.filled(source.size, u8(0)), kept = List.filled(target.size, u8(0))
    transpose(source, edit rows, frames, from.channels, from.sample.width)
    for i, channel in keep {
      row = rows.chunk(channel, frames * from.sample.width)
      samples.resize(row, from.sample, edit kept.chunk(i, frames * to.sample.width), to.sample)
    }

    transpose(kept, edit target, to.channels, frames, to.sample.width)
  })
}

// Sets aside only the samples that are kept, since one frame could be the whole recording.
fn pick_from_long_frames(edit buffer: [u8], from: Recording, to: Recording, keep: [Size]) {
  width = from.sample.width
  var kept = List.filled(keep.size * width, u8(0))
  for number in 0..from.frames {
    frame = buffer.chunk(number, from.frame_size())
    for i, channel in keep { kept.chunk(i, width).copy_from(frame.chunk(channel, width)) }
    samples.resize(kept, from.sample, edit buffer.chunk(number, to.frame_size()), to.sample)
  }
}

// Leaves a planar recording with the tracks in keep. A track is too large to set aside, so the same
// piece of every track is moved at a time.
pub fn pick_tracks(edit buffer: [u8], from: Recording, keep: [Size], tile_size: Count) {
  track_size = from.track_size()
  for start in 0..track_size by tile_size {
    size = min(tile_size, track_size - start)
    cycles.move_blocks(
      edit buffer[start..],
      keep.size,
      size,
      track => track * track_size,
      track => keep[track],
    )
  }
}

// Samples or frames that are packed at the start of a buffer, and their size before and after a
// change.
data Items { count: Size, from_size: Count, to_size: Count }

// Converts all the items, by calling convert on up to a tile of them at a time.
//
// Shrinking goes forward and growing goes backward, which opens a gap between the items that are
// done and those that aren't. Each round fills that gap on all cores, and so leaves a larger one.
fn repack(edit buffer: [u8], items: Items, tile_size: Count, convert: pure fn([u8], edit [u8])) {
  Items { count, from_size, to_size } = items
  batch = max(tile_size / max(from_size, to_size), 1)
  if from_size == to_size {
    buffer[..count * to_size].parallel_chunks(batch * to_size, (_, edit chunk) => {
      saved = copy chunk
      convert(saved, edit chunk)
    })
  } else if to_size < from_size {
    var start = 0
    while start < count {
      end = min(max(start * from_size / to_size, start + batch), count)
      repack_round(edit buffer, items, start, end, batch, convert)
      start = end
    }
  } else {
    var end = count
    while end > 0 {
      start = max(min((end * from_size).ceil_div(to_size), end - batch), 0)
      repack_round(edit buffer, items, start, end, batch, convert)
      end = start
    }
  }
}

fn repack_round(
  edit buffer: [u8],
  items: Items,
  start: Size,
  end: Size,
  batch: Count,
  convert: pure fn([u8], edit [u8]),
) {
  (source_start, source_end) = (start * items.from_size, end * items.from_size)
  (target_start, target_end) = (start * items.to_size, end * items.to_size)
  if target_end <= source_start {
    buffer.edit_split(source_start, (edit front, edit back) => {
      convert_apart(back, edit front[target_start..target_end], items, batch, convert)
    })
  } else if source_end <= target_start {
    buffer.edit_split(target_start, (edit front, edit back) => {
      convert_apart(
        front[source_start..],
        edit back[..target_end - target_start],
        items,
        batch,
        convert,
      )
    })
  } else {
    // The gap is too small to use, so this round is a single batch.
    saved = copy buffer[source_start..source_end]
    convert(saved, edit buffer[target_start..target_end])
  }
}

fn convert_apart(
  source: [u8],
  edit target: [u8],
  items: Items,
  batch: Count,
  convert: pure fn([u8], edit [u8]),
) {
  target.parallel_chunks(batch * items.to_size, (start, edit chunk) => {
    (first, count) = (start / items.to_size, chunk.size / items.to_size)
    convert(source[first * items.from_size..][..count * items.from_size], edit chunk)
  })
}
