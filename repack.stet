// Changes a recording in place without changing its layout: the kind of its samples, or which
// channels it has.

part proofs/repack

import ./cycles { Route, Slots }
import ./model {
  all_resized, are_transposed, batch_is_whole, bits_at, bits_in_range, can_convert, can_keep, cell,
  cell_in_rows, cell_is_inside, cells_in_rows, is_converted, is_width, moved_bytes_are_same_bits,
  resized, same_bytes_are_same_bits, sample_at, sample_is_resized, source_of,
}
import ./recordings { Channels, Recording }
import ./samples { Sample, Width }
import ./transpose { transpose }

// The most bytes that a core sets aside at a time. A larger batch would fall out of the cache, so
// it would only be slower.
pub const max_repack_batch_size = 512 * 1024

pub type BatchSize = Int where 1 <= it <= max_repack_batch_size

// Widens or narrows every sample, in either layout.
pub fn resize(edit buffer: [u8], from: Recording, to: Recording, batch_size: BatchSize) {
  proved require can_convert(from, to, none), to.layout == from.layout
  proved require max(from.size(), to.size()) <= buffer.size
  claim never panics
  claim is_converted(old buffer, from, buffer, to, none)

  // Each sample is treated as a frame of its own.
  change = Change { from: from.sample, to: to.sample, channels: 1, keep: none, batch_size }
  repack(edit buffer, change, from.channels * from.frames)
  proof samples_are_resized(change, old buffer, from, buffer, to)
}

// Leaves each frame of an interleaved recording with the channels in keep, and may narrow them.
pub fn pick_channels(
  edit buffer: [u8],
  from: Recording,
  to: Recording,
  keep: [Size],
  batch_size: BatchSize,
) {
  proved require can_convert(from, to, keep), from.layout == :interleaved, to.layout == :interleaved
  proved require to.sample.width <= from.sample.width, 0 < from.size() <= buffer.size
  claim never panics
  claim is_converted(old buffer, from, buffer, to, keep)

  change = Change { from: from.sample, to: to.sample, channels: from.channels, keep, batch_size }
  if from.frame_size() > batch_size {
    pick_from_long_frames(edit buffer, change, keep, from.frames)
  } else {
    repack(edit buffer, change, from.frames)
  }

  proof frames_are_picked(change, old buffer, from, buffer, to)
}

// Sets aside only the samples that are kept, since one frame could be the whole recording.
fn pick_from_long_frames(edit buffer: [u8], change: Change, keep: [Size], frames: Size) {
  proved require change.is_valid(), change.keep == keep, change.to_size() <= change.from_size()
  proved require 0 < frames, frames * change.from_size() <= buffer.size
  claim never panics
  claim change.is_done(old buffer, buffer, 0, frames)

  (width, from_size, to_size) = (change.from.width, change.from_size(), change.to_size())
  var kept = List.filled(keep.size * width, u8(0))
  for number in 0..frames {
    // Frames don't grow, so the ones that are done never reach those that haven't been read.
    invariant change.is_done(old buffer, buffer, 0, number)
    invariant buffer[number * from_size..] == (old buffer)[number * from_size..]

    spec before = buffer
    gather(buffer.chunk(number, from_size), edit kept, keep, change.channels, width)
    samples.resize(kept, change.from, edit buffer.chunk(number, to_size), change.to)
    proof {
      gathered_frame_is_done(
        change,
        before.chunk(number, from_size),
        kept,
        buffer.chunk(number, to_size),
      )
      frames_are_done(change, old buffer, before, buffer, number, number + 1)
    }
  }
}

fn gather(frame: [u8], edit kept: [u8], keep: [Size], channels: Channels, width: Width) {
  proved require frame.size == channels * width, kept.size == keep.size * width
  proved require every channel in keep { channel < channels }
  claim never panics
  claim every i, channel in keep { kept.chunk(i, width) == frame.chunk(channel, width) }

  for i, channel in keep {
    invariant every done in 0..i { kept.chunk(done, width) == frame.chunk(keep[done], width) }

    kept.chunk(i, width).copy_from(frame.chunk(channel, width))
  }
}

// Leaves a planar recording with the tracks in keep. A track is too large to set aside, so the same
// piece of every track is moved at a time.
pub fn pick_tracks(edit buffer: [u8], from: Recording, keep: [Size], batch_size: BatchSize) {
  proved require from.layout == :planar, from.size() <= buffer.size
  proved require can_keep(keep, from.channels), keep.size <= from.channels
  claim never panics
  claim every track, source in keep {
    every frame in 0..from.frames {
      cell(buffer, from.frames, from.sample.width, track, frame)
        == cell(old buffer, from.frames, from.sample.width, source, frame)
    }
  }

  track_size = from.track_size()
  spec tracks = Tracks { original: buffer, count: from.channels, size: track_size, keep }
  for start in 0..track_size by batch_size {
    invariant tracks.are_picked(buffer, min(start, track_size))

    size = min(batch_size, track_size - start)
    spec before = buffer
    cycles.move_blocks(edit buffer[start..], Pieces {
      size,
      track_size,
      tracks: from.channels,
      keep,
    })

    proof piece_is_picked(tracks, before, buffer, start, size)
  }

  proof tracks_are_picked(tracks, buffer, from.frames, from.sample.width)
}

// A piece of the same size at the start of each track.
data Pieces { size: Size, track_size: Size, tracks: Size, keep: [Size] }

Pieces is Route {
  spec fn is_valid(self) -> Bool { @tracks * @track_size <= 1 << 48 }

  spec fn slots(self) -> Slots {
    Slots {
      size: @size,
      offsets: range_list(0, @tracks).map(track => track * @track_size),
      sources: @keep,
    }
  }

  fn block_size(self) -> Size { @size }
  fn slot_count(self) -> Size { @keep.size }
  fn offset_of(self, slot: Size) -> Size { slot * @track_size }
  fn source_of(self, slot: Size) -> Size? { @keep[slot] }
}

// What happens to each frame. keep is none for a frame of one sample, which is only resized.
data Change { from: Sample, to: Sample, channels: Channels, keep: [Size]?, batch_size: BatchSize }

fn Change.kept(self) -> Size { @keep?.size else 1 }
fn Change.from_size(self) -> Int { @channels * @from.width }
fn Change.to_size(self) -> Int { @kept() * @to.width }

// The most frames that are converted at a time.
fn Change.batch(self) -> Int { max(@batch_size / max(@from_size(), @to_size()), 1) }

fn Change.convert(self, source: [u8], edit target: [u8], frames: Size) {
  proved require @is_valid(),
    source.size == frames * @from_size(),
    target.size == frames * @to_size()

  // The source may be a copy, and picking makes two more, so it's never more than a batch.
  proved require max(source.size, target.size) <= @batch_size or frames <= 1
  claim never panics
  claim @is_done(source, target, 0, frames)

  keep = @keep else {
    samples.resize(source, @from, edit target, @to)
    proof resized_run_is_done(self, source, target, frames)
    return
  }

  (from_row, to_row) = (frames * @from.width, frames * @to.width)
  var rows = List.filled(source.size, u8(0)), kept = List.filled(target.size, u8(0))
  transpose(source, edit rows, frames, @channels, @from.width)
  for i, channel in keep {
    invariant kept.size == target.size and every done in 0..i {
      kept.chunk(done, to_row) == all_resized(rows.chunk(keep[done], from_row), @from, @to)
    }

    samples.resize(rows.chunk(channel, from_row), @from, edit kept.chunk(i, to_row), @to)
  }

  transpose(kept, edit target, keep.size, frames, @to.width)
  proof picked_rows_are_done(self, source, rows, kept, target, frames)
}

// Converts the frames that are packed at the start of a buffer, up to a batch of them at a time.
//
// Shrinking goes forward and growing goes backward, which opens a gap between the frames that are
// done and those that aren't. Each round fills that gap on all cores, and so leaves a larger one.
fn repack(edit buffer: [u8], change: Change, count: Size) {
  proved require change.is_valid()
  proved require count * change.from_size() <= buffer.size, count * change.to_size() <= buffer.size
  claim never panics
  claim change.is_done(old buffer, buffer, 0, count)

  (from_size, to_size, batch) = (change.from_size(), change.to_size(), change.batch())
  if from_size == to_size {
    spec before = buffer
    convert_in_place(edit buffer[..count * to_size], change)
    proof frames_are_done(change, before, before, buffer, 0, count)
  } else if to_size < from_size {
    var start = 0
    while start < count {
      invariant 0 <= start <= count and change.is_done(old buffer, buffer, 0, start)
      invariant buffer[start * from_size..] == (old buffer)[start * from_size..]

      end = min(max(start * from_size / to_size, start + batch), count)
      spec before = buffer
      repack_round(edit buffer, change, start, end)
      proof frames_are_done(change, old buffer, before, buffer, start, end)
      start = end
    }
  } else {
    var end: Int = count
    while end > 0 {
      invariant 0 <= end <= count and change.is_done(old buffer, buffer, end, count)
      invariant buffer[..end * from_size] == (old buffer)[..end * from_size]

      start = max(min((end * from_size).ceil_div(to_size), end - batch), 0)
      spec before = buffer
      repack_round(edit buffer, change, start, end)
      proof frames_are_done(change, old buffer, before, buffer, start, end)
      end = start
    }
  }
}

fn repack_round(edit buffer: [u8], change: Change, start: Size, end: Size) {
  spec from_size = change.from_size()
  spec to_size = change.to_size()
  proved require change.is_valid(),
    start < end,
    end * from_size <= buffer.size,
    end * to_size <= buffer.size
  proved require end * to_size <= start * from_size
    or end * from_size <= start * to_size
    or end - start <= change.batch()
  claim never panics
  claim change.has_written(old buffer, old buffer, buffer, start, end)

  (source_start, source_end) = (start * change.from_size(), end * change.from_size())
  (target_start, target_end) = (start * change.to_size(), end * change.to_size())
  if target_end <= source_start {
    buffer.edit_split(source_start, (edit front, edit back) => {
      convert_apart(back[..source_end - source_start], edit front[target_start..target_end], change)
    })
  } else if source_end <= target_start {
    buffer.edit_split(target_start, (edit front, edit back) => {
      convert_apart(front[source_start..source_end], edit back[..target_end - target_start], change)
    })
  } else {
    // The gap is too small to use, so this round is a single batch.
    saved = copy buffer[source_start..source_end]
    change.convert(saved, edit buffer[target_start..target_end], end - start)
  }
}

fn convert_apart(source: [u8], edit target: [u8], change: Change) {
  spec count = source.size / change.from_size()
  proved require change.is_valid(),
    source.size == count * change.from_size(),
    target.size == count * change.to_size()
  claim never panics
  claim change.is_done(source, target, 0, count)

  (from_size, to_size) = (change.from_size(), change.to_size())
  target.parallel_chunks(change.batch() * to_size, (start, edit chunk) => {
    invariant change.is_done(source, target, 0, min(start / to_size, count))

    (first, frames) = (start / to_size, chunk.size / to_size)
    proof batch_is_whole(to_size, change.batch(), count, start, chunk.size)
    proof batch_fits(change, count, first, frames)
    prove 0 <= first * from_size and 0 <= frames * from_size <= source.size - first * from_size
    spec before = target
    change.convert(
      source[first * from_size..][..frames * from_size],
      edit chunk[..frames * to_size],
      frames,
    )
    proof frames_are_done(change, source, before, target, first, first + frames)
  })
}

fn convert_in_place(edit bytes: [u8], change: Change) {
  spec count = (old bytes).size / change.to_size()
  proved require change.is_valid(), change.from_size() == change.to_size()
  proved require bytes.size == count * change.to_size()
  claim never panics
  claim change.is_done(old bytes, bytes, 0, count)

  size = change.to_size()
  bytes.parallel_chunks(change.batch() * size, (start, edit chunk) => {
    invariant change.is_done(old bytes, bytes, 0, min(start / size, count))
    invariant bytes[min(start, bytes.size)..] == (old bytes)[min(start, bytes.size)..]

    frames = chunk.size / size
    proof batch_is_whole(size, change.batch(), count, start, chunk.size)
    proof batch_fits(change, count, start / size, frames)
    spec before = bytes
    saved = copy chunk[..frames * change.from_size()]
    change.convert(saved, edit chunk[..frames * size], frames)
    proof frames_are_done(change, old bytes, before, bytes, start / size, start / size + frames)
  })
}
