part of repack

spec fn Change.is_valid(self) -> Bool {
  match @keep {
    some(keep) => 0 < keep.size <= @channels and every channel in keep { channel < @channels }
    none => @channels == 1
  }
}

// One frame of after has the kept samples of that frame of the original.
spec fn Change.is_right(self, original: [u8], after: [u8], frame: Int) -> Bool {
  opaque

  every i in 0..@kept() {
    cell(after, @kept(), @to.width, frame, i)
      == resized(cell(original, @channels, @from.width, frame, source_of(@keep, i)), @from, @to)
  }
}

spec fn Change.is_done(self, original: [u8], after: [u8], start: Int, end: Int) -> Bool {
  every frame in start..end { @is_right(original, after, frame) }
}

// These frames have been converted as a recording of their own, and nothing else has changed.
spec fn Change.has_written(
  self,
  original: [u8],
  before: [u8],
  after: [u8],
  start: Int,
  end: Int,
) -> Bool {
  (from_size, to_size) = (@from_size(), @to_size())
  0 <= start * from_size <= end * from_size <= original.size
    and 0 <= start * to_size <= end * to_size <= after.size
    and after.size == before.size
    and after[..start * to_size] == before[..start * to_size]
    and after[end * to_size..] == before[end * to_size..]
    and @is_done(
      original[start * from_size..end * from_size],
      after[start * to_size..end * to_size],
      0,
      end - start,
    )
}

proof fn frames_are_done(
  change: Change,
  original: [u8],
  before: [u8],
  after: [u8],
  start: Int,
  end: Int,
) {
  require change.is_valid(),
    0 <= start <= end,
    change.has_written(original, before, after, start, end)
  claim change.is_done(original, after, start, end)
  claim every frame: Size {
    if change.is_right(original, before, frame) and not (start <= frame < end) {
      change.is_right(original, after, frame)
    }
  } by {
    frame_is_left(change, original, before, after, start, end, frame)
  }

  prove every frame in start..end { change.is_right(original, after, frame) } by {
    frame_is_done(change, original, after, start, end, frame)
  }
}

proof fn frame_is_done(
  change: Change,
  original: [u8],
  after: [u8],
  start: Int,
  end: Int,
  frame: Int,
) {
  spec (from_size, to_size) = (change.from_size(), change.to_size())

  require change.is_valid(), 0 <= start <= frame < end
  require 0 <= start * from_size <= end * from_size <= original.size,
    0 <= start * to_size <= end * to_size <= after.size

  spec (source, target) =
    (original[start * from_size..end * from_size], after[start * to_size..end * to_size])

  require change.is_right(source, target, frame - start)

  claim change.is_right(original, after, frame)

  cells_in_rows(original, change.channels, change.from.width, start, end - start)
  cells_in_rows(after, change.kept(), change.to.width, start, end - start)
}

proof fn frame_is_left(
  change: Change,
  original: [u8],
  before: [u8],
  after: [u8],
  start: Int,
  end: Int,
  frame: Int,
) {
  spec (kept, width, size) = (change.kept(), change.to.width, change.to_size())

  require change.is_valid(),
    0 <= frame,
    not (start <= frame < end),
    change.is_right(original, before, frame)
  require 0 <= start * size <= end * size <= after.size, after.size == before.size
  require after[..start * size] == before[..start * size],
    after[end * size..] == before[end * size..]

  claim change.is_right(original, after, frame)

  prove every i in 0..kept {
    cell(after, kept, width, frame, i) == cell(before, kept, width, frame, i)
  } by {
    same_bytes_are_same_bits(after, before, (frame * kept + i) * width, width)
  }
}

// A batch's frames are inside the source, and take no more than the batch size.
proof fn batch_fits(change: Change, count: Int, first: Int, frames: Int) {
  require change.is_valid(), 0 <= first < count, frames == min(change.batch(), count - first)

  spec from_size = change.from_size()
  claim 0 <= first * from_size <= (first + frames) * from_size <= count * from_size
  claim frames * max(from_size, change.to_size()) <= change.batch_size or frames <= 1
}

proof fn resized_run_is_done(change: Change, source: [u8], target: [u8], count: Int) {
  require change.is_valid(), change.keep is none, source.size == count * change.from.width
  require target == all_resized(source, change.from, change.to)
  claim every frame in 0..count { change.is_right(source, target, frame) }
}

proof fn picked_rows_are_done(
  change: Change,
  source: [u8],
  rows: [u8],
  kept: [u8],
  target: [u8],
  frames: Int,
) {
  spec (from, to, channels) = (change.from.width, change.to.width, change.channels)

  require change.is_valid(), 0 <= frames, max(rows.size, kept.size) <= 1 << 48
  require rows.size == channels * frames * from, kept.size == change.kept() * frames * to
  require are_transposed(source, rows, frames, channels, from),
    are_transposed(kept, target, change.kept(), frames, to)
  require every i in 0..change.kept() {
    kept.chunk(i, frames * to)
      == all_resized(rows.chunk(source_of(change.keep, i), frames * from), change.from, change.to)
  }

  claim change.is_done(source, target, 0, frames)

  prove every i in 0..change.kept() {
    every frame in 0..frames {
      cell(kept, frames, to, i, frame) == resized(
        cell(rows, frames, from, source_of(change.keep, i), frame),
        change.from,
        change.to,
      )
    }
  } by {
    channel = source_of(change.keep, i)
    mul_monotonic(channel + 1, channels, frames * from)
    mul_monotonic(i + 1, change.kept(), frames * to)
    sample_is_resized(
      rows,
      change.from,
      channel * (frames * from),
      kept,
      change.to,
      i * (frames * to),
      frames,
      frame,
    )
    unfold cell(kept, frames, to, i, frame)
    unfold cell(rows, frames, from, channel, frame)
  }

  prove every frame in 0..frames { change.is_right(source, target, frame) } by {
    unfold change.is_right(source, target, frame)
  }
}

proof fn gathered_frame_is_done(change: Change, frame: [u8], kept: [u8], target: [u8]) {
  spec (from, to) = (change.from.width, change.to.width)

  require change.is_valid(), frame.size == change.from_size(), kept.size == change.kept() * from
  require max(frame.size, kept.size) <= 1 << 48
  require every i in 0..change.kept() {
    kept.chunk(i, from) == frame.chunk(source_of(change.keep, i), from)
  }

  require target == all_resized(kept, change.from, change.to)

  claim change.is_done(frame, target, 0, 1)

  unfold change.is_right(frame, target, 0)

  prove every i in 0..change.kept() {
    cell(target, change.kept(), to, 0, i) == resized(
      cell(frame, change.channels, from, 0, source_of(change.keep, i)),
      change.from,
      change.to,
    )
  } by {
    channel = source_of(change.keep, i)
    cell_is_inside(1, change.kept(), from, 0, i)
    cell_is_inside(1, change.channels, from, 0, channel)
    bits_in_range(kept, i * from, from, 0, from)
    bits_in_range(frame, channel * from, from, 0, from)
    unfold cell(target, change.kept(), to, 0, i)
    unfold cell(frame, change.channels, from, 0, channel)
  }
}

proof fn samples_are_resized(
  change: Change,
  before: [u8],
  from: Recording,
  after: [u8],
  to: Recording,
) {
  require can_convert(from, to, none), to.layout == from.layout
  require change.from == from.sample,
    change.to == to.sample,
    change.channels == 1,
    change.keep is none
  require change.is_done(before, after, 0, from.channels * from.frames)
  claim every frame in 0..to.frames {
    every channel in 0..to.channels {
      sample_at(after, to, frame, channel)
        == resized(sample_at(before, from, frame, channel), from.sample, to.sample)
    }
  } by {
    cell_is_inside(to.frames, to.channels, 1, frame, channel)
    cell_is_inside(to.channels, to.frames, 1, channel, frame)
    position = if to.layout == :planar {
      channel * to.frames + frame
    } else {
      frame * to.channels + channel
    }

    prove cell(after, 1, to.sample.width, position, 0)
      == resized(cell(before, 1, from.sample.width, position, 0), from.sample, to.sample)
  }
}

proof fn frames_are_picked(
  change: Change,
  before: [u8],
  from: Recording,
  after: [u8],
  to: Recording,
) {
  require can_convert(from, to, change.keep), from.layout == :interleaved, to.layout == :interleaved
  require change.from == from.sample,
    change.to == to.sample,
    change.channels == from.channels,
    change.keep is not none
  require change.is_done(before, after, 0, from.frames)
  claim is_converted(before, from, after, to, change.keep)
}

// The tracks of a planar recording, each of size bytes, and the ones to keep.
spec data Tracks { original: List<u8>, count: Int, size: Int, keep: List<Int> }

spec fn Tracks.byte(self, bytes: [u8], track: Int, at: Int) -> u8? {
  opaque

  bytes.get(track * @size + at)
}

// The start of each kept track is in its place, and the rest of every track is as it was.
spec fn Tracks.are_picked(self, bytes: [u8], done: Int) -> Bool {
  bytes.size == @original.size
    and (every track, source in @keep {
      every at in 0..done { @byte(bytes, track, at) == @byte(@original, source, at) }
    })
    and every track in 0..@count {
      every at in done..@size { @byte(bytes, track, at) == @byte(@original, track, at) }
    }
}

spec fn Tracks.pieces(self, size: Int) -> Slots {
  Slots { size, offsets: range_list(0, @count).map(track => track * @size), sources: @keep }
}

proof fn piece_is_picked(tracks: Tracks, before: [u8], after: [u8], start: Int, size: Int) {
  spec pieces = tracks.pieces(size)

  require can_keep(tracks.keep, tracks.count), tracks.keep.size <= tracks.count
  require tracks.count * tracks.size <= before.size,
    0 <= start <= before.size,
    0 < size <= tracks.size - start
  require tracks.are_picked(before, start),
    after.size == before.size,
    after[..start] == before[..start]
  require pieces.are_filled(before[start..], after[start..])

  claim tracks.are_picked(after, start + size)

  prove every track in 0..tracks.count {
    every at in 0..tracks.size {
      if not (start <= at < start + size) {
        tracks.byte(after, track, at) == tracks.byte(before, track, at)
      }
    }
  }
}

proof fn tracks_are_picked(tracks: Tracks, after: [u8], frames: Int, width: Int) {
  require is_width(width), tracks.size == frames * width, tracks.are_picked(after, tracks.size)
  claim every track, source in tracks.keep {
    every frame in 0..frames {
      cell(after, frames, width, track, frame)
        == cell(tracks.original, frames, width, source, frame)
    }
  } by {
    cell_is_inside(1, frames, width, 0, frame)
    (to, from) = ((track * frames + frame) * width, (source * frames + frame) * width)
    prove every i in 0..width { after.get(to + i) == tracks.original.get(from + i) } by {
      unfold tracks.byte(after, track, frame * width + i)
    }
  }
}
