// Counts the misfits in some channels of a recording, and finds the first. Among floats those are
// the overs, and among integers the smallest. It only reads the recording, and keeps nothing for
// each misfit or each channel.

part proofs/scan

import parallel
import ./floats { is_over32, is_over64 }
import ./model { bits_at, is_misfit, sample_at, source_of }
import ./recordings { Recording }
import ./samples { Sample, load }

// The frames are shared out among the cores in batches. A shorter batch would read less than a page
// of each track.
const max_batches = 64
const min_batch_frames = 1024

// A frame with more channels than this is picked from, since tallies would cost memory for each
// channel that isn't searched.
const max_tallies = 8192

// The samples to look at. searched lists their channels, and is none for every channel.
pub data Scan { bytes: [u8], recording: Recording, searched: [Size]? }

pub data Position { frame: Size, channel: Size }

pub fn Scan.searched_count(self) -> Size { @searched?.size else @recording.channels }

// Whether a frame has a misfit in the i-th of the searched channels.
pub spec fn Scan.has_misfit(self, frame: Int, i: Int) -> Bool {
  is_misfit(sample_at(@bytes, @recording, frame, source_of(@searched, i)), @recording.sample)
}

pub spec fn Scan.misfits_between(self, start: Int, end: Int) -> Int {
  range_list(start, end)
    .sum(frame => range_list(0, @searched_count()).count(i => @has_misfit(frame, i)))
}

pub spec fn Scan.total(self) -> Int { @misfits_between(0, @recording.frames) }

pub spec fn Scan.has_no_misfit(self) -> Bool {
  every frame in 0..@recording.frames {
    every i in 0..@searched_count() { not @has_misfit(frame, i) }
  }
}

// There's a misfit there, and none in an earlier frame, or in a lower channel of that one.
pub spec fn Scan.is_first(self, frame: Int, channel: Int) -> Bool {
  0 <= frame < @recording.frames
    and (any i in 0..@searched_count() {
      source_of(@searched, i) == channel and @has_misfit(frame, i)
    })
    and @misfits_between(0, frame) == 0
    and every i in 0..@searched_count() {
      if @has_misfit(frame, i) { channel <= source_of(@searched, i) }
    }
}

pub fn Scan.count(self) -> Size {
  proved require @is_valid()
  claim never panics
  claim result == @total()
  claim (result == 0) == @has_no_misfit()

  @count_between(0, @recording.frames)
}

// It halves the frames that the first misfit could be in, so it reads the recording at most once.
pub fn Scan.first(self) -> Position {
  proved require @is_valid(), @total() > 0
  claim never panics
  claim terminates
  claim @is_first(result.frame, result.channel)

  var frame: Size = 0, end = @recording.frames
  while end - frame > 1 {
    decreases end - frame
    invariant frame < end <= @recording.frames
    invariant @misfits_between(0, frame) == 0 and @misfits_between(0, end) > 0

    middle = (frame + end) / 2
    proof @counts_add_up(0, frame, middle)
    if @count_between(frame, middle) > 0 { end = middle } else { frame = middle }
  }

  proof @counts_add_up(0, frame, end)
  Position { frame, channel: @lowest_channel(frame) }
}

fn Scan.lowest_channel(self, frame: Size) -> Size {
  proved require @is_valid(),
    frame < @recording.frames,
    any i in 0..@searched_count() { @has_misfit(frame, i) }
  claim never panics
  claim any i in 0..@searched_count() {
    source_of(@searched, i) == result and @has_misfit(frame, i)
  }

  claim every i in 0..@searched_count() {
    if @has_misfit(frame, i) { result <= source_of(@searched, i) }
  }

  Recording { layout, sample, channels, frames } = @recording
  var lowest: Size = channels
  for i in 0..@searched_count() {
    invariant lowest == channels or any done in 0..i {
      source_of(@searched, done) == lowest and @has_misfit(frame, done)
    }

    invariant every done in 0..i {
      if @has_misfit(frame, done) { lowest <= source_of(@searched, done) }
    }

    channel = @channel(i)
    proof @sample_is_inside(frame, i)
    index = if layout == :planar { channel * frames + frame } else { frame * channels + channel }
    if is_misfit_at(@bytes, sample, index) { lowest = min(lowest, channel) }
  }

  lowest
}

inline fn Scan.channel(self, i: Size) -> Size {
  if @searched is some(listed) { listed[i] } else { i }
}

fn Scan.count_between(self, start: Size, end: Size) -> Size {
  proved require @is_valid(), start <= end <= @recording.frames
  claim never panics
  claim result == @misfits_between(start, end)

  batch = max((end - start).ceil_div(max_batches), min_batch_frames)
  counts = parallel.filled_by(max_batches, number => {
    @count_batch(min(start + number * batch, end), min(start + (number + 1) * batch, end))
  })

  var total: Size = 0
  for number, count in counts {
    invariant total == @misfits_between(start, min(start + number * batch, end))

    spec next = min(start + (number + 1) * batch, end)
    proof @counts_add_up(start, min(start + number * batch, end), next)
    proof @count_fits(start, next)
    prove total + count == @misfits_between(start, next)
    total += count
  }

  total
}

fn Scan.count_batch(self, start: Size, end: Size) -> Size {
  proved require @is_valid(), start <= end <= @recording.frames
  claim never panics
  claim result == @misfits_between(start, end)

  if start == end { return 0 }
  if @recording.layout == :planar { return @count_in_tracks(start, end) }

  Recording { sample, channels, .. } = @recording
  if @searched is some(listed) {
    if sample.is_float and channels <= max_tallies { return @count_by_tallies(start, end) }
    return @count_in_frames(listed, start, end)
  }

  proof @frames_are_a_run(start, end)
  count_run(@bytes, sample, start * channels, end * channels)
}

fn Scan.count_in_tracks(self, start: Size, end: Size) -> Size {
  proved require @is_valid(), @recording.layout == :planar, start <= end <= @recording.frames
  claim never panics
  claim result == @misfits_between(start, end)

  var count: Size = 0
  for i in 0..@searched_count() {
    invariant count == @misfits_in(start, end, i) and count <= i * @recording.frames

    proof @track_is_a_run(start, end, i)
    track = @channel(i) * @recording.frames
    count += count_run(@bytes, @recording.sample, track + start, track + end)
  }

  count
}

// Tallying every channel with vectors is several times as fast as picking out the searched ones.
fn Scan.count_by_tallies(self, start: Size, end: Size) -> Size {
  proved require @is_valid(), @recording.layout == :interleaved, @recording.channels <= max_tallies
  proved require @recording.sample.is_float, start <= end <= @recording.frames
  claim never panics
  claim result == @misfits_between(start, end)

  tallies = @tallies(start, end)
  var count: Size = 0
  for i in 0..@searched_count() {
    invariant count == @misfits_in(start, end, i) and count <= i * @recording.frames

    proof @channel_is_a_column(start, end, i)
    count += tallies[@channel(i)]
  }

  count
}

// Returns the number of misfits in each channel, whether it's searched or not.
simd fn Scan.tallies(self, start: Size, end: Size) -> List<Int> {
  proved require @is_valid(), @recording.channels <= max_tallies, start <= end <= @recording.frames
  proved require @recording.sample.is_float
  claim never panics
  claim result.size == @recording.channels
  claim every channel, tally in result { tally == @misfits_in_column(channel, start, end) }

  Recording { sample, channels, .. } = @recording
  var tallies = List.filled(channels, 0)
  for frame in start..end {
    invariant every channel, tally in tallies { tally == @misfits_in_column(channel, start, frame) }

    if sample == :float32 {
      tally_frame(@bytes, :float32, frame * channels, edit tallies)
    } else {
      tally_frame(@bytes, :float64, frame * channels, edit tallies)
    }
  }

  tallies
}

inline fn tally_frame(bytes: [u8], sample: Sample, start: Size, edit tallies: [Int]) {
  require sample.is_float, (start + tallies.size) * sample.width <= bytes.size
  proved require every tally in tallies { 0 <= tally <= 1 << 56 }
  claim never panics
  claim every i, tally in tallies {
    tally == (old tallies)[i] + Int(has_misfit_at(bytes, sample, start + i))
  }

  // The claim shows that this never wraps, and a guard would keep it from being vectorized.
  for i in 0..tallies.size {
    tallies[i] = tallies[i] +% Int(is_misfit_at(bytes, sample, start + i))
  }
}

fn Scan.count_in_frames(self, listed: [Size], start: Size, end: Size) -> Size {
  proved require @is_valid(), @recording.layout == :interleaved, @searched == listed
  proved require start <= end <= @recording.frames
  claim never panics
  claim result == @misfits_between(start, end)

  Recording { sample, channels, .. } = @recording
  var count: Size = 0
  for frame in start..end {
    invariant count == @misfits_between(start, frame)

    var in_frame: Size = 0
    for i, channel in listed {
      invariant in_frame == range_list(0, i).count(done => @has_misfit(frame, done))

      proof @sample_is_inside(frame, i)
      in_frame += Int(is_misfit_at(@bytes, sample, frame * channels + channel))
    }

    proof @count_fits(start, frame + 1)
    count += in_frame
  }

  count
}

// Counts among the samples from one index to another.
simd fn count_run(bytes: [u8], sample: Sample, start: Size, end: Size) -> Size {
  proved require start <= end, end * sample.width <= bytes.size
  claim never panics
  claim result == misfits_in_run(bytes, sample, start, end)

  match sample {
    :float32 => count_each(bytes, :float32, start, end)
    :float64 => count_each(bytes, :float64, start, end)
    else => count_int_run(bytes, sample, start, end)
  }
}

// In one function with the floats, these slowed short tracks.
simd fn count_int_run(bytes: [u8], sample: Sample, start: Size, end: Size) -> Size {
  proved require not sample.is_float, start <= end, end * sample.width <= bytes.size
  claim never panics
  claim result == misfits_in_run(bytes, sample, start, end)

  match sample {
    :int16 => count_each(bytes, :int16, start, end)
    :int24 => count_each(bytes, :int24, start, end)
    else => count_each(bytes, :int32, start, end)
  }
}

inline fn count_each(bytes: [u8], sample: Sample, start: Size, end: Size) -> Size {
  require start <= end, end * sample.width <= bytes.size
  claim never panics
  claim result == misfits_in_run(bytes, sample, start, end)

  var count: Size = 0
  for index in start..end { count += Int(is_misfit_at(bytes, sample, index)) }

  count
}

inline fn is_misfit_at(bytes: [u8], sample: Sample, index: Size) -> Bool {
  proved require (index + 1) * sample.width <= bytes.size
  claim never panics
  claim result == has_misfit_at(bytes, sample, index)

  match sample {
    :float32 => is_over32(bytes.load_le32(index * 4))
    :float64 => is_over64(bytes.load_le64(index * 8))
    else => load(bytes, index * sample.width, sample.width) == u32(1) << (8 * sample.width - 1)
  }
}
