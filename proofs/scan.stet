part of scan

pub spec fn Scan.is_valid(self) -> Bool {
  @recording.size() <= @bytes.size
    and @searched_count() <= @recording.channels
    and if @searched is some(listed) {
      every channel in listed { channel < @recording.channels }
    }
}

spec fn has_misfit_at(bytes: [u8], sample: Sample, index: Int) -> Bool {
  opaque

  is_misfit(bits_at(bytes, index * sample.width, sample.width), sample)
}

spec fn misfits_in_run(bytes: [u8], sample: Sample, start: Int, end: Int) -> Int {
  decreases end - start
  claim 0 <= result <= max(end - start, 0)

  if end <= start { return 0 }
  misfits_in_run(bytes, sample, start, end - 1) + Int(has_misfit_at(bytes, sample, end - 1))
}

// The misfits that some interleaved frames have in one channel.
spec fn Scan.misfits_in_column(self, channel: Int, start: Int, end: Int) -> Int {
  decreases end - start
  claim 0 <= result <= max(end - start, 0)

  if end <= start { return 0 }
  last = (end - 1) * @recording.channels + channel
  @misfits_in_column(channel, start, end - 1) + Int(has_misfit_at(@bytes, @recording.sample, last))
}

// The misfits that some frames have in the first few of the searched channels.
spec fn Scan.misfits_in(self, start: Int, end: Int, channels: Int) -> Int {
  range_list(start, end).sum(frame => range_list(0, channels).count(i => @has_misfit(frame, i)))
}

proof fn Scan.sample_is_inside(self, frame: Int, i: Int) {
  require @is_valid(), 0 <= frame < @recording.frames, 0 <= i < @searched_count()

  spec (channel, channels, frames) =
    (source_of(@searched, i), @recording.channels, @recording.frames)
  spec index = if @recording.layout == :planar {
    channel * frames + frame
  } else {
    frame * channels + channel
  }

  claim 0 <= index and (index + 1) * @recording.sample.width <= @bytes.size
  claim @has_misfit(frame, i) == has_misfit_at(@bytes, @recording.sample, index)
}

proof fn Scan.counts_add_up(self, start: Int, middle: Int, end: Int) {
  require start <= middle <= end
  decreases end - middle
  claim @misfits_between(start, end)
    == @misfits_between(start, middle) + @misfits_between(middle, end)

  if middle < end { @counts_add_up(start, middle, end - 1) }
}

proof fn Scan.count_fits(self, start: Int, end: Int) {
  require @is_valid(), 0 <= start <= end <= @recording.frames
  claim 0 <= @misfits_between(start, end) <= @recording.channels * @recording.frames
}

// Counting a track at a time gives what counting a frame at a time does.
proof fn Scan.track_is_a_run(self, start: Int, end: Int, i: Int) {
  require @is_valid(), @recording.layout == :planar
  require 0 <= start <= end <= @recording.frames, 0 <= i < @searched_count()
  decreases end - start

  spec track = source_of(@searched, i) * @recording.frames
  claim 0 <= track and (track + end) * @recording.sample.width <= @bytes.size
  claim @misfits_in(start, end, i + 1)
    == @misfits_in(start, end, i)
      + misfits_in_run(@bytes, @recording.sample, track + start, track + end)

  if start < end {
    @track_is_a_run(start, end - 1, i)
    @sample_is_inside(end - 1, i)
  }
}

proof fn Scan.channel_is_a_column(self, start: Int, end: Int, i: Int) {
  require @is_valid(), @recording.layout == :interleaved
  require 0 <= start <= end <= @recording.frames, 0 <= i < @searched_count()
  decreases end - start
  claim @misfits_in(start, end, i + 1)
    == @misfits_in(start, end, i) + @misfits_in_column(source_of(@searched, i), start, end)

  if start < end {
    @channel_is_a_column(start, end - 1, i)
    @sample_is_inside(end - 1, i)
  }
}

proof fn Scan.frames_are_a_run(self, start: Int, end: Int) {
  require @is_valid(), @recording.layout == :interleaved, @searched is none
  require 0 <= start <= end <= @recording.frames
  decreases end - start

  spec channels = @recording.channels
  claim @misfits_between(start, end)
    == misfits_in_run(@bytes, @recording.sample, start * channels, end * channels)

  if start < end {
    @frames_are_a_run(start, end - 1)
    @frame_goes_on_from_run(start * channels, end - 1, channels)
  }
}

proof fn Scan.frame_goes_on_from_run(self, first: Int, frame: Int, channels: Int) {
  spec (sample, at) = (@recording.sample, frame * @recording.channels)

  require @is_valid(), @recording.layout == :interleaved, @searched is none
  require first <= at, 0 <= frame < @recording.frames, 0 <= channels <= @recording.channels
  decreases channels

  claim misfits_in_run(@bytes, sample, first, at + channels)
    == misfits_in_run(@bytes, sample, first, at)
      + range_list(0, channels).count(i => @has_misfit(frame, i))

  if channels > 0 {
    @frame_goes_on_from_run(first, frame, channels - 1)
    @sample_is_inside(frame, channels - 1)
  }
}
