// Times a range of jobs in one large buffer, and checks every sample of each result. Its argument
// is the buffer's size in MiB.
import untangle { Layout, Recording, Sample }
import ./signal { Signal }

// A job that keeps the last few channels, in reverse order.
data Trial { from: Layout, to: Layout, before: Sample, after: Sample, channels: Size, kept: Size }

fn trial(
  from: Layout,
  to: Layout,
  before: Sample,
  after: Sample,
  channels: Size,
  kept: Size,
) -> Trial {
  Trial { from, to, before, after, channels, kept }
}

const trials = [
  trial(:interleaved, :planar, :int24, :int24, 64, 64),
  trial(:planar, :interleaved, :int24, :int24, 64, 64),
  trial(:interleaved, :planar, :int16, :int16, 2, 2),
  trial(:planar, :interleaved, :int16, :int16, 2, 2),
  trial(:interleaved, :planar, :int24, :int24, 6, 6),
  trial(:planar, :interleaved, :int24, :int24, 6, 6),
  trial(:planar, :interleaved, :float64, :float64, 6, 6),
  trial(:interleaved, :planar, :float32, :float32, 1021, 1021),
  trial(:interleaved, :planar, :int24, :int32, 64, 48),
  trial(:interleaved, :planar, :int32, :int24, 61, 61),
  trial(:planar, :interleaved, :int32, :int24, 60, 60),
  trial(:planar, :interleaved, :int16, :int24, 64, 64),
  trial(:planar, :interleaved, :float64, :float32, 64, 12),
  trial(:interleaved, :interleaved, :int24, :int24, 64, 64),
  trial(:interleaved, :interleaved, :int24, :int16, 64, 63),
  trial(:planar, :planar, :float32, :float64, 64, 40),
]

fn Trial.run(self, edit buffer: [u8]) {
  frames = buffer.size / max(@channels * @before.width, @kept * @after.width)
  from = Recording { layout: @from, sample: @before, channels: @channels, frames }
  keep = List.filled_by(@kept, i => @channels - 1 - i)
  job = untangle.plan(from, @to, keep, @after)
  audio = Signal(@before, @after)
  audio.record(edit buffer[..from.size()], from)
  _ = audio.time(job, edit buffer, keep)
}

fn main() -> u8 {
  [argument] = Env.args() else return usage()
  mebibytes = argument.to_int() else return usage()
  if not (1 <= mebibytes < 1 << 28) { return usage() }

  var buffer = List.filled(mebibytes << 20, u8(1))
  for each_trial in trials { each_trial.run(edit buffer) }
  0
}

fn usage() -> u8 {
  Log.line("usage: bench MEBIBYTES")
  2
}
