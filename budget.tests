import random
import ./fuzz/plain
import ./untangle { Job, Sample, plan }

fn tile_size_of(job: Job, asked: Count) -> Count {
  tile_size_for(job.from, job.buffer_size(), asked)
}

// The grid that separates every channel, as run would choose it.
fn grid_of(job: Job, asked: Count) -> Grid {
  links = List.filled_by(job.from.channels, channel => Link { channel, track: channel })
  affordable_grid(
    job.from,
    job.to,
    links,
    tile_size_of(job, asked),
    allowance_for(job.buffer_size()),
  )
}

fn separating(sample: Sample, channels: Size, frames: Size, new_sample: Sample? = none) -> Job {
  plan(Recording { layout: :interleaved, sample, channels, frames }, :planar, sample: new_sample)
}

// Each block that's moved costs a cache miss and a bit of memory, however small it is.
test "by default, a recording of any shape moves in blocks of at least half a cache line" (
  seed: u32,
  sample: Sample,
) {
  var rng = random.new(seed)
  channels = 1 + rng.below(1 << rng.below(18))
  frames = channels + rng.below(1 << rng.below(32))
  job = separating(sample, channels, frames)
  expect grid_of(job, default_tile_size_for(job.from)).tile_frames * sample.width >= 32
}

// This reaches recordings that are too large for test/tile_memory.py to measure.
test "the limit on memory has room for a job's lists and bits, beside its audio" (seed: u32) {
  var rng = random.new(seed)
  pairs = plain.sample_pairs()
  (sample, new_sample) = pairs[rng.below(pairs.size)]

  // The two widths line up in a frame of any multiple of this many channels.
  multiple = if (sample, new_sample) is (:int24, :float64) { 8 } else { 12 }
  channels = multiple * (1 + rng.below(1 << rng.below(13)))
  frames = (if channels > 8192 { channels } else { 1 }) + rng.below(1 << rng.below(28))
  job = separating(sample, channels, frames, new_sample)
  chosen = grid_of(job, default_tile_size_for(job.from) << rng.below(12))
  blocks = job.buffer_size() / (chosen.tile_frames * new_sample.width)
  expect set_aside_size(chosen) + 400 * channels + 2 * blocks / 8
    <= (26 << 20) + job.buffer_size() / 16  // This leaves 6 MiB for the runtime.
}

test "a large tile is used in full where it fits" {
  expect grid_of(separating(:int16, 8192, 65_539), 4 << 20).tile_size() == 4 << 20
}

test "a tile that's too large still comes out longer than the default" {
  job = separating(:int16, 8192, each(16_385, 21_556, 65_537))
  expect grid_of(job, each(16 << 20, 1 << 40)).tile_size() > 2 * default_tile_size
}

// Tiles of 7 frames divide this recording so badly that they would set aside most of it.
test "in a large job, a tile that's smaller than the default counts as the default" {
  job = separating(:float64, 8184, 770)
  chosen = grid_of(job, each(1, 500_000, default_tile_size - 1))
  expect chosen.tile_frames == grid_of(job, default_tile_size).tile_frames
  expect 1 < chosen.tile_frames < 7
}

test "a small tile is raised to the job's own default" {
  job = separating(:int16, 16_384, 16_384)
  expect tile_size_of(job, each(1, default_tile_size, (1 << 20) - 1)) == 1 << 20
  expect tile_size_of(job, (1 << 20) + 1) == (1 << 20) + 1
}

test "a small tile is used in up to 8 MiB of room, whether that's needed before or after" {
  (sample, new_sample) = each((Sample.int16, Sample.int32), (Sample.int32, Sample.int16))
  expect tile_size_of(separating(sample, 2, 1 << 20, new_sample), 1) == 1
  expect tile_size_of(separating(sample, 2, (1 << 20) + 1, new_sample), 1) == default_tile_size
}

// The tests of whole jobs, and fuzz/main.stet, rely on this to reach short tiles.
test "in a small job, no tile is raised, or shortened to save memory" (seed: u32) {
  var rng = random.new(seed)
  pairs = plain.sample_pairs()
  (sample, new_sample) = pairs[rng.below(pairs.size)]
  channels = 24 * (1 + rng.below((8192 / 24) >> rng.below(9)))
  most_frames = (8 << 20) / (channels * max(sample.width, new_sample.width))
  job = separating(
    sample,
    channels,
    most_frames - rng.below(most_frames >> rng.below(4)),
    new_sample,
  )
  tile_size = 1 + rng.below(1 << rng.below(21))
  chosen = grid_of(job, tile_size)
  expect chosen.tile_frames == Grid(job.from, job.to, chosen.links, tile_size).tile_frames
}
