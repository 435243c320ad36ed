import ./samples { Sample }

// Keeps every channel, with the default limit on a tile.
fn grid_of(sample: Sample, new_sample: Sample, channels: Size, frames: Size) -> Grid {
  interleaved = Recording { layout: :interleaved, sample, channels, frames }
  planar = Recording { ..interleaved, layout: :planar, sample: new_sample }
  links = List.filled_by(channels, channel => Link { channel, track: channel })
  Grid(interleaved, planar, links, 512 * 1024)
}

test "a recording of any length has only a few megabytes set aside" {
  (sample, new_sample, channels) = each(
    (Sample.int16, Sample.int16, 2),
    (Sample.int24, Sample.int24, 6),
    (Sample.int24, Sample.int32, 64),
    (Sample.float32, Sample.float32, 128),
  )

  frames = each(1, 4000, 48_000, 3_906_251, 28_800_001, 1 << 32, (1 << 40) - 1)
  grid = grid_of(sample, new_sample, channels, frames)
  ragged = grid.ragged_ends().sum(end => end.frames) * grid.interleaved.frame_size()
  expect parts * grid.held_size() + ragged < 8 << 20
}

test "the tiles and the ragged ends have every frame between them" {
  frames = each(0, 1, 10_930, 10_931, 28_800_001, (1 << 40) - 1)
  grid = grid_of(:int24, :int24, 64, frames)
  in_tiles = quarters * parts * grid.part_rounds * grid.tile_frames
  expect in_tiles + grid.ragged_ends().sum(end => end.frames) == frames
}
