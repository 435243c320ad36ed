// Limits the audio that a grid sets aside, however long the recording is.

part of grid

// The size of a tile, with its samples at the wider of their two widths.
pub spec fn Grid.wide_tile_size(self) -> Int {
  @tile_frames * @interleaved.channels * max(@interleaved.sample.width, @planar.sample.width)
}

pub proof fn Grid.holds_little(self) {
  require @has_rounds()
  claim parts * @area_size(held_area) <= max_held_tiles * @wide_tile_size()

  (shape, channels) = (@shape(), @interleaved.channels)
  prove every number, region in @regions {
    region.held <= if number < quarters { 7 * shape.covered } else { 5 * region.lanes.size }
  } by {
    @region_holds_little(number)
  }

  @lanes_are_few()
  last = @regions[held_area - 1]
  prove every number in 1..held_area {
    @regions[number].first_held == @regions[number - 1].first_held + @regions[number - 1].held
  }

  mul_monotonic(last.first_held + last.held, 28 * shape.covered + 20 * channels, shape.block_size())
  widest = max(@interleaved.sample.width, shape.width)
  mul_monotonic(shape.width, widest, @tile_frames * channels)
  mul_monotonic(@interleaved.sample.width, widest, @tile_frames * channels)
}

proof fn Grid.region_holds_little(self, number: Int) {
  require @has_rounds(), 0 <= number < held_area

  spec (shape, region) = (@shape(), @regions[number])
  claim region.held <= if number < quarters { 7 * shape.covered } else { 5 * region.lanes.size }

  @region_is_sound(number)
  shape.region_is_inside(number)
  unfold is_laid_out(shape, region, number)
  gap = region.rounds_start - shape.start(number)
  product_grows(max(region.stride - 1, 0), shape.leftover(), region.stride, 5 * @tile_frames)
  prove shape.drift(region.stride) <= 5 * region.stride
  if number < quarters { prove gap.ceil_div(shape.block_size()) <= shape.covered }
}

// The regions without tiles have at most one lane between them for each quarter of each channel.
proof fn Grid.lanes_are_few(self) {
  require @has_rounds()

  spec lanes = @regions[4].lanes + @regions[5].lanes + @regions[6].lanes + @regions[7].lanes
  claim lanes.size <= quarters * @interleaved.channels

  @linked_lanes_are_few(lanes)
}

spec fn Grid.is_linked(self, lane: Lane) -> Bool {
  any link in @links {
    link.track == lane.number / quarters and link.channel == lane.channel
  }
}

proof fn Grid.linked_lanes_are_few(self, lanes: [Lane]) {
  require are_links(@links, @interleaved.channels, @planar.channels),
    are_distinct(lanes),
    every lane in lanes { @is_linked(lane) }
  claim lanes.size <= quarters * @interleaved.channels

  pigeonhole_in_range(
    lanes,
    lane => lane.channel * quarters + lane.number % quarters,
    0,
    quarters * @interleaved.channels,
  )
}
