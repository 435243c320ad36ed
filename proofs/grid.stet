// What Grid.new builds.

part of grid

pub spec fn Grid.shape(self) -> Shape {
  Shape {
    frames: @planar.frames,
    width: @planar.sample.width,
    covered: @interleaved.channels * @interleaved.sample.width / @planar.sample.width,
    tracks: @planar.channels,
    tile_frames: @tile_frames,
    part_rounds: @part_rounds,
  }
}

pub spec fn Grid.is_sound(self) -> Bool {
  @shape().is_valid()
    and @interleaved.frames == @planar.frames
    and @interleaved.channels * @interleaved.sample.width == @shape().covered * @shape().width
    and are_links(@links, @interleaved.channels, @planar.channels)
    and if @part_rounds > 0 { @regions.size == held_area and @has_sound_regions() }
}

// No channel or track has two links.
pub spec fn are_links(links: [Link], channels: Int, tracks: Int) -> Bool {
  every i, link in links {
    link.channel < channels and link.track < tracks and every j in 0..i {
      links[j].channel != link.channel and links[j].track != link.track
    }
  }
}

spec fn lists_links(channels: [Size?], links: [Link]) -> Bool {
  (every link in links {
    link.track < channels.size and channels[link.track] == link.channel
  })
    and every track, linked in channels {
      if linked is some(channel) {
        any link in links { link.track == track and link.channel == channel }
      }
    }
}

spec fn Grid.has_sound_regions(self) -> Bool {
  every number, region in @regions {
    region.number == number
      and is_laid_out(@shape(), region, number)
      and has_lanes(region, @links)
      and region.first_held
        == if number == 0 { 0 } else { @regions[number - 1].first_held + @regions[number - 1].held }
  }
}

// The number of a round's blocks that are parked before it has finished with the region's own tile.
spec fn early(region: Region, number: Int) -> Int {
  if 0 <= number < quarters { region.quarter_bounds.get(number + 1) else 0 } else { 0 }
}

spec fn is_laid_out(shape: Shape, region: Region, number: Int) -> Bool {
  opaque

  shape.has_rounds()
    and region.first_lane == shape.first_lane(number)
    and region.lane_count == shape.lane_count(number)
    and region.lanes.size <= region.lane_count
    and region.stride == (if number < quarters { region.lane_count } else { region.lanes.size })
    and region.rounds_start == shape.rounds_start(number)
    and region.lag == early(region, number) + shape.drift(region.stride)
    and region.held
      == shape.held(region.stride, region.lag, region.rounds_start - shape.start(number))
}

// The region lists each of its lanes that has a link, once.
spec fn has_lanes(region: Region, links: [Link]) -> Bool {
  opaque

  (first, end) = (region.first_lane, region.first_lane + region.lane_count)
  region.quarter_bounds.size == quarters + 1
    and are_in_quarters(region.lanes, region.quarter_bounds)
    and are_distinct(region.lanes)
    and (every lane in region.lanes {
      first <= lane.number < end and any link in links {
        link.track == lane.number / quarters and link.channel == lane.channel
      }
    })
    and every number in first..end {
      if any link in links { link.track == number / quarters } { is_listed(region.lanes, number) }
    }
}

spec fn is_listed(lanes: [Lane], number: Int) -> Bool {
  any lane in lanes { lane.number == number }
}

spec fn are_distinct(lanes: [Lane]) -> Bool {
  every i, lane in lanes {
    every j in 0..i { lanes[j].number != lane.number }
  }
}

spec fn are_in_quarters(lanes: [Lane], bounds: [Int]) -> Bool {
  bounds.size > 0
    and bounds[0] == 0
    and bounds[bounds.size - 1] == lanes.size
    and (every i in 1..bounds.size { bounds[i - 1] <= bounds[i] })
    and every position, lane in lanes {
      lane.number % quarters + 1 < bounds.size
        and bounds[lane.number % quarters] <= position < bounds[lane.number % quarters + 1]
    }
}

// The list has the kept lanes of the earlier quarters, and those of this one that are before next.
spec fn are_kept_lanes(
  lanes: [Lane],
  first: Int,
  end: Int,
  channels: [Size?],
  quarter: Int,
  next: Int,
) -> Bool {
  are_distinct(lanes)
    and (every lane in lanes {
      first <= lane.number < min(end, quarters * channels.size)
        and channels[lane.number / quarters] == lane.channel
        and is_before(lane.number, quarter, next)
    })
    and every number in max(first, 0)..min(end, quarters * channels.size) {
      if channels[number / quarters] is not none and is_before(number, quarter, next) {
        is_listed(lanes, number)
      }
    }
}

spec fn is_before(number: Int, quarter: Int, next: Int) -> Bool {
  number % quarters < quarter or (number % quarters == quarter and number < next)
}

proof fn lanes_are_counted(lanes: [Lane], first: Int, end: Int) {
  require first <= end, are_distinct(lanes), every lane in lanes { first <= lane.number < end }
  claim lanes.size <= end - first
  claim if lanes.size == end - first {
    every number in first..end { is_listed(lanes, number) }
  }

  pigeonhole_in_range(lanes, lane => lane.number, first, end)
}

// The last region so far ends where the next one starts, and hasn't held more than fits before
// that.
proof fn regions_are_in_order(grid: Grid, count: Int) {
  require grid.shape().has_rounds(),
    grid.has_sound_regions(),
    0 < count <= min(grid.regions.size, held_area)

  spec (shape, last) = (grid.shape(), grid.regions[count - 1])
  claim last.first_lane + last.lane_count == shape.first_lane(count)
  claim last.first_held + last.held
    <= (last.first_held + last.held) * shape.block_size()
    <= shape.start(count)
    <= 1 << 48

  if count > 1 { regions_are_in_order(grid, count - 1) }
  shape.region_is_inside(count - 1)
  unfold is_laid_out(shape, last, count - 1)
  product_grows(shape.part_rounds, last.stride, shape.rounds(), last.lane_count)
  mul_monotonic(last.held, shape.rounds() * last.lane_count, shape.block_size())
}
