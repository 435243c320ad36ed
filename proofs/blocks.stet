// Follows one block, which is named by its part, its channel and its tile's time. A part's tiles
// have the times from 0 up, in the order that they're separated.

part of grid

pub spec fn Tile.time(self) -> Int { @round * quarters + @quarter }
pub spec fn Grid.end_time(self) -> Int { @part_rounds * quarters }

pub spec fn Grid.has_tile(self, tile: Tile) -> Bool {
  @has_rounds() and tile.part < parts and tile.round < @part_rounds and tile.quarter < quarters
}

pub spec fn Grid.is_kept(self, channel: Int) -> Bool {
  opaque

  any link in @links { link.channel == channel }
}

pub spec fn Grid.track_of(self, channel: Int) -> Int {
  opaque

  @links.first_where(link => link.channel == channel)?.track else 0
}

pub proof fn Grid.link_is_kept(self, number: Int) {
  require @is_sound(), 0 <= number < @links.size
  claim @is_kept(@links[number].channel)
    and @track_of(@links[number].channel) == @links[number].track
}

pub proof fn Grid.kept_is_linked(self, channel: Int) {
  require @is_sound(), @is_kept(channel)
  claim any link in @links { link.channel == channel and link.track == @track_of(channel) }
  claim 0 <= channel < @interleaved.channels and 0 <= @track_of(channel) < @planar.channels
}

pub spec fn Grid.lane_of(self, channel: Int, time: Int) -> Int {
  @track_of(channel) * quarters + time % quarters
}

pub spec fn Grid.region_of(self, lane: Int) -> Int {
  opaque

  claim 0 <= result < held_area
  claim result == 0 or @shape().first_lane(result) <= lane
  claim result == held_area - 1 or lane < @shape().first_lane(result + 1)

  for region in 0..held_area - 1 {
    if lane < @shape().first_lane(region + 1) { return region }
  }

  held_area - 1
}

// A lane's position in a region's list, or -1 if it isn't there.
pub spec fn Grid.position_in(self, region: Int, lane: Int) -> Int {
  opaque

  lanes = @regions.get(region)?.lanes else return -1
  if lanes.find_where(each => each.number == lane) is some(position) { position } else { -1 }
}

proof fn Grid.position_is_found(self, region: Int, lane: Int) {
  require @has_rounds(), 0 <= region < held_area

  spec (lanes, position) = (@regions[region].lanes, @position_in(region, lane))
  claim -1 <= position < lanes.size and (position == -1 or lanes[position].number == lane)
  claim every i, each in lanes {
    if each.number == lane { position == i }
  }
}

pub spec fn Grid.turn_of(self, part: Int, channel: Int, time: Int) -> Turn {
  opaque

  claim result.part == part and result.region == @region_of(@lane_of(channel, time))

  lane = @lane_of(channel, time)
  region = @region_of(lane)
  stride = @regions.get(region)?.stride else 0
  Turn { region, part, number: time / quarters * stride + @position_in(region, lane) }
}

pub spec fn Grid.has_block(self, part: Int, channel: Int, time: Int) -> Bool {
  0 <= part < parts and @is_kept(channel) and 0 <= time < @end_time()
}

proof fn Grid.block_is_listed(self, channel: Int, time: Int) {
  require @has_rounds(), @is_kept(channel), 0 <= time

  spec lane = @lane_of(channel, time)
  spec (region, position) = (@regions[@region_of(lane)], @position_in(@region_of(lane), lane))
  claim region.quarter_bounds.size == quarters + 1
    and region.first_lane <= lane < region.first_lane + region.lane_count
  claim region.quarter_bounds[time % quarters]
    <= position
    < region.quarter_bounds[time % quarters + 1]
    <= region.lanes.size
  claim region.lanes[position].number == lane and region.lanes[position].channel == channel

  @kept_is_linked(channel)
  @region_is_sound(@region_of(lane))
  unfold has_lanes(region, @links)
  prove lane / quarters == @track_of(channel) and lane % quarters == time % quarters
}

proof fn Grid.lane_has_block(self, number: Int, position: Int, time: Int) {
  require @has_rounds(), 0 <= number < held_area, 0 <= time

  spec region = @regions[number]

  require region.quarter_bounds.size == quarters + 1
  require region.quarter_bounds[time % quarters]
    <= position
    < region.quarter_bounds[time % quarters + 1]

  claim position < region.lanes.size and @is_kept(region.lanes[position].channel)
  claim @lane_of(region.lanes[position].channel, time) == region.lanes[position].number
  claim @region_of(region.lanes[position].number) == number
    and @position_in(number, region.lanes[position].number) == position

  @region_is_sound(number)
  lane = region.lanes[position]
  prove lane.number % quarters == time % quarters

  unfold has_lanes(region, @links)

  found = @region_of(lane.number)
  if found < number { @shape().regions_are_apart(found + 1, number) }
}

// How many of an area's bytes are free for blocks at a time. In a region that has tiles, it's those
// of the tiles that have been read.
pub spec fn Grid.room(self, area: Int, time: Int) -> Int {
  opaque

  if area < quarters {
    (time + quarters - 1 - area) / quarters * @shape().tile_size()
  } else {
    @area_size(area)
  }
}

pub proof fn Grid.room_grows(self, area: Int, earlier: Int, later: Int) {
  require @has_rounds(), 0 <= area <= held_area, 0 <= earlier <= later <= @end_time()
  claim 0 <= @room(area, earlier) <= @room(area, later) <= @area_size(area)

  @region_is_sound(min(area, held_area - 1))
  if area < quarters {
    (a, b) = ((earlier + quarters - 1 - area) / quarters, (later + quarters - 1 - area) / quarters)
    mul_monotonic(b, @part_rounds, @shape().tile_size())
  }
}

// A block never overwrites a tile that hasn't been read.
pub proof fn Grid.block_is_safe(self, part: Int, channel: Int, time: Int) {
  require @has_rounds(), @has_block(part, channel, time)

  spec turn = @turn_of(part, channel, time)
  claim @has_turn(turn)
    and 0 <= @offset_of(turn) <= @room(@area_of(turn), time) - @shape().block_size()

  (region, round) = (@regions[turn.region], time / quarters)
  position = @position_in(turn.region, @lane_of(channel, time))
  @block_is_listed(channel, time)
  @region_is_sound(turn.region)
  cell_is_inside(@part_rounds, region.stride, 1, round, position)
  @turn_is_placed(turn)
  if @area_of(turn) < quarters {
    tiles = (time + quarters - 1 - turn.region) / quarters

    // A region that comes before the tile's own has had one more tile read.
    if time % quarters > turn.region { prove tiles == round + 1 }

    mul_monotonic(
      turn.number + 1 - early(region, turn.region),
      tiles * region.stride,
      @shape().block_size(),
    )
  }
}

pub proof fn Grid.blocks_are_apart(
  self,
  part: Int,
  channel: Int,
  time: Int,
  other: Int,
  other_time: Int,
) {
  require @has_rounds(), @has_block(part, channel, time), @has_block(part, other, other_time)
  require channel != other or time != other_time

  spec (a, b) = (@turn_of(part, channel, time), @turn_of(part, other, other_time))
  claim if @area_of(a) == @area_of(b) {
    (@offset_of(a) - @offset_of(b)).abs() >= @shape().block_size()
  }

  @block_is_safe(part, channel, time)
  @block_is_safe(part, other, other_time)
  @block_is_listed(channel, time)
  @block_is_listed(other, other_time)
  @region_is_sound(a.region)
  if a.region == b.region {
    stride = @regions[a.region].stride
    index_splits(time / quarters, @position_in(a.region, @lane_of(channel, time)), stride)
    index_splits(other_time / quarters, @position_in(a.region, @lane_of(other, other_time)), stride)
  }

  @turns_are_apart(a, b)
}

// The list has one spot for each of a tile's blocks that's parked in an area.
pub spec fn Grid.are_spots(self, tile: Tile, area: Int, spots: [Spot]) -> Bool {
  @are_spots_before(tile, area, spots, held_area, 0)
}

// The same, for just the lanes that come before a position in a region's list.
spec fn Grid.are_spots_before(
  self,
  tile: Tile,
  area: Int,
  spots: [Spot],
  region: Int,
  position: Int,
) -> Bool {
  (every i, spot in spots {
    @is_parked_in(tile, spot.channel, area)
      and @comes_before(tile, spot.channel, region, position)
      and spot.offset == @offset_of(@turn_of(tile.part, spot.channel, tile.time()))
      and every j in 0..i { spots[j].channel != spot.channel }
  })
    and every channel: Size {
      if @is_parked_in(tile, channel, area) and @comes_before(tile, channel, region, position) {
        any spot in spots { spot.channel == channel }
      }
    }
}

pub spec fn Grid.is_parked_in(self, tile: Tile, channel: Int, area: Int) -> Bool {
  @is_kept(channel) and @area_of(@turn_of(tile.part, channel, tile.time())) == area
}

spec fn Grid.comes_before(self, tile: Tile, channel: Int, region: Int, position: Int) -> Bool {
  lane = @lane_of(channel, tile.time())
  @region_of(lane) < region
    or (@region_of(lane) == region and @position_in(region, lane) < position)
}

// A tile has no blocks in a region but those of its quarter's lanes.
proof fn Grid.blocks_are_in_quarter(self, tile: Tile, region: Int) {
  require @has_tile(tile), 0 <= region < held_area

  spec bounds = @regions[region].quarter_bounds
  claim bounds.size == quarters + 1
    and bounds[tile.quarter] <= bounds[tile.quarter + 1] <= @regions[region].lanes.size
  claim every channel: Size {
    if @is_kept(channel) and @region_of(@lane_of(channel, tile.time())) == region {
      bounds[tile.quarter]
        <= @position_in(region, @lane_of(channel, tile.time()))
        < bounds[tile.quarter + 1]
    }
  } by {
    @block_is_listed(channel, tile.time())
  }
}

proof fn Grid.region_is_finished(self, tile: Tile, area: Int, spots: [Spot], region: Int) {
  require @has_tile(tile),
    0 <= region < held_area,
    @regions[region].quarter_bounds.size == quarters + 1
  require @are_spots_before(
    tile,
    area,
    spots,
    region,
    @regions[region].quarter_bounds[tile.quarter + 1],
  )
  claim @are_spots_before(tile, area, spots, region + 1, 0)

  prove every channel: Size {
    if @is_kept(channel) {
      @comes_before(tile, channel, region + 1, 0)
        == @comes_before(tile, channel, region, @regions[region].quarter_bounds[tile.quarter + 1])
    }
  } by {
    @block_is_listed(channel, tile.time())
  }
}

// Some turns, from this one on, are in one area and lie side by side there.
spec fn Grid.are_side_by_side(self, turn: Turn, count: Int) -> Bool {
  every number in turn.number..turn.number + count {
    if number < @turns(turn.region) {
      @area_of(Turn { ..turn, number }) == @area_of(turn)
        and @offset_of(Turn { ..turn, number })
          == @offset_of(turn) + (number - turn.number) * @shape().block_size()
    }
  }
}

proof fn Grid.turns_are_side_by_side(self, turn: Turn, count: Int) {
  require @has_rounds(), @has_turn(turn)

  spec held = @regions[turn.region].held

  require count
    == if turn.number < held {
      held - turn.number
    } else {
      @shape().rounds() - @slot_of(turn) % @shape().rounds()
    }

  claim @are_side_by_side(turn, count)

  @turn_is_placed(turn)
  prove every number in turn.number..turn.number + count {
    if number < @turns(turn.region) {
      @offset_of(Turn { ..turn, number })
        == @offset_of(turn) + (number - turn.number) * @shape().block_size()
    }
  } by {
    later = Turn { ..turn, number }
    @turn_is_placed(later)
    unfold @parking_of(later)
    if turn.number >= held {
      @shape().slots_are_adjacent(turn.region, @slot_of(turn), number - turn.number)
    }
  }
}

proof fn Grid.spots_are_added(
  self,
  tile: Tile,
  area: Int,
  before: [Spot],
  after: [Spot],
  number: Int,
  position: Int,
  count: Int,
) {
  require @has_tile(tile), 0 <= number < held_area, 0 <= count

  spec region = @regions[number]
  spec turn = Turn {
    region: number,
    part: tile.part,
    number: tile.round * region.stride + position,
  }

  require region.quarter_bounds.size == quarters + 1, position + count <= region.lanes.size
  require region.quarter_bounds[tile.quarter]
    <= position
    <= region.quarter_bounds[tile.quarter + 1] - count
  require @are_spots_before(tile, area, before, number, position), @are_side_by_side(turn, count)
  require if area == @area_of(turn) {
    are_added(
      before,
      after,
      region.lanes[position..position + count],
      @offset_of(turn),
      @shape().block_size(),
    )
  } else {
    after == before
  }

  claim @are_spots_before(tile, area, after, number, position + count)

  time = tile.time()
  prove every i in position..position + count {
    @is_parked_in(tile, region.lanes[i].channel, @area_of(turn))
      and @region_of(@lane_of(region.lanes[i].channel, time)) == number
      and @position_in(number, @lane_of(region.lanes[i].channel, time)) == i
      and @offset_of(@turn_of(tile.part, region.lanes[i].channel, time))
        == @offset_of(turn) + (i - position) * @shape().block_size()
  } by {
    @lane_has_block(number, i, time)
    cell_is_inside(@part_rounds, region.stride, 1, tile.round, i)
    prove @turn_of(tile.part, region.lanes[i].channel, time)
      == Turn { ..turn, number: turn.number + i - position }
  }

  prove every channel: Size {
    if @is_parked_in(tile, channel, area)
        and @comes_before(tile, channel, number, position + count) {
      any spot in after { spot.channel == channel }
    }
  } by {
    if not @comes_before(tile, channel, number, position) {
      @block_is_listed(channel, time)
      i = @position_in(number, @lane_of(channel, time))
      prove region.lanes[i].channel == channel and area == @area_of(turn)
    }
  }
}

spec fn are_added(before: [Spot], after: [Spot], lanes: [Lane], offset: Int, size: Int) -> Bool {
  after.size == before.size + lanes.size
    and after[..before.size] == before
    and every i in before.size..after.size {
      after[i].channel == lanes[i - before.size].channel
        and after[i].offset == offset + (i - before.size) * size
    }
}

// Separating fills every track, and interleaving fills every channel.
pub spec fn Grid.suits(self, direction: Direction) -> Bool {
  match direction {
    :separating => @links.size == @planar.channels and every i, link in @links { link.track == i }
    :interleaving => @links.size == @interleaved.channels
      and every i, link in @links { link.channel == i }
  }
}

pub spec fn Grid.first_frame(self, part: Int, time: Int) -> Int {
  opaque

  @shape().quarter_start(time % quarters) + (part * @part_rounds + time / quarters) * @tile_frames
}

// Where a block is in the planar recording.
pub spec fn Grid.home_of(self, part: Int, channel: Int, time: Int) -> Int {
  opaque

  (@track_of(channel) * @planar.frames + @first_frame(part, time)) * @planar.sample.width
}

pub proof fn Grid.tile_is_in_quarter(self, part: Int, time: Int) {
  require @has_rounds(), 0 <= part < parts, 0 <= time < @end_time()

  spec (start, round) =
    (@shape().quarter_start(time % quarters), part * @part_rounds + time / quarters)
  claim 0 <= round < @shape().rounds()
  claim 0
    <= start
    <= @first_frame(part, time)
    <= start + @shape().rounds() * @tile_frames - @tile_frames
  claim start + @shape().rounds() * @tile_frames <= @planar.frames
}

pub proof fn Grid.home_is_inside(self, part: Int, channel: Int, time: Int) {
  require @has_rounds(), @has_block(part, channel, time)
  claim 0 <= @home_of(part, channel, time) <= @planar.size() - @shape().block_size()

  @kept_is_linked(channel)
  @tile_is_in_quarter(part, time)
}

// A tile is the first one in its region that hasn't been read, and its frames are what's there.
pub proof fn Grid.tile_is_placed(self, tile: Tile) {
  require @has_tile(tile)

  spec (area, size) = (tile.quarter, @shape().tile_size())
  claim @room(area, tile.time()) == tile.round * size
    and @room(area, tile.time() + 1) == tile.round * size + size
  claim @area_start(area, tile.part) + tile.round * size
    == @first_frame(tile.part, tile.time()) * @interleaved.frame_size()
  claim 0 <= @area_start(area, tile.part) <= @interleaved.size() - @area_size(area)

  @region_is_sound(area)
  prove tile.time() % quarters == area and tile.time() / quarters == tile.round
  unfold @first_frame(tile.part, tile.time())
  unfold @shape().rounds_start(area)
  multiply_both_sides(
    @interleaved.frame_size(),
    @shape().covered * @shape().width,
    @first_frame(tile.part, tile.time()),
  )
  prove @shape().start(quarters) == @interleaved.size()

  @shape().regions_are_apart(area + 1, quarters)
}

pub spec fn RaggedEnd.has(self, frame: Int) -> Bool { @start <= frame < @start + @frames }

spec fn Grid.quarter_of(self, frame: Int) -> Int {
  if frame < @shape().quarter_start(2) {
    if frame < @shape().quarter_start(1) { 0 } else { 1 }
  } else {
    if frame < @shape().quarter_start(3) { 2 } else { 3 }
  }
}

// The frame is in a tile, and not in a ragged end.
pub spec fn Grid.is_tiled(self, frame: Int) -> Bool {
  opaque

  @part_rounds > 0
    and frame - @shape().quarter_start(@quarter_of(frame)) < @shape().rounds() * @tile_frames
}

// The part and the time of a frame's tile.
pub spec fn Grid.tile_of(self, frame: Int) -> (Int, Int) {
  opaque

  round = (frame - @shape().quarter_start(@quarter_of(frame))) / @tile_frames
  (round / max(@part_rounds, 1), round % max(@part_rounds, 1) * quarters + @quarter_of(frame))
}

pub proof fn Grid.frame_is_in_tile(self, frame: Int) {
  require @has_rounds(), 0 <= frame, @is_tiled(frame)

  spec (part, time) = (@tile_of(frame).0, @tile_of(frame).1)
  claim 0 <= part < parts and 0 <= time < @end_time()
  claim 0 <= frame - @first_frame(part, time) < @tile_frames

  unfold @is_tiled(frame)
  unfold @first_frame(part, time)
  along = frame - @shape().quarter_start(@quarter_of(frame))
  quotient_bound(along, @tile_frames, @shape().rounds())
}
