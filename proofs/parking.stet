// Shows that the cycles take each parked block to its place in its track, and back.

part of grid

// The slot where the block of a planar slot is parked, or -1 if its lane isn't kept.
pub spec fn Grid.parked_source(self, region: Int, slot: Int) -> Int {
  opaque

  (rounds, stride) = (max(@shape().rounds(), 1), @regions.get(region)?.stride else 0)
  position = @position_in(region, @shape().first_lane(region) + slot / rounds)
  if position < 0 { -1 } else { @slot_for(region, slot % rounds * stride + position) }
}

// The planar slot of the block that's parked in a slot, or -1 if none is.
pub spec fn Grid.planar_source(self, number: Int, slot: Int) -> Int {
  opaque

  region = @regions.get(number) else return -1
  (turn, stride) = (@turn_in(number, slot), max(region.stride, 1))
  lane = region.lanes.get(turn % stride) else return -1
  (lane.number - region.first_lane) * @shape().rounds() + turn / stride
}

pub spec fn Grid.source(self, direction: Direction, region: Int, slot: Int) -> Int {
  if direction == :separating { @parked_source(region, slot) } else { @planar_source(region, slot) }
}

pub spec fn Grid.slots(self, direction: Direction, region: Int) -> Slots {
  Slots {
    size: @shape().block_size(),
    offsets: range_list(0, @shape().lane_count(region) * @shape().rounds())
      .map(slot => @shape().slot_offset(region, slot)),
    sources: range_list(0, parts * @turns(region)).map(slot => @source(direction, region, slot)),
  }
}

pub spec fn Grid.are_positions(self, region: Region, positions: [Size?]) -> Bool {
  positions.size == region.lane_count and every i, found in positions {
    @position_in(region.number, region.first_lane + i)
      == if found is some(position) { Int(position) } else { -1 }
  }
}

// A lane's block from one round has a parking slot and a planar slot, which lead to each other.
proof fn Grid.slots_are_paired(self, number: Int, round: Int, position: Int) {
  require @has_rounds(), 0 <= number < held_area

  spec (region, rounds) = (@regions[number], @shape().rounds())

  require 0 <= round < rounds, 0 <= position < region.lanes.size

  spec parked = @slot_for(number, round * region.stride + position)
  spec planar = (region.lanes[position].number - region.first_lane) * rounds + round
  claim 0 <= round * region.stride + position < parts * @turns(number)
  claim 0 <= parked < parts * @turns(number) and 0 <= planar < region.lane_count * rounds
  claim @parked_source(number, planar) == parked and @planar_source(number, parked) == planar

  lane = region.lanes[position].number
  @region_is_sound(number)
  prove region.first_lane <= lane < region.first_lane + region.lane_count by {
    unfold has_lanes(region, @links)
  }

  @position_is_found(number, lane)
  index_splits(round, position, region.stride)
  index_splits(lane - region.first_lane, round, rounds)
  @slot_leads_back(number, round * region.stride + position)
}

proof fn Grid.source_leads_back(self, direction: Direction, number: Int, slot: Int) {
  require @has_rounds(), 0 <= number < held_area, 0 <= slot < parts * @turns(number)

  spec (region, rounds, source) =
    (@regions[number], @shape().rounds(), @source(direction, number, slot))
  claim -1 <= source < region.lane_count * rounds
  claim if source >= 0 {
    slot
      == if direction == :separating {
        @planar_source(number, source)
      } else {
        @parked_source(number, source)
      }
  }

  claim if region.lanes.size == region.lane_count { source >= 0 }

  @region_is_sound(number)
  if direction == :separating {
    lane = region.first_lane + slot / rounds
    if @position_in(number, lane) >= 0 {
      @slots_are_paired(number, slot % rounds, @position_in(number, lane))
    }

    unfold has_lanes(region, @links)
    lanes_are_counted(region.lanes, region.first_lane, region.first_lane + region.lane_count)
    prove if region.lanes.size == region.lane_count { is_listed(region.lanes, lane) }
  } else {
    turn = @turn_in(number, slot)
    @slot_leads_back(number, slot)
    if turn % region.stride < region.lanes.size {
      @slots_are_paired(number, turn / region.stride, turn % region.stride)
    }
  }
}

// No two slots want the same block, and if every lane is kept, the moves are a permutation.
pub proof fn Grid.slots_fit(self, direction: Direction, number: Int) {
  require @has_rounds(), 0 <= number < held_area

  spec (shape, region, slots) = (@shape(), @regions[number], @slots(direction, number))
  claim slots.fit(shape.start(number + 1) - shape.start(number))
  claim if region.lanes.size == region.lane_count {
    every source in slots.sources { 0 <= source < slots.sources.size }
  }

  @region_is_sound(number)
  shape.region_is_inside(number)
  prove every slot, offset in slots.offsets {
    0 <= offset <= shape.start(number + 1) - shape.start(number) - slots.size
  } by {
    shape.slot_is_near(number, slot, region.lane_count)
  }

  prove every slot, offset in slots.offsets {
    every other in 0..slot { slots.offsets[other] + slots.size <= offset }
  } by {
    shape.slots_are_apart(number, other, slot)
  }

  prove every slot, source in slots.sources {
    -1 <= source < slots.offsets.size and if region.lanes.size == region.lane_count { source >= 0 }
  } by {
    @source_leads_back(direction, number, slot)
  }

  prove every slot, source in slots.sources {
    every other in 0..slot { source == -1 or slots.sources[other] != source }
  } by {
    @source_leads_back(direction, number, slot)
    @source_leads_back(direction, number, other)
  }
}

// A block's slot in the planar recording.
pub spec fn Grid.home_slot(self, part: Int, channel: Int, time: Int) -> Int {
  lane = @lane_of(channel, time)
  (lane - @shape().first_lane(@region_of(lane))) * @shape().rounds()
    + part * @part_rounds
    + time / quarters
}

// That slot is exactly where the block's frames are in its track, and the cycles move it there.
pub proof fn Grid.block_is_routed(self, direction: Direction, part: Int, channel: Int, time: Int) {
  require @has_rounds(), @suits(direction), @has_block(part, channel, time)

  spec (shape, turn, home) =
    (@shape(), @turn_of(part, channel, time), @home_slot(part, channel, time))
  spec (number, parked) = (turn.region, @slot_of(turn))
  claim 0 <= parked < parts * @turns(number)
    and 0 <= home < shape.lane_count(number) * shape.rounds()
  claim parts * @turns(number) <= shape.lane_count(number) * shape.rounds()
  claim if direction == :separating { home < parts * @turns(number) }
  claim @parked_source(number, home) == parked and @planar_source(number, parked) == home
  claim shape.start(number) + shape.slot_offset(number, parked) == @parking_of(turn) by {
    unfold @parking_of(turn)
  }

  claim shape.start(number) + shape.slot_offset(number, home) == @home_of(part, channel, time)

  (lane, round) = (@lane_of(channel, time), part * @part_rounds + time / quarters)
  @region_is_sound(number)
  @block_is_listed(channel, time)
  @kept_is_linked(channel)
  @tile_is_in_quarter(part, time)
  unfold @turn_of(part, channel, time)
  @slots_are_paired(number, round, @position_in(number, lane))
  prove parked == @slot_for(number, round * @regions[number].stride + @position_in(number, lane))
  if direction == :separating { @all_lanes_have_turns(number) }

  index_splits(lane - shape.first_lane(number), round, shape.rounds())
  unfold shape.slot_offset(number, home)
  unfold shape.lane_start(lane)
  unfold @home_of(part, channel, time)
  unfold @first_frame(part, time)
  prove shape.quarter_start(lane)
    == @track_of(channel) * shape.frames + shape.quarter_start(time % quarters)
  multiply_both_sides(
    shape.quarter_start(lane),
    @track_of(channel) * shape.frames + shape.quarter_start(time % quarters),
    shape.width,
  )
}

proof fn Grid.all_lanes_have_turns(self, number: Int) {
  require @has_rounds(), @suits(:separating), 0 <= number < held_area

  spec region = @regions[number]
  claim region.stride == region.lane_count

  if number >= quarters and region.lane_count > 0 {
    (first, end) = (region.first_lane, region.first_lane + region.lane_count)
    prove every lane in first..end { is_listed(region.lanes, lane) } by {
      prove @links[lane / quarters].track == lane / quarters
    }

    numbers = region.lanes.map(lane => Int(lane.number))
    prove every lane in range_list(first, end) { numbers.has(lane) } by {
      prove is_listed(region.lanes, lane)
    }

    pigeonhole(range_list(first, end), lane => lane, numbers)
  }
}
