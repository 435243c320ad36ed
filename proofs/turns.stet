// Where each block is parked, and why that's safe.

part of grid

// A place for one block, counting from the start of a part's share of a region.
pub spec data Turn { region: Int, part: Int, number: Int }

pub spec fn Grid.has_rounds(self) -> Bool { @is_sound() and @part_rounds > 0 }

pub spec fn Grid.has(self, region: Region) -> Bool {
  @has_rounds() and region.number < held_area and @regions[region.number] == region
}

pub spec fn Grid.turns(self, region: Int) -> Int {
  @part_rounds * (@regions.get(region)?.stride else 0)
}

pub spec fn Grid.has_turn(self, turn: Turn) -> Bool {
  0 <= turn.region < held_area and 0 <= turn.part < parts and 0 <= turn.number < @turns(turn.region)
}

// The size of one part's share of a region, or of the blocks that it holds.
pub spec fn Grid.area_size(self, area: Int) -> Int {
  opaque

  last = @regions.last() else return 0
  (if area == held_area { last.first_held + last.held } else { @turns(area) })
    * @shape().block_size()
}

// Where a part's share of a region starts in the buffer.
pub spec fn Grid.area_start(self, region: Int, part: Int) -> Int {
  @shape().rounds_start(region) + part * @area_size(region)
}

// The slot for a turn that counts from the start of the first part.
pub spec fn Grid.slot_for(self, region: Int, turn: Int) -> Int {
  opaque

  (turn - (@regions.get(region)?.lag else 0)).floor_mod(max(parts * @turns(region), 1))
}

pub spec fn Grid.slot_of(self, turn: Turn) -> Int {
  @slot_for(turn.region, turn.part * @turns(turn.region) + turn.number)
}

// The offset in the buffer of a turn's slot.
pub spec fn Grid.parking_of(self, turn: Turn) -> Int {
  opaque

  @shape().start(turn.region) + @shape().slot_offset(turn.region, @slot_of(turn))
}

// Where a turn's block is while the parts run: in which area, and at what offset there.
pub spec fn Grid.area_of(self, turn: Turn) -> Int {
  if turn.number < (@regions.get(turn.region)?.held else 0) { held_area } else { turn.region }
}

pub spec fn Grid.offset_of(self, turn: Turn) -> Int {
  opaque

  region = @regions.get(turn.region) else return 0
  if turn.number < region.held {
    return (region.first_held + turn.number) * @shape().block_size()
  }

  @parking_of(turn) - @area_start(turn.region, turn.part)
}

pub proof fn Grid.region_is_sound(self, number: Int) {
  require @has_rounds(), 0 <= number < held_area

  spec (shape, region) = (@shape(), @regions[number])
  claim shape.has_rounds()
    and region.number == number
    and region.rounds_start == shape.rounds_start(number)
  claim region.first_lane == shape.first_lane(number)
    and region.lane_count == shape.lane_count(number)
  claim region.lanes.size <= region.stride <= region.lane_count
    and region.stride == if number < quarters { shape.covered } else { region.lanes.size }
  claim region.quarter_bounds.size == quarters + 1
    and are_in_quarters(region.lanes, region.quarter_bounds)
  claim 0 <= region.first_lane
    and region.first_lane + region.lane_count
      == shape.first_lane(number + 1)
      <= shape.first_lane(held_area)
      <= 1 << 48
  claim region.held <= @turns(number)
    and 0 <= parts * @turns(number) <= region.lane_count * shape.rounds() <= 1 << 48
  claim @area_size(number) == @turns(number) * shape.block_size() and 0 <= @area_size(number)
  claim 0 <= shape.start(number) <= shape.rounds_start(number)
    and @area_start(number, parts) <= shape.start(number + 1) <= shape.size()

  unfold is_laid_out(shape, region, number)
  unfold has_lanes(region, @links)
  shape.region_is_inside(number)
  mul_monotonic(
    region.stride * shape.rounds(),
    region.lane_count * shape.rounds(),
    shape.block_size(),
  )
}

pub proof fn Grid.area_is_small(self, area: Int) {
  require @has_rounds(), 0 <= area <= held_area
  claim 0 <= @area_size(area) <= 1 << 48

  @region_is_sound(min(area, held_area - 1))
  regions_are_in_order(self, held_area)
}

// The parts of each region end before the next region's rounds start.
pub proof fn Grid.rounds_are_in_order(self) {
  require @has_rounds()
  claim @shape().rounds_start(0) == 0
  claim every area in 0..held_area {
    @has(@regions[area])
      and @regions[area].number == area
      and @regions[area].rounds_start == @shape().rounds_start(area)
      and 0 <= @area_size(area)
      and (area >= quarters or @area_size(area) == @area_size(0))
      and @area_start(area, parts)
        <= if area + 1 < held_area { @shape().rounds_start(area + 1) } else { @shape().size() }
  } by {
    @region_is_sound(0)
    @region_is_sound(area)
    @region_is_sound(min(area + 1, held_area - 1))
  }
}

// Each region's held blocks come after those of the regions before it.
proof fn Grid.held_are_in_order(self, earlier: Int, later: Int) {
  require @has_rounds(), 0 <= earlier < later < held_area
  decreases later
  claim @regions[earlier].first_held + @regions[earlier].held <= @regions[later].first_held

  if earlier + 1 < later { @held_are_in_order(earlier, later - 1) }
}

// A block that isn't held stays inside its part, and behind the tiles that haven't been read.
pub proof fn Grid.turn_is_placed(self, turn: Turn) {
  require @has_rounds(), @has_turn(turn)

  spec (shape, region, size) = (@shape(), @regions[turn.region], @shape().block_size())
  claim 0 <= @slot_of(turn) < parts * @turns(turn.region)
  claim 0 <= shape.start(turn.region) <= @parking_of(turn) <= shape.start(turn.region + 1) - size
  claim 0 <= @offset_of(turn) <= @area_size(@area_of(turn)) - size
  claim if turn.number >= region.held {
    @slot_of(turn) == turn.part * @turns(turn.region) + turn.number - region.lag
      and @parking_of(turn) == @area_start(turn.region, turn.part) + @offset_of(turn)
      and @offset_of(turn) + size <= (turn.number + 1 - early(region, turn.region)) * size
  }

  @region_is_sound(turn.region)
  first = turn.part * @turns(turn.region)
  prove 0 <= first <= (parts - 1) * @turns(turn.region)
  shape.slot_is_near(turn.region, @slot_of(turn), region.stride)
  if turn.number < region.held {
    if turn.region < held_area - 1 { @held_are_in_order(turn.region, held_area - 1) }
    last = @regions[held_area - 1]
    mul_monotonic(region.first_held + turn.number + 1, last.first_held + last.held, size)
  } else {
    unfold is_laid_out(shape, region, turn.region)
    gap = region.rounds_start - shape.start(turn.region)
    shape.held_is_enough(region.stride, region.lag, gap)
    division_is_unique(
      first + turn.number - region.lag,
      parts * @turns(turn.region),
      0,
      first + turn.number - region.lag,
    )
    multiply_both_sides(@slot_of(turn), first + turn.number - region.lag, size)
    mul_monotonic(region.held - region.lag, turn.number - region.lag, size)
    mul_monotonic(turn.number + 1 - early(region, turn.region), @turns(turn.region), size)
  }
}

// No two blocks are ever given the same bytes.
pub proof fn Grid.turns_are_apart(self, a: Turn, b: Turn) {
  require @has_rounds(), @has_turn(a), @has_turn(b), a != b

  spec size = @shape().block_size()
  claim (@parking_of(a) - @parking_of(b)).abs() >= size
  claim if a.part == b.part and @area_of(a) == @area_of(b) {
    (@offset_of(a) - @offset_of(b)).abs() >= size
  }

  if a.region < b.region or (a.region == b.region and @slot_of(a) <= @slot_of(b)) {
    @ordered_turns_are_apart(a, b)
  } else {
    @ordered_turns_are_apart(b, a)
  }
}

proof fn Grid.ordered_turns_are_apart(self, a: Turn, b: Turn) {
  require @has_rounds(), @has_turn(a), @has_turn(b), a != b
  require a.region < b.region or (a.region == b.region and @slot_of(a) <= @slot_of(b))

  spec size = @shape().block_size()
  claim @parking_of(a) + size <= @parking_of(b)
  claim if a.part == b.part and @area_of(a) == @area_of(b) {
    (@offset_of(a) - @offset_of(b)).abs() >= size
  }

  @turn_is_placed(a)
  @turn_is_placed(b)
  if a.region < b.region {
    @shape().regions_are_apart(a.region + 1, b.region)
    @held_are_in_order(a.region, b.region)
  } else {
    turns = @turns(a.region)
    index_splits(a.part, a.number, turns)
    index_splits(b.part, b.number, turns)
    @slot_leads_back(a.region, a.part * turns + a.number)
    @slot_leads_back(b.region, b.part * turns + b.number)
    @shape().slots_are_apart(a.region, @slot_of(a), @slot_of(b))
  }

  if @area_of(a) == held_area and @area_of(b) == held_area {
    (i, j) = (@regions[a.region].first_held + a.number, @regions[b.region].first_held + b.number)
    if i != j { mul_monotonic(min(i, j) + 1, max(i, j), size) }
  }
}

// The turn whose block is parked in a slot.
spec fn Grid.turn_in(self, region: Int, slot: Int) -> Int {
  opaque

  (slot + (@regions.get(region)?.lag else 0)) % max(parts * @turns(region), 1)
}

proof fn Grid.slot_leads_back(self, region: Int, number: Int) {
  require @has_rounds(), 0 <= region < held_area

  spec (count, lag) = (parts * @turns(region), @regions[region].lag)

  require 0 <= number < count

  claim 0 <= @slot_for(region, number) < count
    and @turn_in(region, @slot_for(region, number)) == number
  claim 0 <= @turn_in(region, number) < count
    and @slot_for(region, @turn_in(region, number)) == number

  rotation_is_undone(number, lag, count)
}

proof fn rotation_is_undone(number: Int, lag: Int, count: Int) {
  require 0 <= number < count, 0 <= lag
  claim ((number - lag).floor_mod(count) + lag) % count == number
  claim ((number + lag) % count - lag).floor_mod(count) == number
}
