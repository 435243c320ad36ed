// The arithmetic of a grid's lanes and slots, in exact numbers. grid.stet explains the terms.

// width is that of a planar sample, and covered is how many of those take up an interleaved frame.
pub spec data Shape {
  frames: Int,
  width: Int,
  covered: Int,
  tracks: Int,
  tile_frames: Int,
  part_rounds: Int,
}

pub spec fn Shape.is_valid(self) -> Bool {
  0 < @frames
    and 2 <= @width <= 8
    and 0 < @covered
    and 0 < @tracks
    and 0 < @tile_frames
    and 0 <= @part_rounds
    and 16 * @part_rounds * @tile_frames
      <= max(@frames - 3, 0)
      < 16 * (@part_rounds + 1) * @tile_frames
    and @size() <= 1 << 48
}

pub spec fn Shape.has_rounds(self) -> Bool { @is_valid() and @part_rounds > 0 }

// The size of the larger of the two recordings.
pub spec fn Shape.size(self) -> Int { max(@covered, @tracks) * @frames * @width }

pub spec fn Shape.block_size(self) -> Int { @tile_frames * @width }
pub spec fn Shape.tile_size(self) -> Int { @covered * @block_size() }
pub spec fn Shape.rounds(self) -> Int { 4 * @part_rounds }
pub spec fn Shape.quarter_start(self, quarter: Int) -> Int { (quarter * @frames + 3) / 4 }

// The most frames that a quarter has beyond its tiles.
pub spec fn Shape.leftover(self) -> Int { (@frames + 3) / 4 - @rounds() * @tile_frames }

pub spec fn Shape.lane_start(self, lane: Int) -> Int {
  opaque

  @quarter_start(lane) * @width
}

pub spec fn Shape.lane_count(self, region: Int) -> Int {
  if region < 4 { @covered } else { max(@tracks - @covered, 0) }
}

pub spec fn Shape.first_lane(self, region: Int) -> Int {
  if region <= 4 { region * @covered } else { 4 * @covered + (region - 4) * @lane_count(4) }
}

pub spec fn Shape.start(self, region: Int) -> Int { @lane_start(@first_lane(region)) }

pub spec fn Shape.rounds_start(self, region: Int) -> Int {
  opaque

  if region < 4 { @quarter_start(region) * @covered * @width } else { @start(region) }
}

// The most slots that leftover frames can push a block ahead of the tiles.
pub spec fn Shape.drift(self, stride: Int) -> Int {
  opaque

  (max(stride - 1, 0) * @leftover()).ceil_div(max(@tile_frames, 1))
}

pub spec fn Shape.held(self, stride: Int, lag: Int, gap: Int) -> Int {
  opaque

  claim result <= @part_rounds * stride

  min(lag + gap.ceil_div(max(@block_size(), 1)), @part_rounds * stride)
}

// A slot's offset from the start of its region.
pub spec fn Shape.slot_offset(self, region: Int, slot: Int) -> Int {
  opaque

  if @part_rounds <= 0 { return 0 }
  @lane_start(@first_lane(region) + slot / @rounds())
    - @start(region)
    + slot % @rounds() * @block_size()
}

// Each lane has room for a block from every round, and for at most the leftover frames beside.
pub proof fn Shape.lanes_are_spaced(self, first: Int, count: Int) {
  require @has_rounds(), 0 <= first, 0 <= count

  spec distance = @lane_start(first + count) - @lane_start(first)
  claim 0 <= count * @rounds() * @block_size() <= distance
  claim distance <= count * @rounds() * @block_size() + count * @leftover() * @width

  frames = @quarter_start(first + count) - @quarter_start(first)
  prove count * @rounds() * @tile_frames <= frames <= count * ((@frames + 3) / 4)
}

pub proof fn Shape.lane_is_inside(self, lane: Int) {
  require @has_rounds(), 0 <= lane <= @first_lane(8)
  claim 0 <= @lane_start(lane) <= @size() and 0 <= lane * @frames <= 1 << 50 and lane <= 1 << 48
}

// A region lies inside the buffer, and its rounds lie inside it.
pub proof fn Shape.region_is_inside(self, region: Int) {
  require @has_rounds(), 0 <= region < 8

  spec count = @lane_count(region)
  claim @first_lane(region + 1) == @first_lane(region) + count
    and 0 <= @first_lane(region)
    and @first_lane(region + 1) <= @first_lane(8) <= 1 << 48

  claim 0
    <= @start(region)
    <= @rounds_start(region)
    <= @start(region + 1) - count * @rounds() * @block_size()
  claim @start(region + 1) <= @size()
    and 0 <= count * @rounds() <= count * @rounds() * @block_size()
  claim @rounds_start(region) - @start(region) <= count * @width
  claim 0 <= @leftover() <= 5 * @tile_frames and 0 <= count * @leftover() <= 1 << 48
  claim 0 < @block_size() <= @tile_size() <= @rounds() * @tile_size() <= @size()
    and @rounds() <= @frames <= 1 << 48

  @lane_is_inside(@first_lane(region))
  @lane_is_inside(@first_lane(region + 1))
  @lane_is_inside(@first_lane(8))
  @lanes_are_spaced(@first_lane(region), count)
  @lanes_are_spaced(0, @covered)
  @lane_is_inside(@covered)
  if region < 4 { @quarter_is_inside(region) }
}

proof fn Shape.quarter_is_inside(self, quarter: Int) {
  require @has_rounds(), 0 <= quarter < 4

  spec start = @quarter_start(quarter) * @covered * @width
  claim start - @covered * @width <= @lane_start(quarter * @covered) <= start
  claim start + @covered * @rounds() * @block_size() <= @lane_start(quarter * @covered + @covered)

  (frame, tiled) = (@quarter_start(quarter), @rounds() * @tile_frames)
  mul_monotonic(quarter * @frames, 4 * frame, @covered)
  mul_monotonic((frame + tiled) * @covered, @quarter_start(quarter * @covered + @covered), @width)
}

// A slot is a little further on than it would be if no lane had leftover frames.
pub proof fn Shape.slot_is_near(self, region: Int, slot: Int, lanes: Int) {
  require @has_rounds(),
    0 <= region < 8,
    lanes <= @lane_count(region),
    0 <= slot < lanes * @rounds()

  spec offset = @slot_offset(region, slot)
  claim 0 <= slot / @rounds() < lanes
  claim 0
    <= slot * @block_size()
    <= offset
    <= slot * @block_size() + (lanes - 1) * @leftover() * @width
  claim @start(region) + offset + @block_size() <= @start(region + 1)

  lane = slot / @rounds()
  @lanes_are_spaced(@first_lane(region), lane)
  @lanes_are_spaced(@first_lane(region) + lane, 1)
  @lanes_are_spaced(@first_lane(region) + lane + 1, @lane_count(region) - lane - 1)
  mul_monotonic(lane, lanes - 1, @leftover() * @width)
  mul_monotonic(slot % @rounds() + 1, @rounds(), @block_size())
}

pub proof fn Shape.slots_are_apart(self, region: Int, earlier: Int, later: Int) {
  require @has_rounds(), 0 <= region < 8, 0 <= earlier < later
  claim @slot_offset(region, earlier) + @block_size() <= @slot_offset(region, later)

  (lane, later_lane) = (earlier / @rounds(), later / @rounds())
  if lane != later_lane {
    @lanes_are_spaced(@first_lane(region) + lane, 1)
    @lanes_are_spaced(@first_lane(region) + lane + 1, later_lane - lane - 1)
  }
}

// The slots of one lane lie side by side.
pub proof fn Shape.slots_are_adjacent(self, region: Int, slot: Int, step: Int) {
  require @has_rounds(), 0 <= slot, 0 <= step < @rounds() - slot % @rounds()
  claim @slot_offset(region, slot + step) == @slot_offset(region, slot) + step * @block_size()
}

pub proof fn Shape.regions_are_apart(self, earlier: Int, later: Int) {
  require @has_rounds(), 0 <= earlier <= later <= 8
  claim @first_lane(earlier) <= @first_lane(later) and @start(earlier) <= @start(later)
}

// Unless every block is held, those that aren't have cleared the gap, and lag by at least the
// drift.
pub proof fn Shape.held_is_enough(self, stride: Int, lag: Int, gap: Int) {
  require @has_rounds(), 0 < stride, 0 <= gap, @held(stride, lag, gap) < @part_rounds * stride
  claim lag <= @held(stride, lag, gap) and gap <= (@held(stride, lag, gap) - lag) * @block_size()
  claim (stride - 1) * @leftover() * @width <= @drift(stride) * @block_size()

  unfold @held(stride, lag, gap)
  mul_monotonic((stride - 1) * @leftover(), @drift(stride) * @tile_frames, @width)
}
