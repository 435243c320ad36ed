// Says where each block of a recording is, before and after it's moved.
//
// A tile is a run of frames, and a block is a tile's length of one track. A lane is a quarter of a
// track. It's divided into slots of one block each, and a few samples are left over. Those frames
// are the ragged ends, which are saved before anything moves and written afterward.
//
// A core can only be lent a few ranges of the buffer, so cycles that wandered all over it would
// have to run on one. The buffer is therefore divided into regions, and each block is parked in the
// region that has its place in the planar layout. No cycle then leaves its region.
//
// The first four regions are the quarters of the interleaved recording. A round takes one tile from
// each, and the blocks of all four tiles are parked where earlier tiles were. Four more regions
// share the rest of the planar recording, and are empty unless it's the larger one.
//
// The rounds are shared out among parts, which run side by side. A part's first few blocks belong
// in the bytes of the part before it, so they're held outside the buffer while the parts run.

part proofs/grid, proofs/turns, proofs/blocks, proofs/parking, proofs/memory

import ./cycles { Slots }
import ./model { cell_is_inside }
import ./proofs/shape { Shape }
import ./recordings { Recording }
import ./samples { Spot }

pub const quarters = 4

// Each part holds a few tiles of blocks, and a few cores are enough to keep memory busy.
pub const parts = 4

// The number that stands for the held blocks, after those of the regions.
pub const held_area = 2 * quarters

// A tile's bytes are overwritten a few tiles after they're read, and with tiles of this size
// they're still in the second-level cache. But blocks outside these bounds move more slowly, or no
// faster.
const good_tile_size = 128 * 1024
const min_block_size = 1536
const max_block_size = 32 * 1024

// The number of tile lengths that are tried, to find one that leaves short ragged ends.
const lengths_tried = 64

// A grid sets aside some tiles of at least a frame each, and has lists with an item for each
// channel. So it's only given more channels than this if there are at least as many frames.
pub const many_channels = 8192

pub spec fn suits_a_grid(recording: Recording) -> Bool {
  recording.channels <= max(recording.frames, many_channels)
}

// The most tiles that the held blocks and the ragged ends come to. It's usually about a tenth of
// this.
pub const max_held_tiles = 192
pub const max_ragged_tiles = 20

pub type Count = Size where it > 0

// An interleaved channel and a planar track that have the same samples.
pub data Link { channel: Size, track: Size }

pub data RaggedEnd { start: Size, frames: Size }

// The round counts from the start of the part.
pub data Tile { part: Size, round: Size, quarter: Size }

// The order in which a tile is lent the areas: its own region, the next three going around, and
// then the rest.
pub fn Tile.area(self, position: Int) -> Int {
  if 0 <= position < quarters { (@quarter + position) % quarters } else { position }
}

pub type Direction = separating | interleaving

// A lane that has kept samples. Its number counts from the start of the planar recording.
pub data Lane { number: Size, channel: Size }

// Each round takes up stride slots of a region, with a block of each lane at the front of them.
pub data Region {
  number: Size,
  first_lane: Size,
  lane_count: Size,
  lanes: List<Lane>,           // These are in the order of their quarters.
  quarter_bounds: List<Size>,  // Where each quarter's lanes begin in that list, and its end.
  stride: Size,
  rounds_start: Size,  // The offset in the buffer where the first part's bytes begin.
  lag: Size,           // The number of slots that the blocks stay behind, to keep off unread tiles.
  held: Size,          // The number of each part's slots that are held.
  first_held: Size,
}

// Blocks have the planar side's samples. A recording that's too short for any round has no regions.
pub data Grid {
  interleaved: Recording,
  planar: Recording,
  links: List<Link>,
  tile_frames: Count,
  part_rounds: Size,
  regions: List<Region>,
}

// The quarters of the interleaved recording have to end where lanes do.
pub fn lines_up(interleaved: Recording, planar: Recording) -> Bool {
  interleaved.frame_size() % planar.sample.width == 0
}

pub fn Grid.new(
  interleaved: Recording,
  planar: Recording,
  take links: List<Link>,
  tile_size: Count,
) -> Grid {
  require interleaved.frames == planar.frames, lines_up(interleaved, planar)
  proved require 0 < planar.frames, max(interleaved.size(), planar.size()) <= 1 << 48
  proved require are_links(links, interleaved.channels, planar.channels)
  proved require suits_a_grid(interleaved), suits_a_grid(planar)
  claim never panics
  claim result.interleaved == interleaved and result.planar == planar and result.links == links
  claim result.is_sound()
  claim result.tile_frames == 1 or result.tile_frames * interleaved.frame_size() <= tile_size

  // A quarter may start up to three quarters of a frame late, and its tiles can't leave its region.
  part_frames = max(planar.frames - (quarters - 1), 0) / quarters / parts
  covered = interleaved.frame_size() / planar.sample.width
  block_size = (good_tile_size / covered).clamp(min_block_size, max_block_size)
  longest = min(block_size / planar.sample.width, tile_size / interleaved.frame_size())
  tile_frames = tile_length(part_frames, max(longest, 1))
  part_rounds = part_frames / tile_frames
  var grid = Grid { interleaved, planar, links, tile_frames, part_rounds, regions: [] }
  if part_rounds == 0 { return grid }

  channels = linked_channels(grid.links, planar.channels)
  spec empty = grid
  for number in 0..held_area {
    invariant identical(grid, Grid { ..empty, regions: grid.regions })
      and grid.regions.size == number
    invariant grid.has_sound_regions()

    grid.add_region(
      if number < quarters { covered } else { max(planar.channels - covered, 0) },
      channels,
    )
  }

  grid
}

// Returns the channel that each track is linked to, if there is one.
fn linked_channels(links: [Link], tracks: Size) -> List<Size?> {
  proved require tracks <= 1 << 48, are_links(links, 1 << 56, tracks)
  claim never panics
  claim result.size == tracks and lists_links(result, links)

  var channels = List<Size?>.filled(tracks, none)
  for link in links { channels[link.track] = link.channel }

  channels
}

// Returns a length that isn't much under the longest, and that nearly divides the frames. What's
// left over pushes the slots ahead of the tiles, so more blocks have to be held, and more kept in
// the cache.
fn tile_length(frames: Size, longest: Count) -> Count {
  claim never panics
  claim result <= longest

  if frames < longest { return longest }

  var best = longest
  for length in reverse max(longest - lengths_tried, longest - longest / 4)..longest {
    if frames % length < frames % best { best = length }
  }

  best
}

fn Grid.add_region(edit self, lane_count: Size, channels: [Size?]) {
  spec shape = (old self).shape()
  proved require shape.has_rounds(), @has_sound_regions(), @regions.size < held_area
  proved require @interleaved.frame_size() == shape.covered * shape.width
  proved require lane_count == shape.lane_count(@regions.size)
  proved require channels.size == shape.tracks, lists_links(channels, @links)
  claim never panics
  claim identical(self, Grid { ..old self, regions: @regions })
    and @regions.size == old @regions.size + 1
  claim @has_sound_regions()

  number = @regions.size
  proof {
    shape.region_is_inside(number)
    if number > 0 { regions_are_in_order(self, number) }
  }

  (first_lane, first_held) = match @regions.last() {
    some(last) => (last.first_lane + last.lane_count, last.first_held + last.held)
    none => (0, 0)
  }

  (lanes, quarter_bounds) = kept_lanes(first_lane, first_lane + lane_count, channels)
  proof lanes_are_counted(lanes, first_lane, first_lane + lane_count)

  has_tiles = number < quarters
  stride = if has_tiles { lane_count } else { lanes.size }

  // These blocks are parked before the round has finished with this region's own tile.
  early = if has_tiles { quarter_bounds[number + 1] } else { 0 }

  rounds_start = @rounds_start(number, first_lane)
  (lag, held) = @lag_and_held(stride, early, rounds_start - @lane_start(first_lane))
  @regions.push(Region {
    number,
    first_lane,
    lane_count,
    lanes,
    quarter_bounds,
    stride,
    rounds_start,
    lag,
    held,
    first_held,
  })

  proof { unfold has_lanes(@regions[number], @links) }
}

fn Grid.rounds_start(self, region: Size, first_lane: Size) -> Size {
  spec shape = @shape()
  proved require shape.has_rounds(), region < held_area, first_lane == shape.first_lane(region)
  proved require @interleaved.frame_size() == shape.covered * shape.width
  claim never panics
  claim result == shape.rounds_start(region)

  proof shape.region_is_inside(region)
  if region < quarters {
    @quarter_start(region) * @interleaved.frame_size()
  } else {
    @lane_start(first_lane)
  }
}

// gap is the distance from the region's start to its rounds.
fn Grid.lag_and_held(self, stride: Size, early: Size, gap: Size) -> (Size, Size) {
  spec shape = @shape()
  proved require shape.has_rounds(),
    stride <= max(shape.covered, shape.tracks),
    early <= stride,
    gap <= 1 << 48
  claim never panics
  claim result.0 == early + shape.drift(stride) and result.1 == shape.held(stride, result.0, gap)

  proof {
    shape.region_is_inside(0)
    product_grows(
      max(stride - 1, 0),
      shape.leftover(),
      max(shape.covered, shape.tracks),
      shape.frames,
    )
    product_grows(stride, @part_rounds, max(shape.covered, shape.tracks), shape.frames)
    unfold shape.drift(stride)
  }

  // Each lane's leftover samples put the slots after them a little further ahead of the tiles.
  leftover = @planar.frames.ceil_div(quarters) - @rounds() * @tile_frames
  drift = (max(stride - 1, 0) * leftover).ceil_div(@tile_frames)
  prove drift == shape.drift(stride) and 0 <= drift <= 1 << 48
  (lag, gap_slots) = (early + drift, gap.ceil_div(@block_size()))
  prove gap_slots == gap.ceil_div(max(shape.block_size(), 1)) and 0 <= gap_slots <= gap
  (lag, min(lag + gap_slots, @part_rounds * stride))
}

// Returns the lanes in a range that have kept samples, and where each quarter's begin in that list.
fn kept_lanes(first_lane: Size, end_lane: Size, channels: [Size?]) -> (List<Lane>, List<Size>) {
  proved require first_lane <= end_lane <= first_lane + (1 << 48)
  claim never panics
  claim result.1.size == quarters + 1 and are_in_quarters(result.0, result.1)
  claim are_kept_lanes(result.0, first_lane, end_lane, channels, quarters, 0)

  var lanes = List<Lane>(), quarter_bounds: List<Size> = [0]
  for quarter in 0..quarters {
    invariant quarter_bounds.size == quarter + 1 and quarter_bounds[quarter] == lanes.size
    invariant are_in_quarters(lanes, quarter_bounds)

    first = first_lane + (quarter - first_lane).floor_mod(quarters)
    for lane in first..min(end_lane, quarters * channels.size) by quarters {
      invariant are_kept_lanes(lanes, first_lane, end_lane, channels, quarter, lane)

      if channels[lane / quarters] is some(channel) { lanes.push(Lane { number: lane, channel }) }
    }

    quarter_bounds.push(lanes.size)
  }

  (lanes, quarter_bounds)
}

pub fn Grid.tile_size(self) -> Size {
  proved require @has_rounds()
  claim never panics
  claim result == @shape().tile_size()

  proof @shape().region_is_inside(0)
  @tile_frames * @interleaved.frame_size()
}

pub fn Grid.block_size(self) -> Size {
  proved require @shape().has_rounds()
  claim never panics
  claim result == @shape().block_size()

  @tile_frames * @planar.sample.width
}

fn Grid.rounds(self) -> Size { parts * @part_rounds }

// The frame that a quarter starts at.
fn Grid.quarter_start(self, quarter: Size) -> Size {
  proved require quarter * @planar.frames <= 1 << 56
  claim never panics
  claim result == @shape().quarter_start(quarter)

  (quarter * @planar.frames).ceil_div(quarters)
}

// The offset in the buffer where a lane starts. Quarters just go on from one track to the next.
fn Grid.lane_start(self, lane: Size) -> Size {
  proved require @shape().has_rounds(), lane <= @shape().first_lane(held_area)
  claim never panics
  claim result == @shape().lane_start(lane)

  @quarter_start(lane) * @planar.sample.width
}

pub fn Grid.start(self, region: Region) -> Size {
  proved require @has(region)
  claim never panics
  claim result == @shape().start(region.number)

  proof @region_is_sound(region.number)
  @lane_start(region.first_lane)
}

pub fn Grid.end(self, region: Region) -> Size {
  proved require @has(region)
  claim never panics
  claim result == @shape().start(region.number + 1)

  proof @region_is_sound(region.number)
  @lane_start(region.first_lane + region.lane_count)
}

// The number of a region's bytes that each part has.
pub fn Grid.part_size(self, region: Region) -> Size {
  proved require @has(region)
  claim never panics
  claim result == @area_size(region.number)

  proof @region_is_sound(region.number)
  @part_rounds * region.stride * @block_size()
}

// The size of the blocks that one part holds.
pub fn Grid.held_size(self) -> Size {
  proved require @has_rounds()
  claim never panics
  claim result == @area_size(held_area) and result <= 1 << 48

  proof regions_are_in_order(self, held_area)
  last = @regions.last() else return 0
  (last.first_held + last.held) * @block_size()
}

// The number of frames that aren't in any tile.
pub fn Grid.ragged_frames(self) -> Size {
  proved require @is_sound()
  claim never panics

  @planar.frames - quarters * @rounds() * @tile_frames
}

pub fn Grid.ragged_ends(self) -> List<RaggedEnd> {
  proved require @is_sound()
  claim never panics
  claim result.sum(end => end.frames) == @ragged_frames()
  claim every end in result { end.start + end.frames <= @planar.frames }
  claim result.sum(end => end.frames) <= max_ragged_tiles * @tile_frames
  claim every frame in 0..@planar.frames {
    @is_tiled(frame) or any end in result { end.has(frame) }
  }

  if @part_rounds == 0 { return [RaggedEnd { start: 0, frames: @planar.frames }] }

  [@ragged_end(0), @ragged_end(1), @ragged_end(2), @ragged_end(3)]
}

fn Grid.ragged_end(self, quarter: Size) -> RaggedEnd {
  proved require @shape().has_rounds(), quarter < quarters
  claim never panics
  claim result.start == @shape().quarter_start(quarter) + @shape().rounds() * @tile_frames
  claim result.start + result.frames == @shape().quarter_start(quarter + 1)

  start = @quarter_start(quarter) + @rounds() * @tile_frames
  RaggedEnd { start, frames: @quarter_start(quarter + 1) - start }
}

// A region's slots are numbered from 0, lane by lane, and this offset is from the region's start.
pub fn Grid.slot_offset(self, region: Region, slot: Size) -> Size {
  proved require @has(region), slot < region.lane_count * @shape().rounds()
  claim never panics
  claim result == @shape().slot_offset(region.number, slot)

  proof {
    @region_is_sound(region.number)
    @shape().slot_is_near(region.number, slot, region.lane_count)
    unfold @shape().slot_offset(region.number, slot)
  }

  lane = region.first_lane + slot / @rounds()
  @lane_start(lane) - @start(region) + slot % @rounds() * @block_size()
}

// Blocks are parked in the first this many of a region's slots.
pub fn Grid.parking_slots(self, region: Region) -> Size {
  proved require @has(region)
  claim never panics
  claim result == parts * @turns(region.number)

  proof @region_is_sound(region.number)
  @rounds() * region.stride
}

// A block's turn is its round times the stride, plus its lane's position in the region's list. The
// first few turns have no slots behind them, and get the last ones.
fn Grid.parked_slot(self, region: Region, turn: Size) -> Size {
  proved require @has(region), turn < parts * @turns(region.number)
  claim never panics
  claim result == @slot_for(region.number, turn)

  (turn - region.lag).floor_mod(@parking_slots(region))
}

// Returns the planar slot of the block that's parked in a slot, if one is.
pub fn Grid.planar_slot(self, region: Region, parked: Size) -> Size? {
  proved require @has(region), parked < parts * @turns(region.number)
  claim never panics
  claim @planar_source(region.number, parked) == if result is some(slot) { Int(slot) } else { -1 }

  proof {
    @region_is_sound(region.number)
    @source_leads_back(:interleaving, region.number, parked)
    unfold @planar_source(region.number, parked)
    unfold @turn_in(region.number, parked)
    unfold has_lanes(region, @links)
  }

  turn = (parked + region.lag) % @parking_slots(region)
  lane = try region.lanes.get(turn % region.stride)
  (lane.number - region.first_lane) * @rounds() + turn / region.stride
}

// Returns the position in a region's list of each of its lanes that's there.
pub fn Grid.positions(self, region: Region) -> List<Size?> {
  proved require @has(region)
  claim never panics
  claim @are_positions(region, result)

  proof { unfold has_lanes(region, @links) }

  var positions = List<Size?>.filled(region.lane_count, none)
  for position, lane in region.lanes {
    invariant every done in 0..position {
      positions[region.lanes[done].number - region.first_lane] == done
    }

    invariant every i, found in positions {
      if found is some(done) {
        done < position and region.lanes[done].number == region.first_lane + i
      }
    }

    positions[lane.number - region.first_lane] = position
  }

  prove every i, found in positions {
    @position_in(region.number, region.first_lane + i)
      == if found is some(position) { Int(position) } else { -1 }
  } by {
    @position_is_found(region.number, region.first_lane + i)
  }

  positions
}

// Returns the slot where the block of a planar slot is parked, if it's kept.
pub fn Grid.parked_slot_of(self, region: Region, positions: [Size?], planar: Size) -> Size? {
  proved require @has(region),
    @are_positions(region, positions),
    planar < parts * @turns(region.number)
  claim never panics
  claim @parked_source(region.number, planar) == if result is some(slot) { Int(slot) } else { -1 }

  proof {
    @region_is_sound(region.number)
    quotient_bound(planar, @shape().rounds(), region.lane_count)
  }

  position = try positions[planar / @rounds()]
  proof @slots_are_paired(region.number, planar % @shape().rounds(), position)
  @parked_slot(region, planar % @rounds() * region.stride + position)
}

// Fills spots with those of a tile's blocks. It has a list for each region, and then held_area's.
// Their offsets are within one part's share of that area.
pub fn Grid.find_spots(self, tile: Tile, edit spots: [List<Spot>]) {
  proved require @has_tile(tile), spots.size == held_area + 1
  claim never panics
  claim every area, list in spots { @are_spots(tile, area, list) }

  for edit list in spots { list.clear() }
  proof @blocks_are_in_quarter(tile, 0)

  size = @block_size()
  for number, region in @regions {
    invariant every area, list in spots { @are_spots_before(tile, area, list, number, 0) }

    proof {
      @region_is_sound(number)
      @blocks_are_in_quarter(tile, number)
    }

    // Each pass takes as many blocks as lie side by side.
    var position = region.quarter_bounds[tile.quarter]
    end = region.quarter_bounds[tile.quarter + 1]
    while position < end {
      invariant every area, list in spots { @are_spots_before(tile, area, list, number, position) }

      proof cell_is_inside(@part_rounds, region.stride, 1, tile.round, position)
      (in_area, offset, room) = @place(region, tile.part, tile.round * region.stride + position)
      lanes = region.lanes[position..end].first_items(room)
      spec before = spots
      add_spots(edit spots[in_area], lanes, offset, size)
      prove every area, list in spots {
        @are_spots_before(tile, area, list, number, position + lanes.size)
      } by {
        @spots_are_added(tile, area, before[area], list, number, position, lanes.size)
      }

      position += lanes.size
    }

    prove every area, list in spots { @are_spots_before(tile, area, list, number + 1, 0) } by {
      @region_is_finished(tile, area, list, number)
    }
  }
}

// Returns a turn's area, its offset there, and the number of turns from it on that lie side by
// side.
inline fn Grid.place(self, region: Region, part: Size, number: Size) -> (Size, Size, Count) {
  spec turn = Turn { region: region.number, part, number }
  proved require @has(region), @has_turn(turn)
  claim never panics
  claim result.0 == @area_of(turn)
    and result.1 == @offset_of(turn)
    and @are_side_by_side(turn, result.2)
  claim result.1 <= 1 << 48 and result.2 * @shape().block_size() <= 1 << 48

  proof {
    @region_is_sound(region.number)
    @turn_is_placed(turn)
    @area_is_small(@area_of(turn))
    @shape().region_is_inside(region.number)
    unfold @offset_of(turn)
  }

  if number < region.held {
    proof @turns_are_side_by_side(turn, region.held - number)
    proof mul_monotonic(region.held - number, @turns(region.number), @shape().block_size())
    return (held_area, (region.first_held + number) * @block_size(), region.held - number)
  }

  slot = part * @part_rounds * region.stride + number - region.lag
  part_start = region.rounds_start - @start(region) + part * @part_size(region)
  room = @rounds() - slot % @rounds()
  proof @turns_are_side_by_side(turn, room)
  (region.number, @slot_offset(region, slot) - part_start, room)
}

inline fn add_spots(edit spots: List<Spot>, lanes: [Lane], offset: Size, size: Size) {
  proved require offset + lanes.size * size <= 1 << 56
  claim never panics
  claim are_added(old spots, spots, lanes, offset, size)

  for i, lane in lanes {
    spots.push(Spot { channel: lane.channel, offset: offset + i * size })
  }
}

// Returns a held block's offset in what its part holds, and its slot's offset in the buffer.
pub fn Grid.held_block(self, region: Region, part: Size, number: Size) -> (Size, Size) {
  spec turn = Turn { region: region.number, part, number }
  proved require @has(region), part < parts, number < region.held
  claim never panics
  claim @has_turn(turn) and result.0 == @offset_of(turn) and result.1 == @parking_of(turn)
  claim result.0 + @shape().block_size() <= @area_size(held_area)
  claim result.1 + @shape().block_size() <= @shape().size()

  proof {
    @region_is_sound(region.number)
    @turn_is_placed(turn)
    @area_is_small(held_area)
    cell_is_inside(parts, @turns(region.number), 1, part, number)
  }

  slot = @parked_slot(region, part * (@part_rounds * region.stride) + number)
  ((region.first_held + number) * @block_size(), @start(region) + @slot_offset(region, slot))
}
