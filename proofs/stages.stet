// Describes the whole buffer between the stages of a change of layout.

part of audio

pub spec fn Audio.has_room_to_hold(self, held: [List<u8>]) -> Bool {
  held.size == parts and every bytes in held { bytes.size == @grid.area_size(held_area) }
}

// A part's share of a region, or the blocks that it holds.
pub spec fn Audio.area_in(self, buffer: [u8], held: [List<u8>], part: Int, area: Int) -> [u8] {
  (start, size) = (@grid.area_start(area, part), @grid.area_size(area))
  if area == held_area and 0 <= part < held.size { return held[part] }
  if 0 <= start <= start + size <= buffer.size { buffer[start..][..size] } else { [] }
}

pub spec fn Audio.is_all_at(self, buffer: [u8], held: [List<u8>], time: Int) -> Bool {
  @has_room_to_hold(held) and @grid.shape().size() <= buffer.size and every part in 0..parts {
    every area in 0..held_area + 1 { @is_at(@area_in(buffer, held, part, area), part, area, time) }
  }
}

proof fn Audio.area_is_inside(self, buffer: [u8], held: [List<u8>], part: Int, area: Int) {
  require @grid.has_rounds(),
    @grid.shape().size() <= buffer.size,
    0 <= part < parts,
    0 <= area < held_area

  spec (start, size) = (@grid.shape().rounds_start(area), @grid.area_size(area))
  claim 0
    <= start
    <= start + part * size
    <= start + part * size + size
    <= start + parts * size
    <= buffer.size
  claim @area_in(buffer, held, part, area) == buffer[start..][part * size..][..size]

  @grid.region_is_sound(area)
  mul_monotonic(part + 1, parts, size)
}

// No part has started, or they've all finished.
pub proof fn Audio.parts_are_in_step(self, buffer: [u8], held: [List<u8>], done: Int) {
  require @grid.has_rounds(), @grid.shape().size() <= buffer.size, done == 0 or done == parts

  spec steps = if done == 0 { 0 } else { @grid.end_time() }
  claim (@buffer_is_done(buffer, done) and @held_are_done(held, done))
    == @is_all_at(buffer, held, @time_after(steps))

  prove every area in 0..held_area {
    0 <= @grid.shape().rounds_start(area) <= @grid.area_start(area, parts) <= buffer.size
  } by {
    @grid.region_is_sound(area)
  }

  if @is_all_at(buffer, held, @time_after(steps)) {
    prove every part, bytes in held { @has_taken(bytes, part, held_area, steps) } by {
      prove @is_at(@area_in(buffer, held, part, held_area), part, held_area, @time_after(steps))
      unfold @has_taken(bytes, part, held_area, steps)
    }

    prove every area in 0..held_area {
      every part in 0..parts {
        @has_taken(
          buffer[@grid.shape().rounds_start(area)..][part
            * @grid.area_size(area)..][..@grid.area_size(area)],
          part,
          area,
          steps,
        )
      }
    } by {
      @area_is_inside(buffer, held, part, area)
      unfold @has_taken(@area_in(buffer, held, part, area), part, area, steps)
      prove @has_taken(@area_in(buffer, held, part, area), part, area, steps)
    }
  } else if @buffer_is_done(buffer, done) and @held_are_done(held, done) {
    prove every part, bytes in held { bytes.size == @grid.area_size(held_area) } by {
      unfold @has_taken(bytes, part, held_area, steps)
    }

    prove every part in 0..parts {
      every area in 0..held_area + 1 {
        @is_at(@area_in(buffer, held, part, area), part, area, @time_after(steps))
      }
    } by {
      if area < held_area { @area_is_inside(buffer, held, part, area) }
      prove @has_taken(@area_in(buffer, held, part, area), part, area, steps)
      unfold @has_taken(@area_in(buffer, held, part, area), part, area, steps)
    }
  }
}

proof fn Audio.tiles_are_inside(self, part: Int, area: Int) {
  require @is_valid(), @grid.has_rounds(), 0 <= part < parts, 0 <= area < quarters
  claim 0 <= @grid.area_start(area, part) <= @frames.size - @grid.area_size(area)
  claim @grid.room(area, 0) == 0 by { unfold @grid.room(area, 0) }
  claim @grid.room(area, @grid.end_time()) == @grid.area_size(area)

  @grid.tile_is_placed(Tile { part, round: 0, quarter: area })
  @grid.region_is_sound(area)
  unfold @grid.room(area, @grid.end_time())
  prove (@grid.end_time() + quarters - 1 - area) / quarters == @grid.part_rounds
}

pub proof fn Audio.frames_are_at_start(self, buffer: [u8], held: [List<u8>]) {
  require @is_valid(), @grid.has_rounds(), @grid.shape().size() <= buffer.size
  require @has_room_to_hold(held), holds(buffer, 0, @frames, 0, @frames.size)
  claim every part in 0..parts {
    every area in 0..held_area + 1 { @is_at(@area_in(buffer, held, part, area), part, area, 0) }
  } by {
    if area < held_area { @area_is_inside(buffer, held, part, area) }
    if area < quarters { @tiles_are_inside(part, area) }
    @grid.room_grows(area, 0, 0)
    @grid.area_is_small(area)
    unfold @is_at(@area_in(buffer, held, part, area), part, area, 0)
  }
}

pub proof fn Audio.tile_is_whole(self, buffer: [u8], held: [List<u8>], part: Int, time: Int) {
  require @is_valid(),
    @grid.has_rounds(),
    @is_all_at(buffer, held, 0),
    0 <= part < parts,
    0 <= time < @grid.end_time()

  spec start = @grid.first_frame(part, time) * @grid.interleaved.frame_size()
  claim holds(buffer, start, @frames, start, @grid.tile_frames * @grid.interleaved.frame_size())

  area = time % quarters
  @grid.tile_is_placed(Tile { part, round: time / quarters, quarter: area })
  @grid.room_grows(area, time, time + 1)
  @area_is_inside(buffer, held, part, area)
  @tiles_are_inside(part, area)
  prove @is_at(@area_in(buffer, held, part, area), part, area, 0)
  unfold @is_at(@area_in(buffer, held, part, area), part, area, 0)
  prove holds(
    buffer,
    @grid.area_start(area, part),
    @frames,
    @grid.area_start(area, part),
    @grid.area_size(area),
  )
  multiply_both_sides(
    @grid.interleaved.frame_size(),
    @grid.shape().covered * @grid.shape().width,
    @grid.tile_frames,
  )
}

pub spec data Block { part: Int, channel: Int, time: Int }

pub spec fn Audio.has(self, block: Block) -> Bool {
  @grid.has_block(block.part, block.channel, block.time)
}

pub spec fn Audio.turn_of(self, block: Block) -> Turn {
  @grid.turn_of(block.part, block.channel, block.time)
}

pub spec fn Audio.is_in(self, block: Block, bytes: [u8], at: Int) -> Bool {
  holds(
    bytes,
    at,
    @tracks,
    @grid.home_of(block.part, block.channel, block.time),
    @grid.shape().block_size(),
  )
}

// The block is held, or else in its slot.
pub spec fn Audio.is_parked(self, block: Block, buffer: [u8], held: [List<u8>]) -> Bool {
  turn = @turn_of(block)
  if @grid.area_of(turn) == held_area {
    0 <= block.part < held.size and @is_in(block, held[block.part], @grid.offset_of(turn))
  } else {
    @is_in(block, buffer, @grid.parking_of(turn))
  }
}

proof fn Audio.area_has_block(self, buffer: [u8], held: [List<u8>], block: Block) {
  require @grid.has_rounds(),
    @grid.shape().size() <= buffer.size,
    @has_room_to_hold(held),
    @has(block)

  spec area = @grid.area_of(@turn_of(block))
  claim @is_parked(block, buffer, held) == @has_block(
    @area_in(buffer, held, block.part, area),
    block.part,
    block.channel,
    block.time,
    @grid.shape().block_size(),
  )

  @grid.block_is_safe(block.part, block.channel, block.time)
  @grid.turn_is_placed(@turn_of(block))
  if area < held_area { @area_is_inside(buffer, held, block.part, area) }
}

pub proof fn Audio.block_is_parked(self, buffer: [u8], held: [List<u8>], block: Block) {
  require @grid.has_rounds(), @is_all_at(buffer, held, @grid.end_time()), @has(block)
  claim @is_parked(block, buffer, held)

  area = @grid.area_of(@turn_of(block))
  @area_has_block(buffer, held, block)
  prove @is_at(@area_in(buffer, held, block.part, area), block.part, area, @grid.end_time())
}

pub proof fn Audio.parked_is_all_at(self, buffer: [u8], held: [List<u8>]) {
  require @is_valid(),
    @grid.has_rounds(),
    @grid.shape().size() <= buffer.size,
    @has_room_to_hold(held)
  require every block: Block {
    if @has(block) { @is_parked(block, buffer, held) }
  }

  claim every part in 0..parts {
    every area in 0..held_area + 1 {
      @is_at(@area_in(buffer, held, part, area), part, area, @grid.end_time())
    }
  } by {
    bytes = @area_in(buffer, held, part, area)
    if area < held_area { @area_is_inside(buffer, held, part, area) }
    if area < quarters { @tiles_are_inside(part, area) }
    @grid.room_grows(area, 0, @grid.end_time())
    @grid.area_is_small(area)
    prove every channel: Size {
      every time in 0..@grid.end_time() {
        if @grid.is_kept(channel) and @grid.area_of(@grid.turn_of(part, channel, time)) == area {
          @has_block(bytes, part, channel, time, @grid.shape().block_size())
        }
      }
    } by {
      @area_has_block(buffer, held, Block { part, channel, time })
    }

    unfold @is_at(bytes, part, area, @grid.end_time())
  }
}

pub spec fn Audio.source(self) -> [u8] {
  if @direction == :separating { @frames } else { @tracks }
}

pub spec fn Audio.goal(self) -> [u8] {
  if @direction == :separating { @tracks } else { @frames }
}

// Where one sample is in the goal.
pub spec fn Audio.goal_of(self, channel: Int, frame: Int) -> Int {
  opaque

  match @direction {
    :separating =>
      (@grid.track_of(channel) * @grid.planar.frames + frame) * @grid.planar.sample.width
    :interleaving => (frame * @grid.interleaved.channels + channel) * @grid.interleaved.sample.width
  }
}

pub spec fn Audio.goal_width(self) -> Int {
  if @direction == :separating { @grid.planar.sample.width } else { @grid.interleaved.sample.width }
}

pub spec fn Audio.has_sample(self, buffer: [u8], channel: Int, frame: Int) -> Bool {
  holds(buffer, @goal_of(channel, frame), @goal(), @goal_of(channel, frame), @goal_width())
}

// Every kept sample of a frame is as it should be when the job is done.
pub spec fn Audio.has_frame(self, buffer: [u8], frame: Int) -> Bool {
  opaque

  every channel: Size {
    if @grid.is_kept(channel) { @has_sample(buffer, channel, frame) }
  }
}

pub spec fn Audio.has_all(self, buffer: [u8]) -> Bool {
  every frame in 0..@grid.planar.frames { @has_frame(buffer, frame) }
}

pub spec fn Audio.has_tiled_frames(self, buffer: [u8]) -> Bool {
  every frame in 0..@grid.planar.frames {
    if @grid.is_tiled(frame) { @has_frame(buffer, frame) }
  }
}

// Each byte that has changed is now as it should be when the job is done.
pub spec fn Audio.is_nearer(self, before: [u8], after: [u8]) -> Bool {
  after.size == before.size
    and every at in 0..after.size { after[at] == before[at] or after[at] == @goal().get(at) }
}

// Where a block is before the cycles have moved it, or afterward.
pub spec fn Audio.place_of(self, part: Int, channel: Int, time: Int, is_moved: Bool) -> Int {
  if is_moved == (@direction == :separating) {
    @grid.home_of(part, channel, time)
  } else {
    @grid.parking_of(@grid.turn_of(part, channel, time))
  }
}

// The bytes of a region have all of its blocks.
pub spec fn Audio.region_has_blocks(self, bytes: [u8], region: Int, is_moved: Bool) -> Bool {
  opaque

  every block: Block {
    if @has(block) and @turn_of(block).region == region {
      @is_in(
        block,
        bytes,
        @place_of(block.part, block.channel, block.time, is_moved) - @grid.shape().start(region),
      )
    }
  }
}

pub spec fn Audio.buffer_has_blocks(self, buffer: [u8], is_moved: Bool) -> Bool {
  every block: Block {
    if @has(block) {
      @is_in(block, buffer, @place_of(block.part, block.channel, block.time, is_moved))
    }
  }
}

pub spec fn Audio.region_of(self, buffer: [u8], region: Int) -> [u8] {
  (start, end) = (@grid.shape().start(region), @grid.shape().start(region + 1))
  if 0 <= start <= end <= buffer.size { buffer[start..end] } else { [] }
}

// The turn comes before this one, in the order that held blocks are copied.
pub spec fn is_before(turn: Turn, part: Int, region: Int, number: Int) -> Bool {
  turn.part < part
    or (turn.part == part
      and (turn.region < region or (turn.region == region and turn.number < number)))
}

// Every block is in its slot, apart from the held ones from this turn on.
pub spec fn Audio.is_put_back(self, buffer: [u8], part: Int, region: Int, number: Int) -> Bool {
  every block: Block {
    turn = @turn_of(block)
    if @has(block) and (@grid.area_of(turn) != held_area or is_before(turn, part, region, number)) {
      @is_in(block, buffer, @grid.parking_of(turn))
    }
  }
}

// The held blocks before this turn are among those that their parts hold.
pub spec fn Audio.is_set_aside(
  self,
  held: [List<u8>],
  part: Int,
  region: Int,
  number: Int,
) -> Bool {
  @has_room_to_hold(held) and every block: Block {
    turn = @turn_of(block)
    if @has(block) and @grid.area_of(turn) == held_area and is_before(turn, part, region, number) {
      @is_in(block, held[block.part], @grid.offset_of(turn))
    }
  }
}

// The buffer has the source, and room for the goal.
pub spec fn Audio.starts_in(self, buffer: [u8]) -> Bool {
  @grid.shape().size() <= buffer.size and holds(buffer, 0, @source(), 0, @source().size)
}

pub spec fn Audio.are_moved(self, buffer: [u8], end: Int) -> Bool {
  every region in 0..held_area {
    if region < end { @region_has_blocks(@region_of(buffer, region), region, true) }
  }
}

pub spec fn Audio.are_unmoved(self, buffer: [u8], first: Int) -> Bool {
  every region in 0..held_area {
    if region >= first {
      @region_has_blocks(@region_of(buffer, region), region, false)
    }
  }
}
