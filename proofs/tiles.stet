// Joins the stages of a change of layout.

part of tiles

// The two recordings of a job, and its links. The goal is worked out from the buffer.
spec fn audio_of(grid: Grid, direction: Direction, buffer: [u8], keep: [Size]) -> Audio {
  (interleaved, planar) = (grid.interleaved, grid.planar)
  match direction {
    :separating => {
      frames = buffer.first_items(interleaved.size())
      Audio { grid, direction, frames, tracks: converted(frames, interleaved, planar, keep) }
    }
    :interleaving => {
      tracks = buffer.first_items(planar.size())
      Audio { grid, direction, frames: converted(tracks, planar, interleaved, keep), tracks }
    }
  }
}

// The grid is for the job that makes one recording from these channels of the other.
spec fn is_grid_for(
  grid: Grid,
  direction: Direction,
  from: Recording,
  to: Recording,
  keep: [Size],
) -> Bool {
  grid.is_sound()
    and grid.interleaved.layout == :interleaved
    and grid.planar.layout == :planar
    and can_convert(from, to, keep)
    and grid.links.size == keep.size
    and match direction {
      :separating => grid.interleaved == from
        and grid.planar == to
        and every i, link in grid.links { link.track == i and link.channel == keep[i] }
      :interleaving => grid.planar == from
        and grid.interleaved == to
        and every i, link in grid.links { link.channel == i and link.track == keep[i] }
    }
}

proof fn audio_is_valid(
  grid: Grid,
  direction: Direction,
  from: Recording,
  to: Recording,
  keep: [Size],
  buffer: [u8],
) {
  require is_grid_for(grid, direction, from, to, keep), max(from.size(), to.size()) <= buffer.size

  spec audio = audio_of(grid, direction, buffer, keep)
  claim audio.is_for(grid, direction) and audio.starts_in(buffer)

  prove every channel: Size {
    every frame in 0..grid.planar.frames {
      if grid.is_kept(channel) { audio.agrees_at(channel, frame) }
    }
  } by {
    grid.kept_is_linked(channel)
    position = if direction == :separating { grid.track_of(channel) } else { Int(channel) }
    prove grid.links[position].channel == channel
      and grid.links[position].track == grid.track_of(channel)
    prove sample_at(audio.goal(), to, frame, position)
      == resized(sample_at(audio.source(), from, frame, keep[position]), from.sample, to.sample)
  }

  audio.sizes_fit()
}

proof fn goal_is_reached(
  grid: Grid,
  direction: Direction,
  from: Recording,
  to: Recording,
  keep: [Size],
  before: [u8],
  after: [u8],
) {
  require is_grid_for(grid, direction, from, to, keep), from.size() <= before.size

  spec audio = audio_of(grid, direction, before, keep)

  require audio.has_all(after)

  claim every frame in 0..to.frames {
    every i in 0..to.channels {
      sample_at(after, to, frame, i)
        == resized(sample_at(before, from, frame, keep[i]), from.sample, to.sample)
    }
  } by {
    (channel, width) = (grid.links[i].channel, to.sample.width)
    grid.link_is_kept(i)
    unfold audio.has_frame(after, frame)
    prove sample_at(after, to, frame, i) == sample_at(audio.goal(), to, frame, i) by {
      moved_bytes_are_same_bits(
        after,
        audio.goal_of(channel, frame),
        audio.goal(),
        audio.goal_of(channel, frame),
        width,
      )
    }

    samples_in_front(before, from, from.size())
    prove audio.source() == before[..from.size()]
    prove sample_at(audio.goal(), to, frame, i)
      == resized(sample_at(audio.source(), from, frame, keep[i]), from.sample, to.sample)
  }
}

proof fn frames_are_kept(audio: Audio, before: [u8], after: [u8]) {
  require audio.is_nearer(before, after)
  claim every frame: Size {
    if audio.has_frame(before, frame) { audio.has_frame(after, frame) }
  }
}

proof fn frames_have_frame(run: Run, buffer: [u8], frame: Int) {
  require run.is_valid(),
    run.audio.direction == :interleaving,
    run.first <= frame < run.first + run.count
  require holds(buffer, run.start(), run.audio.frames, run.start(), run.size())
  claim run.audio.has_frame(buffer, frame)
}

spec fn run_of(audio: Audio, end: RaggedEnd) -> Run {
  Run { audio, first: end.start, count: end.frames }
}

spec fn are_saved(audio: Audio, ends: [SavedEnd]) -> Bool {
  (every saved in ends {
    run_of(audio, saved.end).is_valid() and run_of(audio, saved.end).has_rows(saved.rows)
  })
    and every frame in 0..audio.grid.planar.frames {
      audio.grid.is_tiled(frame) or any saved in ends { saved.end.has(frame) }
    }
}

proof fn blocks_are_in_regions(audio: Audio, buffer: [u8], is_moved: Bool) {
  require audio.is_valid(), audio.grid.has_rounds(), audio.grid.shape().size() <= buffer.size
  claim audio.buffer_has_blocks(buffer, is_moved) == every region in 0..held_area {
    audio.region_has_blocks(audio.region_of(buffer, region), region, is_moved)
  }

  if audio.buffer_has_blocks(buffer, is_moved) {
    prove every region in 0..held_area {
      audio.region_has_blocks(audio.region_of(buffer, region), region, is_moved)
    } by {
      prove every block: Block {
        if audio.has(block) and audio.turn_of(block).region == region {
          audio.is_in(
            block,
            audio.region_of(buffer, region),
            audio.place_of(block.part, block.channel, block.time, is_moved)
              - audio.grid.shape().start(region),
          )
        }
      } by {
        block_is_in_region(audio, buffer, block, is_moved)
      }
    }
  } else if every region in 0..held_area {
    audio.region_has_blocks(audio.region_of(buffer, region), region, is_moved)
  } {
    prove every block: Block {
      if audio.has(block) {
        audio.is_in(block, buffer, audio.place_of(block.part, block.channel, block.time, is_moved))
      }
    } by {
      block_is_in_region(audio, buffer, block, is_moved)
    }
  }
}

proof fn block_is_in_region(audio: Audio, buffer: [u8], block: Block, is_moved: Bool) {
  require audio.is_valid(),
    audio.grid.has_rounds(),
    audio.grid.shape().size() <= buffer.size,
    audio.has(block)

  spec (grid, region, at) = (
    audio.grid,
    audio.turn_of(block).region,
    audio.place_of(block.part, block.channel, block.time, is_moved),
  )
  claim audio.is_in(block, buffer, at)
    == audio.is_in(block, audio.region_of(buffer, region), at - grid.shape().start(region))

  grid.region_is_sound(region)
  grid.block_is_routed(audio.direction, block.part, block.channel, block.time)
  grid.shape().slot_is_near(
    region,
    grid.home_slot(block.part, block.channel, block.time),
    grid.shape().lane_count(region),
  )
  grid.shape()
    .slot_is_near(region, grid.slot_of(audio.turn_of(block)), grid.shape().lane_count(region))
}

proof fn region_is_moved(audio: Audio, before: [u8], after: [u8], region: Int) {
  spec (grid, slots) = (audio.grid, audio.grid.slots(audio.direction, region))

  require audio.is_valid(), grid.has_rounds(), 0 <= region < held_area, slots.fit(before.size)
  require audio.region_has_blocks(before, region, false), slots.are_filled(before, after)

  claim audio.region_has_blocks(after, region, true)

  unfold audio.region_has_blocks(before, region, false)
  prove every block: Block {
    if audio.has(block) and audio.turn_of(block).region == region {
      audio.is_in(
        block,
        after,
        audio.place_of(block.part, block.channel, block.time, true) - grid.shape().start(region),
      )
    }
  } by {
    (home, parked) =
      (grid.home_slot(block.part, block.channel, block.time), grid.slot_of(audio.turn_of(block)))
    (slot, source) = if audio.direction == :separating { (home, parked) } else { (parked, home) }
    grid.block_is_routed(audio.direction, block.part, block.channel, block.time)
    prove slots.sources[slot] == source
      and slots.offsets[slot] == grid.shape().slot_offset(region, slot)
      and slots.offsets[source] == grid.shape().slot_offset(region, source)
    prove slots.block(after, slot) == slots.block(before, source)
  }
}

proof fn blocks_start_at_home(audio: Audio, buffer: [u8]) {
  require audio.is_valid(),
    audio.grid.has_rounds(),
    audio.direction == :interleaving,
    holds(buffer, 0, audio.tracks, 0, audio.tracks.size)
  claim every block: Block {
    if audio.has(block) {
      audio.is_in(block, buffer, audio.place_of(block.part, block.channel, block.time, false))
    }
  } by {
    audio.grid.home_is_inside(block.part, block.channel, block.time)
  }
}

proof fn blocks_end_at_home(audio: Audio, buffer: [u8]) {
  require audio.is_valid(),
    audio.grid.has_rounds(),
    audio.direction == :separating,
    audio.buffer_has_blocks(buffer, true)
  claim every frame in 0..audio.grid.planar.frames {
    if audio.grid.is_tiled(frame) { audio.has_frame(buffer, frame) }
  } by {
    tile = audio.grid.tile_of(frame)
    audio.grid.frame_is_in_tile(frame)

    prove every channel: Size {
      if audio.grid.is_kept(channel) { audio.has_sample(buffer, channel, frame) }
    } by {
      block = Block { part: tile.0, channel, time: tile.1 }
      prove audio.has(block)
        and audio.is_in(block, buffer, audio.grid.home_of(tile.0, channel, tile.1))
    }
  }
}

proof fn tiles_end_in_place(audio: Audio, buffer: [u8], held: [List<u8>]) {
  require audio.is_valid(),
    audio.grid.has_rounds(),
    audio.direction == :interleaving,
    audio.is_all_at(buffer, held, 0)
  claim every frame in 0..audio.grid.planar.frames {
    if audio.grid.is_tiled(frame) { audio.has_frame(buffer, frame) }
  } by {
    tile = audio.grid.tile_of(frame)
    audio.grid.frame_is_in_tile(frame)
    audio.tile_is_whole(buffer, held, tile.0, tile.1)
    frames_have_frame(
      Run { audio, first: audio.grid.first_frame(tile.0, tile.1), count: audio.grid.tile_frames },
      buffer,
      frame,
    )
  }
}

proof fn block_is_put_back(audio: Audio, before: [u8], after: [u8], held: [List<u8>], turn: Turn) {
  spec (grid, size, at) = (audio.grid, audio.grid.shape().block_size(), audio.grid.parking_of(turn))

  require grid.has_rounds(),
    grid.has_turn(turn),
    grid.area_of(turn) == held_area,
    audio.is_set_aside(held, parts, 0, 0)
  require audio.is_put_back(before, turn.part, turn.region, turn.number),
    holds(after, at, held[turn.part], grid.offset_of(turn), size)
  require after.size == before.size,
    after[..at] == before[..at],
    after[at + size..] == before[at + size..]

  claim every block: Block {
    other = audio.turn_of(block)
    if audio.has(block)
        and (grid.area_of(other) != held_area
          or is_before(other, turn.part, turn.region, turn.number + 1)) {
      audio.is_in(block, after, grid.parking_of(other))
    }
  } by {
    grid.block_is_safe(block.part, block.channel, block.time)
    if audio.turn_of(block) != turn { grid.turns_are_apart(audio.turn_of(block), turn) }
  }
}

proof fn block_is_set_aside(
  audio: Audio,
  buffer: [u8],
  before: [List<u8>],
  after: [List<u8>],
  turn: Turn,
) {
  spec (grid, size, at, part) =
    (audio.grid, audio.grid.shape().block_size(), audio.grid.offset_of(turn), turn.part)

  require grid.has_rounds(),
    grid.has_turn(turn),
    grid.area_of(turn) == held_area,
    audio.is_put_back(buffer, parts, 0, 0)
  require audio.is_set_aside(before, part, turn.region, turn.number), audio.has_room_to_hold(after)
  require holds(after[part], at, buffer, grid.parking_of(turn), size),
    every other in 0..parts { other == part or after[other] == before[other] }
  require after[part][..at] == before[part][..at],
    after[part][at + size..] == before[part][at + size..]

  claim every block: Block {
    other = audio.turn_of(block)
    if audio.has(block)
        and grid.area_of(other) == held_area
        and is_before(other, part, turn.region, turn.number + 1) {
      audio.is_in(block, after[block.part], grid.offset_of(other))
    }
  } by {
    grid.block_is_safe(block.part, block.channel, block.time)
    if audio.turn_of(block) != turn { grid.turns_are_apart(audio.turn_of(block), turn) }
  }
}

proof fn blocks_have_turns(audio: Audio) {
  require audio.grid.has_rounds()
  claim every block: Block {
    if audio.has(block) { audio.grid.has_turn(audio.turn_of(block)) }
  } by {
    audio.grid.block_is_safe(block.part, block.channel, block.time)
  }
}

// After the last tile, each block is in its slot or held, and the areas have nothing else to keep.
proof fn all_are_parked(audio: Audio, buffer: [u8], held: [List<u8>]) {
  require audio.is_valid(),
    audio.grid.has_rounds(),
    audio.is_all_at(buffer, held, audio.grid.end_time()),
    audio.grid.shape().size() <= buffer.size
  claim audio.is_put_back(buffer, 0, 0, 0) and audio.is_set_aside(held, parts, 0, 0)

  blocks_have_turns(audio)
  prove every block: Block {
    if audio.has(block) { audio.is_parked(block, buffer, held) }
  } by {
    audio.block_is_parked(buffer, held, block)
  }
}

proof fn all_can_be_collected(audio: Audio, buffer: [u8], held: [List<u8>]) {
  require audio.is_valid(),
    audio.grid.has_rounds(),
    audio.grid.shape().size() <= buffer.size <= 1 << 48
  require audio.is_put_back(buffer, parts, 0, 0), audio.is_set_aside(held, parts, 0, 0)
  claim audio.is_all_at(buffer, held, audio.grid.end_time())

  audio.parked_is_all_at(buffer, held)
}

proof fn regions_are_in_order(grid: Grid) {
  require grid.has_rounds()
  claim every later in 0..held_area + 1 {
    every earlier in 0..later + 1 {
      0 <= grid.shape().start(earlier) <= grid.shape().start(later) <= grid.shape().size()
    }
  } by {
    grid.region_is_sound(0)
    grid.shape().regions_are_apart(earlier, later)
    grid.shape().regions_are_apart(later, held_area)
  }
}

// The first few links have the run's samples in their tracks.
spec fn has_tracks(run: Run, buffer: [u8], count: Int) -> Bool {
  every i, link in run.audio.grid.links {
    if i < count {
      holds(
        buffer,
        run.home(link.channel),
        run.audio.tracks,
        run.home(link.channel),
        run.home_size(),
      )
    }
  }
}

proof fn tracks_have_frames(run: Run, buffer: [u8]) {
  require run.is_valid(),
    run.audio.direction == :separating,
    has_tracks(run, buffer, run.audio.grid.links.size)
  claim every frame in run.first..run.first + run.count { run.audio.has_frame(buffer, frame) }
}
