part of samples

pub spec fn low_bytes(bits: u32, width: IntWidth) -> Int {
  match width {
    2 => bits % (1 << 16)
    3 => bits % (1 << 24)
    else => bits
  }
}

pub spec fn source_start(spot: Spot, way: Way, size: Int) -> Int {
  if way == :from_rows { spot.channel * size } else { spot.offset }
}

pub spec fn target_start(spot: Spot, way: Way, size: Int) -> Int {
  if way == :to_rows { spot.channel * size } else { spot.offset }
}

// Each run lies inside its source and its target, and no two are written in the same place.
pub spec fn have_room(
  source: [u8],
  from_size: Int,
  target: [u8],
  to_size: Int,
  spots: [Spot],
  way: Way,
) -> Bool {
  every i, spot in spots {
    0 <= source_start(spot, way, from_size) <= source.size - from_size
      and 0 <= target_start(spot, way, to_size) <= target.size - to_size
      and every j in 0..i {
        (target_start(spots[j], way, to_size) - target_start(spot, way, to_size)).abs() >= to_size
      }
  }
}

// Each run has been written, and nothing else has changed.
pub spec fn have_resized(
  source: [u8],
  from: Sample,
  before: [u8],
  after: [u8],
  to: Sample,
  length: Int,
  spots: [Spot],
  way: Way,
) -> Bool {
  require length >= 0, after.size == before.size
  require have_room(source, length * from.width, before, length * to.width, spots, way)

  (every spot in spots {
    after[target_start(spot, way, length * to.width)..][..length * to.width] == all_resized(
      source[source_start(spot, way, length * from.width)..][..length * from.width],
      from,
      to,
    )
  })
    and every at in 0..after.size {
      after[at] == before[at] or any spot in spots {
        0 <= at - target_start(spot, way, length * to.width) < length * to.width
      }
    }
}

proof fn resized_so_far(
  source: [u8],
  from: Sample,
  before: [u8],
  after: [u8],
  to: Sample,
  start: Int,
  count: Int,
) {
  require 0 <= start, 0 <= count, before.size == after.size
  require (start + count) * from.width <= source.size, (start + count) * to.width <= after.size
  require is_resized(source, from, before, to, start),
    after[..start * to.width] == before[..start * to.width]
  require is_resized(
    source[start * from.width..][..count * from.width],
    from,
    after[start * to.width..][..count * to.width],
    to,
    count,
  )
  claim is_resized(source, from, after, to, start + count) by { cases from, to }
}

pub proof fn integer_comes_back(bits: u32, width: IntWidth) {
  spec (level, sample) = (to_level(bits, width), low_bytes(bits, width))
  claim low_bytes(u32.wrap(from_float64(to_float64(level), width)), width) == sample by bits
  claim if width < 4 {
    low_bytes(u32.wrap(from_float32(to_float32(level), width)), width) == sample
  } by bits
}
