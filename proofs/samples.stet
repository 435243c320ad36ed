part of samples

pub spec fn low_bytes(bits: u32, width: IntWidth) -> Int {
  match width {
    2 => bits % (1 << 16)
    3 => bits % (1 << 24)
    else => bits
  }
}

spec fn can_resize(from: Int, to: Int) -> Bool {
  (from == 1 and to == 1)
    or (from == 4 and to == 8)
    or (from == 8 and to == 4)
    or (2 <= from <= 4 and 2 <= to <= 4 and from != to)
}

pub spec fn source_start(spot: Spot, way: Way, size: Int) -> Int {
  if way == :from_rows { spot.channel * size } else { spot.offset }
}

pub spec fn target_start(spot: Spot, way: Way, size: Int) -> Int {
  if way == :to_rows { spot.channel * size } else { spot.offset }
}

// Each run lies inside its source and its target, and no two are written in the same place.
pub spec fn have_room(
  source: [u8],
  from_size: Int,
  target: [u8],
  to_size: Int,
  spots: [Spot],
  way: Way,
) -> Bool {
  every i, spot in spots {
    0 <= source_start(spot, way, from_size) <= source.size - from_size
      and 0 <= target_start(spot, way, to_size) <= target.size - to_size
      and every j in 0..i {
        (target_start(spots[j], way, to_size) - target_start(spot, way, to_size)).abs() >= to_size
      }
  }
}

// Each run has been written, and nothing else has changed.
pub spec fn have_resized(
  source: [u8],
  from: Int,
  before: [u8],
  after: [u8],
  to: Int,
  length: Int,
  spots: [Spot],
  way: Way,
) -> Bool {
  require is_width(from), is_width(to), length >= 0, after.size == before.size
  require have_room(source, length * from, before, length * to, spots, way)

  (every spot in spots {
    after[target_start(spot, way, length * to)..][..length * to]
      == all_resized(source[source_start(spot, way, length * from)..][..length * from], from, to)
  })
    and every at in 0..after.size {
      after[at] == before[at]
        or any spot in spots { 0 <= at - target_start(spot, way, length * to) < length * to }
    }
}

proof fn resized_so_far(
  source: [u8],
  from: Int,
  before: [u8],
  after: [u8],
  to: Int,
  start: Int,
  count: Int,
) {
  require can_resize(from, to), 0 <= start, 0 <= count, before.size == after.size
  require (start + count) * from <= source.size, (start + count) * to <= after.size
  require is_resized(source, from, before, to, start), after[..start * to] == before[..start * to]
  require is_resized(
    source[start * from..][..count * from],
    from,
    after[start * to..][..count * to],
    to,
    count,
  )
  claim is_resized(source, from, after, to, start + count) by { cases from, to }
}
