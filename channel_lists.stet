// Checks the lists of channels that a caller keeps and flips, and works out where each ends up.

import ./model { are_distinct_channels, can_keep }

// kept_twice is also for a channel that's listed twice to be flipped. A case of its own would break
// callers that match on these.
pub type PlanError = no_channel_kept | no_such_channel(Int) | kept_twice(Int)

PlanError is Shown {
  fn text(self) -> Text {
    match self {
      :no_channel_kept => "at least one channel has to be kept"
      :no_such_channel(channel) => "the recording has no channel {channel}, counting from 0"
      :kept_twice(channel) => "channel {channel} can only be kept once, and flipped once"
    }
  }
}

// Checks either list, and fails for the first thing that's wrong with it.
pub fn checked(listed: [Int], channels: Size) -> List<Size> {
  claim succeeds == are_distinct_channels(listed, channels)
  claim if succeeds { result == listed and result.size <= channels }

  var seen = Set<Int>()
  for at, channel in listed {
    invariant every other: Int { seen.has(other) == listed[..at].has(other) }

    if not (0 <= channel < channels) { fail PlanError.no_such_channel(channel) }
    if seen.has(channel) { fail PlanError.kept_twice(channel) }
    seen.add(channel)
  }

  proof pigeonhole_in_range(listed, channel => channel, 0, channels)
  listed.map(channel => Size(channel))
}

// Checks the channels to keep, and returns none if every channel stays where it is.
pub fn checked_keep(keep: [Int]?, channels: Size) -> List<Size>? {
  listed = keep else return none
  if listed.is_empty() { fail PlanError.no_channel_kept }

  kept = checked(listed, channels)
  is_unchanged = kept.size == channels and every i, channel in kept { channel == i }
  if is_unchanged { none } else { kept }
}

// Returns the places in the result of those of the channels that are kept.
pub fn places_of(take channels: List<Size>, keep: [Size]?) -> List<Size> {
  claim if keep is none { result == channels }
  claim if keep is some(kept) {
    are_distinct_channels(result, kept.size)
      and every place, channel in kept { result.has(place) == channels.has(channel) }
  }

  kept = keep else return channels
  if channels.is_empty() { return [] }

  is_listed = Set.of(channels)
  var places = List<Size>()
  for place, channel in kept {
    // So far, it has each place whose channel was listed, and no other.
    invariant are_distinct_channels(places, place)
    invariant every done in 0..place { places.has(done) == channels.has(kept[done]) }

    if is_listed.has(channel) { places.push(place) }
  }

  places
}

// Returns the order that puts each channel back where it was.
pub fn inverse(order: [Size]) -> List<Size> {
  proved require can_keep(order, order.size)
  claim result.size == order.size and can_keep(result, order.size)
  claim every channel, position in result { order[position] == channel }

  var positions = List<Size>.filled(order.size, 0)
  for position, channel in order {
    invariant every done in 0..position { positions[order[done]] == done }

    positions[channel] = position
  }

  proof pigeonhole_in_range(order, channel => channel, 0, order.size)
  positions
}
