import random
import ./fuzz/plain

// Blocks of one size that are a stride apart.
data Spaced { size: Size, stride: Size, sources: List<Size?> }

Spaced is Route {
  spec fn is_valid(self) -> Bool { true }

  spec fn slots(self) -> Slots {
    Slots {
      size: @size,
      offsets: range_list(0, 150).map(slot => slot * @stride),
      sources: @sources.map(source => if source is some(slot) { Int(slot) } else { -1 }),
    }
  }

  fn block_size(self) -> Size { @size }
  fn slot_count(self) -> Size { @sources.size }
  fn offset_of(self, slot: Size) -> Size { slot * @stride }
  fn source_of(self, slot: Size) -> Size? { @sources[slot] }
}

fn spaced(size: Size, stride: Size, sources: [Size]) -> Spaced {
  Spaced { size, stride, sources: sources.map(source => some(source)) }
}

fn moved(blocks: Str, sources: [Size]) -> Text {
  require sources.all(source => source < blocks.size)

  var buffer = copy blocks.bytes
  move_blocks(edit buffer, spaced(1, 1, sources))
  buffer[..sources.size].utf8_lossy()
}

test moved {
  "", []                   => ""
  "abc", [0, 1, 2]         => "abc"
  "abcde", [1, 2, 0, 4, 3] => "bcaed"
  "abcd", [1, 2, 3]        => "bcd"
  "abcdef", [5, 0, 3, 2]   => "fadc"
}

test "any mix of chains, cycles and unused slots" (seed: u32) {
  var rng = random.new(seed)
  total = 1 + rng.below(150)
  var order = List.filled_by(total, slot => Size(slot))
  rng.shuffle(edit order)
  sources: List<Size?> = order[..total - rng.below(min(total, 5))].map(source => {
    if rng.below(20) == 0 { none } else { some(source) }
  })

  // Only three of each slot's five bytes move.
  before = plain.noise(total * 5, seed)
  var buffer = copy before
  move_blocks(edit buffer, Spaced { size: 3, stride: 5, sources })
  for slot, source in sources {
    if source is some(from) {
      expect buffer.chunk(slot, 5)[..3] == before.chunk(from, 5)[..3]
    }
  }

  for slot in 0..total {
    expect buffer.chunk(slot, 5)[3..] == before.chunk(slot, 5)[3..]
  }
}

test "blocks on both sides of a cache line, and of a line for each stream" {
  size = each(1, 63, 64, 65, 511, 512, 513, 1100)

  // These are a cycle that's longer than the queue, a short one and a chain.
  sources: List<Size> = [1, 2, 3, 4, 5, 6, 7, 8, 9, 10, 0, 12, 11, 14, 15]
  before = plain.noise(16 * (size + 1))
  var buffer = copy before, expected = copy before
  move_blocks(edit buffer, spaced(size, size + 1, sources))
  for slot, source in sources {
    expected.chunk(slot, size + 1)[..size].copy_from(before.chunk(source, size + 1)[..size])
  }

  expect buffer == expected
}

test "any permutation" (seed: u32) {
  var rng = random.new(seed)
  var sources = List.filled_by(rng.below(150), slot => Size(slot))
  rng.shuffle(edit sources)
  before = plain.noise(sources.size * 3, seed)
  var buffer = copy before
  permute_blocks(edit buffer, spaced(3, 3, sources))
  expect buffer == sources.flat_map(source => copy before.chunk(source, 3))
}
