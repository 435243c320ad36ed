part of model

spec fn fits(bits: Int, width: Int) -> Bool {
  0 <= bits < match width {
    1 => 1 << 8
    2 => 1 << 16
    3 => 1 << 24
    4 => 1 << 32
    else => 1 << 64
  }
}

// The bytes of some samples, one after another.
spec fn packed(samples: [Int], width: Int) -> [u8] {
  opaque

  require is_width(width), every bits in samples { fits(bits, width) }
  claim result.size == samples.size * width
  claim every i in 0..samples.size { bits_at(result, i * width, width) == samples[i] } by {
    cases width
  }

  last = samples.last() else return []
  packed(samples[..samples.size - 1], width) + bytes_of(last, width)
}

spec fn bytes_of(bits: Int, width: Int) -> [u8] {
  opaque

  require is_width(width), fits(bits, width)
  claim result.size == width and bits_at(result, 0, width) == bits by { cases width }

  u64(bits).le_bytes()[..width]
}

pub proof fn same_samples_are_same_bytes(a: [u8], b: [u8], width: Int, count: Int) {
  require is_width(width), a.size == count * width, b.size == a.size
  require every i in 0..count { bits_at(a, i * width, width) == bits_at(b, i * width, width) }
  claim a == b

  prove every at in 0..a.size { a[at] == b[at] } by {
    same_sample_is_same_bytes(a, b, at / width * width, width)
  }
}

proof fn same_sample_is_same_bytes(a: [u8], b: [u8], start: Int, width: Int) {
  require is_width(width), 0 <= start, start + width <= a.size, b.size == a.size
  require bits_at(a, start, width) == bits_at(b, start, width)
  claim every at in start..start + width { a[at] == b[at] } by { cases width }
}

pub proof fn bits_in_view(bytes: [u8], start: Int, at: Int, width: Int) {
  require 0 <= start <= bytes.size, 0 <= at
  claim bits_at(bytes[start..], at, width) == bits_at(bytes, start + at, width)
}

pub proof fn same_bytes_are_same_bits(a: [u8], b: [u8], at: Int, width: Int) {
  require is_width(width), a.size == b.size
  require every i in max(at, 0)..min(at + width, a.size) { a[i] == b[i] }
  claim bits_at(a, at, width) == bits_at(b, at, width)
}

pub proof fn bits_in_range(bytes: [u8], start: Int, size: Int, at: Int, width: Int) {
  require is_width(width), 0 <= start <= bytes.size - size, 0 <= at <= size - width
  claim bits_at(bytes[start..][..size], at, width) == bits_at(bytes, start + at, width)
}
