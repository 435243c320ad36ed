import ./fuzz/plain

fn expect_transposed(rows: Size, columns: Size, width: Width) {
  source = plain.noise(rows * columns * width)
  var target = List.filled(source.size, u8(0xee)), expected = List<u8>()
  for column in 0..columns {
    for row in 0..rows { expected.extend(source.chunk(row * columns + column, width)) }
  }

  transpose(source, edit target, rows, columns, width)
  expect target == expected
}

test "two frames of three channels become three tracks" {
  var target = List.filled(12, u8(0))
  transpose("a1b1c1a2b2c2", edit target, 2, 3, 2)
  expect target == "a1a2b1b2c1c2".bytes
}

test "sizes on both sides of a square and a band" {
  rows = each(0, 1, 7, 8, 9, 15, 16, 17, 64, 67)
  expect_transposed(rows, each(1, 2, 7, 8, 13, 16, 35), each(2, 3, 4, 8))
}

test "each small number of channels, both ways" {
  (channels, frames, width) = (each(2..8), each(15, 16, 17, 48, 53), each(2, 3, 4))
  expect_transposed(frames, channels, width)
  expect_transposed(channels, frames, width)
}

test "matrices that are longer than a run" {
  (rows, columns) = each((1030, 3), (3, 1030), (512, 2), (9, 513))
  expect_transposed(rows, columns, each(2, 3, 4, 8))
}
