import ./plain

fn expect_transposed(rows: Size, columns: Size, width: Width) {
  source = plain.noise(rows * columns * width)
  var target = List.filled(source.size, u8(0xee)), expected = List<u8>()
  for column in 0..columns {
    for row in 0..rows { expected.extend(source.chunk(row * columns + column, width)) }
  }

  transpose(source, edit target, rows, columns, width)
  expect target == expected
}

test "two frames of three channels become three tracks" {
  var target = List.filled(12, u8(0))
  transpose("a1b1c1a2b2c2", edit target, 2, 3, 2)
  expect target == "a1a2b1b2c1c2".bytes
}

test "sizes on both sides of a square and a strip" {
  expect_transposed(each(0, 1, 7, 8, 9, 64, 67), each(1, 2, 7, 8, 13, 16), each(2, 3, 4, 8))
}

test "matrices that are longer than a run" {
  (rows, columns) = each((1030, 3), (3, 1030), (512, 2), (9, 513))
  expect_transposed(rows, columns, each(2, 3, 4, 8))
}
