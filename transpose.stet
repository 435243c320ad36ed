// Transposes a small matrix of samples into another buffer. With a row for each frame, that
// separates the channels, and with a row for each channel, it interleaves them.

import ./samples { IntWidth, Width, load, store }

// The side of a square that's transposed in vector registers.
const side = 8

// Squares are visited in strips of this many rows, so that each cache line is finished with while
// it's still in the first-level cache.
const strip_rows = 64

// The number of samples that are copied from one channel before going on to the next.
const run_length = 512

pub fn transpose(source: [u8], edit target: [u8], rows: Size, columns: Size, width: Width) {
  require source.size == rows * columns * width, target.size == source.size

  if width <= 4 and rows >= side and columns >= side {
    by_squares(source, edit target, rows, columns, width)
  } else {
    by_runs(source, edit target, rows, columns, width)
  }
}

// Each arm passes its width as a literal, so that it gets vector code of its own.
simd fn by_squares(source: [u8], edit target: [u8], rows: Size, columns: Size, width: IntWidth) {
  match width {
    2 => each_square(source, edit target, rows, columns, 2)
    3 => each_square(source, edit target, rows, columns, 3)
    else => each_square(source, edit target, rows, columns, 4)
  }
}

inline fn each_square(source: [u8], edit target: [u8], rows: Size, columns: Size, width: IntWidth) {
  require rows >= side, columns >= side

  from_stride: Size = columns * width
  to_stride: Size = rows * width
  for strip in 0..rows by strip_rows {
    for next_column in 0..columns by side {
      // A square at the edge overlaps the one before it, and writes some samples a second time.
      column = min(next_column, columns - side)
      for next_row in strip..min(strip + strip_rows, rows) by side {
        row = min(next_row, rows - side)
        from = source[row * from_stride + column * width..]
        edit to = target[column * to_stride + row * width..]
        transpose_square(from, from_stride, edit to, to_stride, width)
      }
    }
  }
}

inline fn transpose_square(
  from: [u8],
  from_stride: Size,
  edit to: [u8],
  to_stride: Size,
  width: IntWidth,
) {
  // These two tests stand in for one on every row.
  require (side - 1) * from_stride + side * width <= from.size
  require (side - 1) * to_stride + side * width <= to.size

  var square = [[u32(0); side]; side], turned = [[u32(0); side]; side]
  for row in 0..side {
    line = from[row * from_stride..][..side * width]
    for k in 0..side { square[row][k] = load(line, k * width, width) }
  }

  for row in 0..side {
    for k in 0..side { turned[row][k] = square[k][row] }
  }

  for row in 0..side {
    edit line = to[row * to_stride..][..side * width]
    for k in 0..side { store(edit line, k * width, width, turned[row][k]) }
  }
}

// Copies a sample at a time, along whichever side of the matrix is longer.
fn by_runs(source: [u8], edit target: [u8], rows: Size, columns: Size, width: Width) {
  is_tall = rows >= columns
  length = max(rows, columns)
  for start in 0..length by run_length {
    for line in 0..min(rows, columns) {
      (row, column) = if is_tall { (start, line) } else { (line, start) }
      (from_stride, to_stride) = if is_tall {
        (columns * width, width)
      } else {
        (width, rows * width)
      }

      from = source[(row * columns + column) * width..]
      edit to = target[(column * rows + row) * width..]
      count = min(run_length, length - start)
      match width {
        2 => copy_run(from, from_stride, edit to, to_stride, count, 2)
        3 => copy_run(from, from_stride, edit to, to_stride, count, 3)
        4 => copy_run(from, from_stride, edit to, to_stride, count, 4)
        8 => copy_run(from, from_stride, edit to, to_stride, count, 8)
        else => panic("no sample has this width")
      }
    }
  }
}

inline fn copy_run(
  from: [u8],
  from_stride: Size,
  edit to: [u8],
  to_stride: Size,
  count: Size,
  width: Width,
) {
  require (count - 1) * from_stride + width <= from.size
  require (count - 1) * to_stride + width <= to.size

  for i in 0..count {
    to[i * to_stride..][..width].copy_from(from[i * from_stride..][..width])
  }
}
