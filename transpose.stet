// Transposes a small matrix of samples into another buffer. With a row for each frame, that
// separates the channels, and with a row for each channel, it interleaves them.

import ./fetch { Upcoming }
import ./few_channels
import ./model { are_transposed, bits_at, is_width }
import ./proofs/patches {
  Matrix, Patch, is_patched, is_done, is_run_copied, line_is_patched, patch_is_done,
}
import ./samples { IntWidth, Width, group_size, load, load_group, low_bytes, store, store_group }

// Squares are transposed in vector registers. Their side is a group of samples, or else this.
const small_side = 8

// Squares are visited in bands of this many rows, so that each cache line is finished with while
// it's still in the first-level cache.
const band_rows = 64

// The number of samples that are copied from one channel before going on to the next.
const run_length = 512

// It fetches the upcoming bytes as it goes.
pub fn transpose(
  source: [u8],
  edit target: [u8],
  rows: Size,
  columns: Size,
  width: Width,
  upcoming: Upcoming = fetch.nothing(),
) {
  require source.size == rows * columns * width, target.size == source.size
  proved require is_width(width)
  claim never panics
  claim are_transposed(source, target, rows, columns, width)

  if width <= 4 and rows >= small_side and columns >= small_side {
    by_squares(source, edit target, rows, columns, width, upcoming)
  } else if width <= 4 and rows >= group_size and columns >= 2 {
    few_channels.split(source, edit target, columns, width, upcoming)
  } else if width <= 4 and columns >= group_size and rows >= 2 {
    few_channels.join(source, edit target, rows, width, upcoming)
  } else {
    by_runs(source, edit target, rows, columns, width, upcoming)
  }
}

// Each arm passes its side and width as literals, so that it gets vector code of its own.
simd fn by_squares(
  source: [u8],
  edit target: [u8],
  rows: Size,
  columns: Size,
  width: IntWidth,
  upcoming: Upcoming,
) {
  proved require source.size == rows * columns * width, target.size == source.size
  proved require rows >= small_side, columns >= small_side
  claim never panics
  claim are_transposed(source, target, rows, columns, width)

  match (min(rows, columns) >= group_size, width) {
    (true, 2) => each_square(source, edit target, rows, columns, group_size, 2, upcoming)
    (true, 3) => each_square(source, edit target, rows, columns, group_size, 3, upcoming)
    (true, _) => each_square(source, edit target, rows, columns, group_size, 4, upcoming)
    (false, 2) => each_square(source, edit target, rows, columns, small_side, 2, upcoming)
    (false, 3) => each_square(source, edit target, rows, columns, small_side, 3, upcoming)
    (false, _) => each_square(source, edit target, rows, columns, small_side, 4, upcoming)
  }
}

inline fn each_square(
  source: [u8],
  edit target: [u8],
  rows: Size,
  columns: Size,
  side: Size,
  width: IntWidth,
  upcoming: Upcoming,
) {
  require side > 0, rows >= side, columns >= side
  proved require side == small_side or side == group_size
  proved require source.size == rows * columns * width, target.size == source.size
  claim never panics
  claim are_transposed(source, target, rows, columns, width)

  from_stride: Size = columns * width
  to_stride: Size = rows * width
  var pacer = upcoming.pacer(rows.ceil_div(side) *% columns.ceil_div(side))
  spec matrix = Matrix { source, rows, columns, width }
  for band in 0..rows by band_rows {
    for next_column in 0..columns by side {
      invariant is_done(matrix, target, 0, band, 0, columns)
      invariant is_done(matrix, target, band, band + band_rows, 0, next_column)

      // A square at the edge overlaps the one before it, and writes some samples a second time.
      column = min(next_column, columns - side)
      for next_row in band..min(band + band_rows, rows) by side {
        invariant is_done(matrix, target, 0, band, 0, columns)
        invariant is_done(matrix, target, band, band + band_rows, 0, next_column)
        invariant is_done(matrix, target, band, next_row, column, column + side)

        spec before = target
        row = min(next_row, rows - side)
        from = source[row * from_stride + column * width..]
        edit to = target[column * to_stride + row * width..]
        pacer.step()
        if side == small_side {
          small_square(from, from_stride, edit to, to_stride, width)
        } else {
          large_square(from, from_stride, edit to, to_stride, width)
        }

        proof patch_is_done(matrix, before, target, row, column, side, side)
      }
    }
  }

  pacer.finish()
}

inline fn large_square(
  from: [u8],
  from_stride: Size,
  edit to: [u8],
  to_stride: Size,
  width: IntWidth,
) {
  // These two tests stand in for one on every row.
  require (group_size - 1) * from_stride + group_size * width <= from.size
  require (group_size - 1) * to_stride + group_size * width <= to.size
  proved require to_stride >= group_size * width
  spec patch = Patch { from, from_stride, to_stride, width }
  claim never panics
  claim is_patched(patch, old to, to, group_size, group_size)

  var square = [[u32(0); group_size]; group_size], turned = [[u32(0); group_size]; group_size]
  for row in 0..group_size {
    invariant every i in 0..row {
      every k in 0..group_size { low_bytes(square[i][k], width) == patch.read(i, k) }
    }

    square[row] = load_group(from[row * from_stride..][..group_size * width], width)
  }

  for row in 0..group_size {
    // Without this, the proof needs a long search.
    invariant every i in 0..row {
      every k in 0..group_size { turned[i][k] == square[k][i] }
    }

    for k in 0..group_size { turned[row][k] = square[k][row] }
  }

  for row in 0..group_size {
    invariant is_patched(patch, old to, to, group_size, row)

    spec before = to
    store_group(edit to[row * to_stride..][..group_size * width], width, turned[row])
    proof line_is_patched(patch, old to, before, to, group_size, row)
  }
}

inline fn small_square(
  from: [u8],
  from_stride: Size,
  edit to: [u8],
  to_stride: Size,
  width: IntWidth,
) {
  require (small_side - 1) * from_stride + small_side * width <= from.size
  require (small_side - 1) * to_stride + small_side * width <= to.size
  proved require to_stride >= small_side * width
  spec patch = Patch { from, from_stride, to_stride, width }
  claim never panics
  claim is_patched(patch, old to, to, small_side, small_side)

  var square = [[u32(0); small_side]; small_side], turned = [[u32(0); small_side]; small_side]
  for row in 0..small_side {
    invariant every i in 0..row {
      every k in 0..small_side { low_bytes(square[i][k], width) == patch.read(i, k) }
    }

    line = from[row * from_stride..][..small_side * width]
    for k in 0..small_side { square[row][k] = load(line, k * width, width) }
  }

  for row in 0..small_side {
    for k in 0..small_side { turned[row][k] = square[k][row] }
  }

  for row in 0..small_side {
    invariant is_patched(patch, old to, to, small_side, row)

    spec before = to
    prove every k in 0..small_side { low_bytes(turned[row][k], width) == patch.read(k, row) }
    store_line(edit to[row * to_stride..][..small_side * width], width, turned[row])
    proof line_is_patched(patch, old to, before, to, small_side, row)
  }
}

inline fn store_line(edit line: [u8], width: IntWidth, samples: [u32; small_side]) {
  proved require line.size == small_side * width
  claim never panics
  claim every k in 0..small_side {
    bits_at(line, k * width, width) == low_bytes(samples[k], width)
  }

  for k in 0..small_side { store(edit line, k * width, width, samples[k]) }
}

// Copies a sample at a time, along whichever side of the matrix is longer.
fn by_runs(
  source: [u8],
  edit target: [u8],
  rows: Size,
  columns: Size,
  width: Width,
  upcoming: Upcoming,
) {
  proved require is_width(width), source.size == rows * columns * width, target.size == source.size
  claim never panics
  claim are_transposed(source, target, rows, columns, width)

  spec matrix = Matrix { source, rows, columns, width }
  is_tall = rows >= columns
  length = max(rows, columns)
  var pacer = upcoming.pacer(length.ceil_div(run_length) *% min(rows, columns))
  for start in 0..length by run_length {
    for line in 0..min(rows, columns) {
      invariant if is_tall {
        is_done(matrix, target, 0, start, 0, columns)
          and is_done(matrix, target, start, start + run_length, 0, line)
      } else {
        is_done(matrix, target, 0, rows, 0, start)
          and is_done(matrix, target, 0, line, start, start + run_length)
      }

      spec before = target
      (row, column) = if is_tall { (start, line) } else { (line, start) }
      (from_stride, to_stride) = if is_tall {
        (columns * width, width)
      } else {
        (width, rows * width)
      }

      from = source[(row * columns + column) * width..]
      edit to = target[(column * rows + row) * width..]
      count = min(run_length, length - start)
      pacer.step()
      match width {
        2 => copy_run(from, from_stride, edit to, to_stride, count, 2)
        3 => copy_run(from, from_stride, edit to, to_stride, count, 3)
        4 => copy_run(from, from_stride, edit to, to_stride, count, 4)
        8 => copy_run(from, from_stride, edit to, to_stride, count, 8)
        else => panic("no sample has this width")
      }

      proof if is_tall {
        patch_is_done(matrix, before, target, row, column, count, 1)
      } else {
        patch_is_done(matrix, before, target, row, column, 1, count)
      }
    }
  }

  pacer.finish()
}

inline fn copy_run(
  from: [u8],
  from_stride: Size,
  edit to: [u8],
  to_stride: Size,
  count: Size,
  width: Width,
) {
  require (count - 1) * from_stride + width <= from.size
  require (count - 1) * to_stride + width <= to.size
  proved require is_width(width), to_stride >= width
  claim never panics
  claim is_run_copied(from, from_stride, old to, to, to_stride, count, width)

  for i in 0..count {
    invariant is_run_copied(from, from_stride, old to, to, to_stride, i, width)

    to[i * to_stride..][..width].copy_from(from[i * from_stride..][..width])
  }
}
