// What the proofs of transposing share. A patch is a rectangle of the matrix, which one call
// copies.

import ../model { bits_at, bits_in_range, bits_in_view, cell, is_width, same_bytes_are_same_bits }

pub spec data Matrix { source: List<u8>, rows: Int, columns: Int, width: Int }

// The samples in these rows and columns of the source are in their places in the target.
pub spec fn is_done(
  matrix: Matrix,
  target: [u8],
  top: Int,
  bottom: Int,
  left: Int,
  right: Int,
) -> Bool {
  Matrix { source, rows, columns, width } = matrix
  every row in max(top, 0)..min(bottom, rows) {
    every column in max(left, 0)..min(right, columns) {
      cell(target, rows, width, column, row) == cell(source, columns, width, row, column)
    }
  }
}

// The bytes from a patch's first sample on, and the distance between lines on each side.
pub spec data Patch { from: List<u8>, from_stride: Int, to_stride: Int, width: Int }

pub spec fn Patch.read(self, row: Int, column: Int) -> Int {
  opaque

  bits_at(@from, row * @from_stride + column * @width, @width)
}

pub spec fn Patch.written(self, to: [u8], row: Int, column: Int) -> Int {
  opaque

  bits_at(to, column * @to_stride + row * @width, @width)
}

// This many of the patch's rows and columns have been copied, and nothing else has changed.
pub spec fn is_patched(patch: Patch, before: [u8], after: [u8], rows: Int, columns: Int) -> Bool {
  after.size == before.size
    and (every column in 0..columns {
      every row in 0..rows { patch.written(after, row, column) == patch.read(row, column) }
    })
    and every at in 0..after.size {
      after[at] == before[at]
        or any column in 0..columns { 0 <= at - column * patch.to_stride < rows * patch.width }
    }
}

// Writing one more of a patch's columns, as a line of the target, extends it.
pub proof fn line_is_patched(
  patch: Patch,
  first: [u8],
  before: [u8],
  after: [u8],
  rows: Int,
  line: Int,
) {
  spec (width, start, size) = (patch.width, line * patch.to_stride, rows * patch.width)

  require is_width(width), 0 <= line, 0 <= size <= patch.to_stride, 0 <= start <= after.size - size
  require is_patched(patch, first, before, rows, line), after.size == before.size
  require after[..start] == before[..start], after[start + size..] == before[start + size..]
  require every row in 0..rows {
    bits_at(after[start..][..size], row * width, width) == patch.read(row, line)
  }

  claim is_patched(patch, first, after, rows, line + 1)

  prove every column in 0..line + 1 {
    every row in 0..rows { patch.written(after, row, column) == patch.read(row, column) }
  } by {
    unfold patch.written(before, row, column)
  }
}

// The sample that's written at this position, if the target's lines have no gaps between them.
pub spec fn Patch.nth(self, position: Int, rows: Int) -> Int {
  opaque

  require rows > 0

  @read(position % rows, position / rows)
}

pub proof fn all_are_patched(patch: Patch, before: [u8], after: [u8], rows: Int, columns: Int) {
  spec (width, size) = (patch.width, columns * rows * patch.width)

  require is_width(width), rows > 0, patch.to_stride == rows * width, 0 <= size <= after.size
  require after.size == before.size, after[size..] == before[size..]
  require every n in 0..columns * rows {
    bits_at(after[..size], n * width, width) == patch.nth(n, rows)
  }

  claim is_patched(patch, before, after, rows, columns)

  prove every column in 0..columns {
    every row in 0..rows { patch.written(after, row, column) == patch.read(row, column) }
  } by {
    n = column * rows + row
    index_splits(column, row, rows)
    mul_monotonic(column + 1, columns, rows)
    mul_monotonic(n + 1, columns * rows, width)
  }

  prove every at in 0..size {
    any column in 0..columns { 0 <= at - column * patch.to_stride < rows * width }
  } by {
    is_in_a_line(at, at / patch.to_stride, columns, patch.to_stride, rows * width)
  }
}

proof fn is_in_a_line(at: Int, line: Int, lines: Int, stride: Int, size: Int) {
  require 0 <= line < lines, 0 <= at - line * stride < size
  claim any other in 0..lines { 0 <= at - other * stride < size }
}

// The same for a patch of one row or one column.
pub spec fn is_run_copied(
  from: [u8],
  from_stride: Int,
  before: [u8],
  after: [u8],
  to_stride: Int,
  count: Int,
  width: Int,
) -> Bool {
  after.size == before.size
    and (every i in 0..count {
      bits_at(after, i * to_stride, width) == bits_at(from, i * from_stride, width)
    })
    and every at in 0..after.size {
      after[at] == before[at] or any i in 0..count { 0 <= at - i * to_stride < width }
    }
}

pub proof fn patch_is_done(
  matrix: Matrix,
  before: [u8],
  after: [u8],
  top: Int,
  left: Int,
  height: Int,
  length: Int,
) {
  spec (source, rows, columns, width) = (matrix.source, matrix.rows, matrix.columns, matrix.width)
  spec from_at = (top * columns + left) * width
  spec to_at = (left * rows + top) * width
  spec patch = Patch {
    from: source[from_at..],
    from_stride: columns * width,
    to_stride: rows * width,
    width,
  }

  require is_width(width),
    0 <= top,
    0 <= left,
    0 < height <= rows - top,
    0 < length <= columns - left
  require 0 <= from_at <= source.size, 0 <= to_at <= after.size, before.size == after.size
  require after[..to_at] == before[..to_at]
  require is_patched(patch, before[to_at..], after[to_at..], height, length)

  claim every row in 0..rows {
    every column in 0..columns {
      cell(after, rows, width, column, row)
        == if top <= row < top + height and left <= column < left + length {
          cell(source, columns, width, row, column)
        } else {
          cell(before, rows, width, column, row)
        }
    }
  } by {
    at = (column * rows + row) * width
    if top <= row < top + height and left <= column < left + length {
      to = (column - left) * (rows * width) + (row - top) * width
      from = (row - top) * (columns * width) + (column - left) * width
      prove to >= 0
        and from >= 0
        and at == to_at + to
        and (row * columns + column) * width == from_at + from
      prove patch.written(after[to_at..], row - top, column - left)
        == patch.read(row - top, column - left)
      bits_in_view(after, to_at, to, width)
    } else {
      prove every line in 0..length {
        at + width <= to_at + line * (rows * width)
          or at >= to_at + line * (rows * width) + height * width
      }

      same_bytes_are_same_bits(after, before, at, width)
    }
  }
}
