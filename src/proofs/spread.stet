part of spread

spec fn are_counts(by_depth: [Int]) -> Bool {
  every count in by_depth { count >= 0 }
}

pub spec fn is_wider(low: [Size], high: [Size], inner_low: [Size], inner_high: [Size]) -> Bool {
  low.size == high.size == inner_low.size == inner_high.size and every axis in 0..low.size {
    low[axis] <= inner_low[axis] and inner_high[axis] <= high[axis]
  }
}

proof fn same_cells_are_as_deep(grid: Grid, a: Int, b: Int, axes: Int) {
  require every axis in 0..axes { grid.coordinate(a, axis) == grid.coordinate(b, axis) }
  claim depth_of(grid, a, axes) == depth_of(grid, b, axes)

  if axes > 0 { same_cells_are_as_deep(grid, a, b, axes - 1) }
}

spec fn Row.has(self, mismatches: Mask, at: Int) -> Bool {
  @from <= at < @to and mismatches.has(at)
}

spec fn Row.clamped(self, at: Int) -> Int { min(max(at, @from), @to) }

spec fn low_ones(byte: u8, count: Int) -> Int {
  if count <= 0 { 0 } else { low_ones(byte, count - 1) + Int(has_bit(byte, count - 1)) }
}

proof fn adds_bits(byte: u8) {
  claim byte.count_ones()
    == Int(has_bit(byte, 0))
      + Int(has_bit(byte, 1))
      + Int(has_bit(byte, 2))
      + Int(has_bit(byte, 3))
      + Int(has_bit(byte, 4))
      + Int(has_bit(byte, 5))
      + Int(has_bit(byte, 6))
      + Int(has_bit(byte, 7))
  claim byte.count_ones() == low_ones(byte, 8)
}

// A byte that has the row's bits for `low..high`, counted from `origin`, has as many as the row.
proof fn counts_byte(
  mismatches: Mask,
  row: Row,
  byte: u8,
  origin: Int,
  low: Int,
  high: Int,
  count: Int,
) {
  require row.from <= row.to, 0 <= low <= high, 0 <= count <= 8
  require every k in 0..8 {
    has_bit(byte, k) == (low <= k < high and row.has(mismatches, origin + k))
  }

  decreases count

  spec (begin, end) = (row.clamped(origin + low), row.clamped(origin + min(max(count, low), high)))
  claim low_ones(byte, count) == mismatches.among(begin, end)

  if count > 0 {
    counts_byte(mismatches, row, byte, origin, low, high, count - 1)
  }
}

proof fn counts_ends(mismatches: Mask, row: Row, layers: Int, left: u8, right: u8) {
  spec end = row.origin + row.length
  spec (inner, outer) = (row.clamped(row.origin + layers), row.clamped(end - layers))

  require row.origin <= row.from <= row.to <= end, 0 <= layers <= 8, 2 * layers <= row.length
  require every k in 0..8 {
    has_bit(left, k) == (k < layers and row.has(mismatches, row.origin + k))
  }

  require every k in 0..8 {
    has_bit(right, k) == (k >= 8 - layers and row.has(mismatches, end - 8 + k))
  }

  claim left.count_ones() + right.count_ones()
    == mismatches.among(row.from, row.to) - mismatches.among(inner, outer)

  adds_bits(left)
  adds_bits(right)
  counts_byte(mismatches, row, left, row.origin, 0, layers, 8)
  counts_byte(mismatches, row, right, end - 8, 8 - layers, 8, 8)
  mask.counts_add_up(mismatches, row.from, inner, outer)
}

spec fn Row.is_whole(self) -> Bool { @origin <= @from <= @to <= @origin + @length }

spec fn has_grown(by_depth: [Int; max_boundary + 1], before: [Int; max_boundary + 1]) -> Bool {
  every depth in 0..max_boundary + 1 { by_depth[depth] >= before[depth] }
}

spec fn are_in_box(
  grid: Grid,
  start: Int,
  mismatches: Mask,
  from: Int,
  to: Int,
  low: [Size],
  high: [Size],
) -> Bool {
  every at in from..to {
    not mismatches.has(at) or grid.is_in_box(start + at, low, high)
  }
}

spec fn are_counted(
  grid: Grid,
  start: Int,
  mismatches: Mask,
  from: Int,
  to: Int,
  by_depth: [Int; max_boundary + 1],
) -> Bool {
  every at in from..to {
    not mismatches.has(at) or by_depth[depth_of(grid, start + at, grid.lengths.size)] > 0
  }
}

spec fn are_in_columns(mismatches: Mask, row: Row, low: Int, high: Int) -> Bool {
  every at in row.from..row.to { not mismatches.has(at) or low <= at - row.origin < high }
}

spec fn are_counted_in_row(
  mismatches: Mask,
  row: Row,
  row_depth: Int,
  by_depth: [Int; max_boundary + 1],
) -> Bool {
  row_depth >= 0 and every at in row.from..row.to {
    not mismatches.has(at)
      or by_depth[min(row_depth, plain_depth(at - row.origin, row.length, row.is_time))] > 0
  }
}

spec fn is_row_of(grid: Grid, start: Int, index: [Size], row: Row) -> Bool {
  last = grid.lengths.size - 1
  start >= 0
    and grid.is_index_of(index, start + row.from)
    and row.is_whole()
    and row.origin == row.from - index[last]
    and row.length == grid.lengths[last]
    and row.is_time == (grid.time_axis == last)
}

proof fn boxes_row(
  grid: Grid,
  start: Int,
  mismatches: Mask,
  index: [Size],
  row: Row,
  low_before: [Size],
  high_before: [Size],
  low: [Size],
  high: [Size],
) {
  spec last = grid.lengths.size - 1

  require is_row_of(grid, start, index, row), low.size == grid.lengths.size
  require are_in_box(grid, start, mismatches, 0, row.from, low_before, high_before)
  require is_wider(low, high, low_before, high_before),
    are_in_columns(mismatches, row, low[last], high[last])
  require every axis in 0..last { low[axis] <= index[axis] < high[axis] }

  claim are_in_box(grid, start, mismatches, 0, row.to, low, high)

  prove every at in row.from..row.to {
    not mismatches.has(at) or grid.is_in_box(start + at, low, high)
  } by {
    stays_in_row(grid, index, start + row.from, start + at)
  }
}

proof fn counts_row(
  grid: Grid,
  start: Int,
  mismatches: Mask,
  index: [Size],
  row: Row,
  before: [Int; max_boundary + 1],
  by_depth: [Int; max_boundary + 1],
) {
  spec last = grid.lengths.size - 1
  spec row_depth = depth_of(grid, start + row.from, last)

  require is_row_of(grid, start, index, row),
    are_counted(grid, start, mismatches, 0, row.from, before)
  require has_grown(by_depth, before), are_counted_in_row(mismatches, row, row_depth, by_depth)

  claim are_counted(grid, start, mismatches, 0, row.to, by_depth)

  prove every at in row.from..row.to {
    depth_of(grid, start + at, last + 1)
      == min(row_depth, plain_depth(at - row.origin, row.length, row.is_time))
  } by {
    stays_in_row(grid, index, start + row.from, start + at)
    same_cells_are_as_deep(grid, start + row.from, start + at, last)
  }
}
