// How many mismatches there are, and where they sit.
part proofs/spread

import ./grid { Grid, Region, stays_in_row }
import ./mask { Mask }

// Ghost cells and absorbing layers are seldom deeper than this.
pub const max_boundary = 8

// `by_depth[d]` counts the mismatches that are d cells from the nearest edge, and its last item
// counts those that are too deep to be in a boundary.
pub data Spread { first: Size, region: Region, by_depth: [Size; max_boundary + 1] }

pub fn Spread.count(self) -> Int { @by_depth.sum(count => Int(count)) }

// A boundary takes at most a quarter of an axis at each end. So a short axis, such as x, y and z in
// a list of particles, has none. Nor does the time axis.
pub fn thickest_boundary(length: Size, is_time: Bool) -> Size {
  if is_time { 0 } else { min(length / 4, max_boundary) }
}

fn depth_along(at: Size, length: Size, is_time: Bool) -> Int {
  depth = min(at, length - 1 - at)
  if depth < thickest_boundary(length, is_time) { depth } else { max_boundary }
}

// How many cells a position is from the nearest edge of the first `axes` axes, or `max_boundary`
// if no boundary reaches it.
pub spec fn depth_of(grid: Grid, position: Int, axes: Int) -> Int {
  claim 0 <= result <= max_boundary

  if axes <= 0 or axes > grid.lengths.size { return max_boundary }
  (at, length) = (grid.coordinate(position, axes - 1), grid.lengths[axes - 1])
  min(depth_of(grid, position, axes - 1), plain_depth(at, length, grid.time_axis == axes - 1))
}

spec fn plain_depth(at: Int, length: Int, is_time: Bool) -> Int {
  depth = max(min(at, length - 1 - at), 0)
  if not is_time and 4 * (depth + 1) <= length { min(depth, max_boundary) } else { max_boundary }
}

// Whether it takes account of a mismatch at this position, both in its region and by its depth.
pub spec fn Spread.covers(self, grid: Grid, position: Int) -> Bool {
  grid.is_in_box(position, @region.low, @region.high)
    and @by_depth[depth_of(grid, position, grid.lengths.size)] > 0
}

// Locates the mismatches among `count` values from position `start`. It takes a row at a time, and
// only looks at single cells near the row's ends.
pub fn locate(grid: Grid, start: Size, count: Size, mismatches: Mask) -> Spread? {
  claim (result is none) == (mismatches.first() is none)
  claim if result is some(spread) {
    spread.first - start == mismatches.first()
      and spread.count() == mismatches.among(0, count)
      and every at in 0..count { not mismatches.has(at) or spread.covers(grid, start + at) }
  }

  first = start + (try mismatches.first())
  var low = grid.index_of(first), high = low.map(at => Size(at + 1))
  var by_depth = [0; max_boundary + 1]
  grid.each_row(start, count, (index, from, to) => {
    invariant by_depth.sum() == mismatches.among(0, from)

    // The box holds every mismatch so far.
    invariant are_in_box(grid, start, mismatches, 0, from, low, high)

    // No mismatch so far is at a depth whose count is 0.
    invariant are_counted(grid, start, mismatches, 0, from, by_depth)

    in_row = mismatches.count_in(from, to)
    proof mask.none_among(mismatches, from, to)
    if in_row == 0 { return }

    spec (low_before, high_before, counts_before) = (low, high, by_depth)
    last = grid.last_axis()
    row = Row {
      origin: from - index[last],
      length: grid.lengths[last],
      from,
      to,
      is_time: grid.time_axis == last,
    }

    widen_columns(edit low[last], edit high[last], mismatches, row)

    var row_depth = max_boundary
    for axis in 0..last {
      invariant row_depth == depth_of(grid, start + from, axis)

      low[axis] = min(low[axis], index[axis])
      high[axis] = max(high[axis], index[axis] + 1)
      row_depth =
        min(row_depth, depth_along(index[axis], grid.lengths[axis], grid.time_axis == axis))
    }

    add_depths(edit by_depth, mismatches, row, row_depth, in_row)
    proof boxes_row(grid, start, mismatches, index, row, low_before, high_before, low, high)
    proof counts_row(grid, start, mismatches, index, row, counts_before, by_depth)
  })

  var counts = [Size(0); max_boundary + 1]
  for depth in 0..=max_boundary { counts[depth] = by_depth[depth] }
  Spread { first, region: Region { low, high }, by_depth: counts }
}

// The part `from..to` of a row. `origin` is where its first column is, or would be.
data Row { origin: Int, length: Size, from: Size, to: Size, is_time: Bool }

// Only a mismatch outside the columns that have one already can widen the region.
inline fn widen_columns(edit low: Size, edit high: Size, mismatches: Mask, row: Row) {
  claim low <= old low, high >= old high, are_in_columns(mismatches, row, low, high)

  Row { origin, from, to, .. } = row
  if from < origin + low and mismatches.first_in(from, min(origin + low, to)) is some(at) {
    low = at - origin
  }

  if origin + high < to and mismatches.last_in(max(origin + high, from), to) is some(at) {
    high = at - origin + 1
  }
}

// Counts the `in_row` mismatches of a row that's `row_depth` cells from the other axes' edges.
inline fn add_depths(
  edit by_depth: [Int; max_boundary + 1],
  mismatches: Mask,
  row: Row,
  row_depth: Int,
  in_row: Size,
) {
  spec is_right =
    row.is_whole() and in_row == mismatches.among(row.from, row.to) and are_counts(old by_depth)
  claim by_depth.sum() == (old by_depth).sum() + in_row
  claim if is_right {
    has_grown(by_depth, old by_depth) and are_counted_in_row(mismatches, row, row_depth, by_depth)
  }

  // These cells are nearer to an end of the row than the row is to any other edge.
  Row { origin, length, from, to, is_time } = row
  layers = min(row_depth, thickest_boundary(length, is_time))
  var at_ends = 0
  if layers > 0 {
    left = mismatches.eight_in(origin, from, to) & u8((1 << layers) - 1)
    right = mismatches.eight_in(origin + length - 8, from, to) & ~u8(255 >> layers)
    at_ends = left.count_ones() + right.count_ones()

    proof if is_right { counts_ends(mismatches, row, layers, left, right) }
    add_ends(edit by_depth, left, right)
  }

  spec (inner, outer) = (row.clamped(origin + layers), row.clamped(origin + length - layers))
  proof mask.none_among(mismatches, inner, outer)
  by_depth[row_depth] += in_row - at_ends
}

inline fn add_ends(edit by_depth: [Int; max_boundary + 1], left: u8, right: u8) {
  claim by_depth.sum() == (old by_depth).sum() + left.count_ones() + right.count_ones()
  claim every depth in 0..max_boundary + 1 {
    by_depth[depth]
      == (old by_depth)[depth] + Int(has_bit(left, depth)) + Int(has_bit(right, 7 - depth))
  }

  for depth in 0..max_boundary {
    by_depth[depth] += Int((left >> depth) & 1) + Int((right >> (7 - depth)) & 1)
  }
}

pub fn Spread.join(edit self, other: Spread) {
  require other.region.low.size == @region.low.size

  claim @first == min(old @first, other.first), @count() == (old self).count() + other.count()
  claim is_wider(@region.low, @region.high, old @region.low, old @region.high)
  claim is_wider(@region.low, @region.high, other.region.low, other.region.high)

  claim every depth in 0..max_boundary + 1 {
    @by_depth[depth] == (old @by_depth)[depth] + other.by_depth[depth]
  }

  @first = min(@first, other.first)
  for axis in 0..@region.low.size {
    @region.low[axis] = min(@region.low[axis], other.region.low[axis])
    @region.high[axis] = max(@region.high[axis], other.region.high[axis])
  }

  for depth in 0..=max_boundary { @by_depth[depth] += other.by_depth[depth] }
}
