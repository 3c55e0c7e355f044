// How many mismatches there are, and where they sit.
import ./grid { Grid, Region }
import ./mask { Mask }

// Ghost cells and absorbing layers are seldom deeper than this.
pub const max_boundary = 8

// `by_depth[d]` counts the mismatches that are d cells from the nearest edge, and its last item
// counts those that are too deep to be in a boundary.
pub data Spread { first: Size, region: Region, by_depth: [Int; max_boundary + 1] }

pub fn Spread.count(self) -> Int { @by_depth.sum() }

// A boundary takes at most a quarter of an axis at each end. So a short axis, such as x, y and z in
// a list of particles, has none.
pub fn thickest_boundary(length: Size) -> Size { min(length / 4, max_boundary) }

fn depth_along(at: Size, length: Size) -> Int {
  depth = min(at, length - 1 - at)
  if depth < thickest_boundary(length) { depth } else { max_boundary }
}

// Locates the mismatches among `count` values from position `start`. It takes a row at a time, and
// only looks at single cells near the row's ends.
pub fn locate(grid: Grid, start: Size, count: Size, mismatches: Mask) -> Spread? {
  first = start + (try mismatches.first())
  last = grid.last_axis()
  length = grid.lengths[last]
  var low = grid.index_of(first), high = low.map(at => Size(at + 1))
  var by_depth = [0; max_boundary + 1]
  grid.each_row(start, count, (index, from, to) => {
    in_row = mismatches.count_in(from, to)
    if in_row == 0 { return }

    // Only a mismatch outside the columns that have one already can widen the region.
    origin = from - index[last]  // Where the row's first column is, or would be.
    if from < origin + low[last]
        and mismatches.first_in(from, min(origin + low[last], to)) is some(at) {
      low[last] = at - origin
    }

    if origin + high[last] < to
        and mismatches.last_in(max(origin + high[last], from), to) is some(at) {
      high[last] = at - origin + 1
    }

    var row_depth = max_boundary
    for axis in 0..last {
      low[axis] = min(low[axis], index[axis])
      high[axis] = max(high[axis], index[axis] + 1)
      row_depth = min(row_depth, depth_along(index[axis], grid.lengths[axis]))
    }

    // These cells are nearer to an end of the row than the row is to any other edge.
    layers = min(row_depth, thickest_boundary(length))
    var at_ends = 0
    if layers > 0 {
      left = mismatches.eight_in(origin, from, to) & u8((1 << layers) - 1)
      right = mismatches.eight_in(origin + length - 8, from, to) & ~u8(255 >> layers)
      at_ends = left.count_ones() + right.count_ones()
      for depth in 0..max_boundary {
        by_depth[depth] += Int((left >> depth) & 1) + Int((right >> (7 - depth)) & 1)
      }
    }

    by_depth[row_depth] += in_row - at_ends
  })

  Spread { first, region: Region { low, high }, by_depth }
}

pub fn Spread.join(edit self, other: Spread) {
  @first = min(@first, other.first)
  for axis in 0..@region.low.size {
    @region.low[axis] = min(@region.low[axis], other.region.low[axis])
    @region.high[axis] = max(@region.high[axis], other.region.high[axis])
  }

  for depth in 0..=max_boundary { @by_depth[depth] += other.by_depth[depth] }
}
