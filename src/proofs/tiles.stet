part of tiles

spec fn is_tile(tile: Region, grid: Grid, shape: [Size], counts: Grid, number: Int) -> Bool {
  tile.low.size == shape.size == grid.lengths.size and every i in 0..shape.size {
    tile.low[i] == counts.coordinate(number, i) * shape[i]
      and tile.high[i] == min(tile.low[i] + shape[i], grid.lengths[i])
  }
}

// On each axis, a cell's tile is its coordinate divided by the tile's side.
proof fn is_in_its_tile(tiles: [Region], grid: Grid, shape: [Size], counts: Grid, position: Int) {
  spec axes = shape.size

  require axes == grid.lengths.size == counts.lengths.size, tiles.size == counts.cells()
  require every i in 0..axes {
    shape[i] > 0 and counts.lengths[i] == grid.lengths[i].ceil_div(shape[i])
  }

  require every number, tile in tiles { is_tile(tile, grid, shape, counts, number) }
  require 0 <= position < grid.cells()

  claim is_in_some(tiles, grid, position)

  spec index = range_list(0, axes).map(i => grid.coordinate(position, i) / shape[i])
  spec number = position_of(counts.lengths, index, axes)
  volume_is_zero(grid.lengths, 0, axes)

  has_cell(counts, index)
  prove grid.is_in_box(position, tiles[number].low, tiles[number].high)
}

spec fn has_number(numbers: [Size], wanted: Int) -> Bool {
  any number in numbers { number == wanted }
}

spec fn has_range(numbers: [Size], from: Int, to: Int) -> Bool {
  every wanted in from..to { has_number(numbers, wanted) }
}

// Whether it has each row that the tile's cells are in, if rows are numbered by the first `axes`.
spec fn has_rows(rows: [Size], grid: Grid, tile: Region, axes: Int) -> Bool {
  if axes == 0 { return has_number(rows, 0) }
  every position in 0..grid.cells() {
    not grid.is_in_box(position, tile.low, tile.high)
      or has_number(rows, grid.strides_to(position, axes - 1))
  }
}

proof fn has_its_row(rows: [Size], grid: Grid, tile: Region, axis: Int, position: Int) {
  require 0 <= axis < grid.lengths.size, has_rows(rows, grid, tile, axis)
  require 0 <= position < grid.cells(), grid.is_in_box(position, tile.low, tile.high)

  spec row = grid.strides_to(position, axis - 1)
  claim has_number(rows, row)
  claim row * grid.lengths[axis] + tile.low[axis]
    <= grid.strides_to(position, axis)
    < row * grid.lengths[axis] + tile.high[axis]

  volume_is_zero(grid.lengths, 0, grid.lengths.size)
  divides_by_stride(grid, position, -1)
}

proof fn adds_axis(before: [Size], rows: [Size], grid: Grid, tile: Region, axis: Int) {
  require 0 <= axis < min(grid.lengths.size, tile.low.size), has_rows(before, grid, tile, axis)

  spec length = grid.lengths[axis]

  require every row in before {
    has_range(rows, row * length + tile.low[axis], row * length + tile.high[axis])
  }

  claim has_rows(rows, grid, tile, axis + 1)

  prove every position in 0..grid.cells() {
    if grid.is_in_box(position, tile.low, tile.high) {
      has_number(rows, grid.strides_to(position, axis))
    }
  } by {
    has_its_row(before, grid, tile, axis, position)
  }
}

proof fn is_in_its_run(
  rows: [Size],
  starts: [Size],
  grid: Grid,
  tile: Region,
  edge: Int,
  position: Int,
) {
  spec stride = volume(grid.lengths, edge + 1, grid.lengths.size)

  require 0 <= edge < grid.lengths.size, has_rows(rows, grid, tile, edge), starts.size == rows.size
  require 0 <= position < grid.cells(), grid.is_in_box(position, tile.low, tile.high)
  require every i, row in rows {
    starts[i] == (row * grid.lengths[edge] + tile.low[edge]) * stride
  }

  claim is_in_runs(position, (tile.high[edge] - tile.low[edge]) * stride, starts)

  has_its_row(rows, grid, tile, edge, position)
  divides_by_stride(grid, position, edge)
}
