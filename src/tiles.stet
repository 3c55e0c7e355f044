// Reads an array whose file stores its axes in the reverse of a grid's order. Neighbors in one
// order are far apart in the other, so it's read a tile at a time: a box of cells that makes long
// runs in both orders.
part proofs/tiles

import ./grid {
  Grid, Region, has_cell, position_of, product, divides_by_stride, volume, volume_is_zero,
}
import ./stored { Stored }

// Runs are read this many at a time, which is the side of the squares that vectors transpose.
const runs_per_strip = 16

// Shorter runs are read in wider strips.
const long_run = 64
const short_runs_per_strip = 1024

// Once a tile's reads are this many cells long, a larger one would only take more memory.
const long_read = 8192.0

pub spec fn is_in_some(tiles: [Region], grid: Grid, position: Int) -> Bool {
  any tile in tiles { grid.is_in_box(position, tile.low, tile.high) }
}

pub spec fn are_covering(tiles: [Region], grid: Grid) -> Bool {
  every position in 0..grid.cells() { is_in_some(tiles, grid, position) }
}

// Tiles of at most `max_cells` cells that cover the grid, which mustn't be empty.
pub fn tiles_of(grid: Grid, max_cells: Size) -> List<Region> {
  require max_cells > 0

  claim are_covering(result, grid)

  var cells = min(max_cells, grid.size())
  while cells > 1
      and reads_per_cell(tile_shape(grid.lengths, cells / 2), grid.lengths) * long_read <= 1.0 {
    cells /= 2
  }

  cut_into(grid, tile_shape(grid.lengths, cells))
}

// The same, for a box within a grid.
pub fn tiles_in(box: Region, max_cells: Size) -> List<Region> {
  tiles_of(Grid { lengths: shape_of(box) }, max_cells).map(tile => Region {
    low: List.filled_by(box.low.size, axis => Size(box.low[axis] + tile.low[axis])),
    high: List.filled_by(box.low.size, axis => Size(box.low[axis] + tile.high[axis])),
  })
}

// Tiles of this shape, or smaller where the grid ends.
fn cut_into(grid: Grid, shape: [Size]) -> List<Region> {
  require shape.size == grid.lengths.size, every side in shape { side > 0 }

  claim are_covering(result, grid)

  counts = Grid {
    lengths: List.filled_by(shape.size, i => Size(grid.lengths[i].ceil_div(shape[i]))),
  }

  tiles = List.filled_by(counts.size(), number => tile_at(grid, shape, counts.index_of(number)))
  prove every position in 0..grid.cells() { is_in_some(tiles, grid, position) } by {
    is_in_its_tile(tiles, grid, shape, counts, position)
  }

  tiles
}

fn tile_at(grid: Grid, shape: [Size], index: [Size]) -> Region {
  claim result.low.size == shape.size
  claim every i in 0..shape.size {
    result.low[i] == index[i] * shape[i]
      and result.high[i] == min(result.low[i] + shape[i], grid.lengths[i])
  }

  low = List.filled_by(shape.size, i => Size(index[i] * shape[i]))
  Region {
    low,
    high: List.filled_by(shape.size, i => Size(min(low[i] + shape[i], grid.lengths[i]))),
  }
}

// Tries each split of the cells between the leading and the trailing axes, for the fewest reads.
fn tile_shape(lengths: [Size], max_cells: Size) -> List<Size> {
  shapes = List.filled_by(max_cells.bit_width(), bits => {
    var shape = lengths.map(_ => Size(1))
    for axis in 0..lengths.size {
      if not grow(edit shape, axis, lengths[axis], 1 << bits) { break }
    }

    for axis in reverse 0..lengths.size {
      if not grow(edit shape, axis, lengths[axis], max_cells) { break }
    }

    shape
  })

  shapes.min_by(shape => reads_per_cell(shape, lengths)) else panic("there's a split for each bit")
}

fn reads_per_cell(shape: [Size], lengths: [Size]) -> F64 {
  1.0 / F64(run_size(shape, lengths)) + 1.0 / F64(run_size(shape.reversed(), lengths.reversed()))
}

// Lengthens one side as far as the cells allow, and returns whether it then spans its axis.
fn grow(edit shape: [Size], axis: Size, length: Size, max_cells: Size) -> Bool {
  shape[axis] = 1
  shape[axis] = min(max_cells / product(shape), length)
  shape[axis] == length
}

// How many of a box's cells are side by side in a file whose last axis is the fastest.
fn run_size(shape: [Size], lengths: [Size]) -> Size {
  var size: Size = 1
  for axis in reverse 0..shape.size {
    size *= shape[axis]
    if shape[axis] < lengths[axis] { break }
  }

  size
}

fn shape_of(tile: Region) -> List<Size> {
  List.filled_by(tile.low.size, axis => Size(tile.high[axis] - tile.low[axis]))
}

pub spec fn is_in_runs(position: Int, size: Int, starts: [Size]) -> Bool {
  any start in starts { start <= position < start + size }
}

// The runs that a tile makes in the grid's order: how long they are, and where each starts.
pub fn runs_of(grid: Grid, tile: Region) -> (Size, List<Size>) {
  // No cell of the tile is left out.
  claim every position in 0..grid.cells() {
    if grid.is_in_box(position, tile.low, tile.high) { is_in_runs(position, result.0, result.1) }
  }

  // A run crosses the tile on this axis, and spans the grid on all after it.
  var edge = grid.last_axis()
  while edge > 0 and tile.high[edge] - tile.low[edge] == grid.lengths[edge] { edge -= 1 }

  var rows: List<Size> = [0]
  for axis in 0..edge {
    // Each cell of the tile is in one of the rows, which get shorter with each axis.
    invariant has_rows(rows, grid, tile, axis)

    spec before = rows
    rows = rows_within(rows, grid.lengths[axis], tile.low[axis], tile.high[axis])
    proof adds_axis(before, rows, grid, tile, axis)
  }

  (length, low, stride) = (grid.lengths[edge], tile.low[edge], grid.stride(edge))
  size: Size = (tile.high[edge] - low) * stride
  starts = rows.map(row => Size((row * length + low) * stride))
  prove every position in 0..grid.cells() {
    if grid.is_in_box(position, tile.low, tile.high) { is_in_runs(position, size, starts) }
  } by {
    is_in_its_run(rows, starts, grid, tile, edge, position)
  }

  (size, starts)
}

// Cuts each row into `length` smaller ones, and gives the numbers of those at `low..high` in it.
fn rows_within(rows: [Size], length: Size, low: Size, high: Size) -> List<Size> {
  claim every row in rows { has_range(result, row * length + low, row * length + high) }

  var all = List<Size>()
  all.reserve(rows.size * (high - low))
  for row in rows {
    spec before = all
    for at in low..high {
      invariant before.is_prefix_of(all), has_range(all, row * length + low, row * length + at)

      all.push(row * length + at)
    }
  }

  all
}

// Gives each offset one more axis, the fastest so far, on which it takes `count` places from `low`.
fn spread_out(offsets: [Size], low: Size, count: Size, stride: Size) -> List<Size> {
  var all = List<Size>()
  all.reserve(offsets.size * count)
  for offset in offsets {
    for at in low..low + count { all.push(offset + at * stride) }
  }

  all
}

// Where the value at one of the grid's positions is when the axes are stored in reverse.
pub fn reversed_position(grid: Grid, position: Size) -> Size {
  var rest = position, reversed: Size = 0
  for length in reverse grid.lengths {
    (reversed, rest) = (reversed * length + rest % length, rest / length)
  }

  reversed
}

// Fills `into` with a tile's stored values, in the grid's order. The tile is a matrix to transpose:
// each run in the file covers its leading axes, and becomes one column.
pub fn read_tile(source: Stored, grid: Grid, tile: Region, edit into: [u8]) {
  (shape, width) = (shape_of(tile), source.header.element.width)
  split = leading_axes(shape, grid.lengths)
  var rows: List<Size> = [0], columns: List<Size> = [0]
  for axis in reverse 0..split {
    rows = spread_out(rows, 0, shape[axis], product(shape[axis + 1..]) * width)
  }

  for axis, side in shape {
    count = if axis < split { 1 } else { side }
    columns = spread_out(columns, tile.low[axis], count, product(grid.lengths[..axis]))
  }

  run_bytes = rows.size * width
  per_strip = if rows.size < long_run { short_runs_per_strip } else { runs_per_strip }
  var strip = List.filled(min(columns.size, per_strip) * run_bytes, u8(0))
  for first in 0..columns.size by per_strip {
    starts = columns[first..min(first + per_strip, columns.size)]
    edit runs = strip[..starts.size * run_bytes]
    read_runs(source, starts, rows.size, edit runs)
    transpose(runs, width, rows, edit into[first * width..])
  }
}

// How many axes a run covers. It can't go past one that the tile doesn't span, and leaves the last
// for the columns.
fn leading_axes(shape: [Size], lengths: [Size]) -> Size {
  for axis in 0..shape.size - 1 {
    if shape[axis] < lengths[axis] { return axis + 1 }
  }

  shape.size - 1
}

// Runs that follow each other in the file are read together.
fn read_runs(source: Stored, starts: [Size], run_size: Size, edit into: [u8]) {
  run_bytes = run_size * source.header.element.width
  var first = 0
  for next in 1..=starts.size {
    if next < starts.size and starts[next] == starts[next - 1] + run_size { continue }
    source.read_into(starts[first], edit into[first * run_bytes..next * run_bytes])
    first = next
  }
}

// Puts the values of each run in one column of `tile`, at the offsets in `rows`.
fn transpose(runs: [u8], width: Size, rows: [Size], edit tile: [u8]) {
  is_full = runs.size == runs_per_strip * rows.size * width and rows.size >= runs_per_strip
  match width {
    1 => transpose_singly(runs, 1, rows, edit tile)
    2 => transpose_singly(runs, 2, rows, edit tile)
    4 => if is_full {
      transpose32(runs, rows, edit tile)
    } else {
      transpose_singly(runs, 4, rows, edit tile)
    }
    else => if is_full {
      transpose64(runs, rows, edit tile)
    } else {
      transpose_singly(runs, 8, rows, edit tile)
    }
  }
}

inline fn transpose_singly(runs: [u8], width: Size, rows: [Size], edit tile: [u8]) {
  columns = runs.size / (rows.size * width)
  for row, offset in rows {
    edit values = tile[offset..][..columns * width]
    for column in 0..columns {
      values[column * width..][..width].copy_from(
        runs[(column * rows.size + row) * width..][..width]
      )
    }
  }
}

// The last square overlaps the one before it.
simd fn transpose32(runs: [u8], rows: [Size], edit tile: [u8]) {
  for next in 0..rows.size by 16 {
    first = min(next, rows.size - 16)
    var square = [[u32(0); 16]; 16], flipped = [[u32(0); 16]; 16]
    for column in 0..16 {
      values = runs[4 * (column * rows.size + first)..][..64]
      for k in 0..16 { square[column][k] = values.load_le32(4 * k) }
    }

    for row in 0..16 {
      for k in 0..16 { flipped[row][k] = square[k][row] }
    }

    for row in 0..16 {
      edit values = tile[rows[first + row]..][..64]
      for k in 0..16 { values.store_le32(4 * k, flipped[row][k]) }
    }
  }
}

simd fn transpose64(runs: [u8], rows: [Size], edit tile: [u8]) {
  for next in 0..rows.size by 8 {
    first = min(next, rows.size - 8)
    for left in 0..runs_per_strip by 8 {
      var square = [[u64(0); 8]; 8], flipped = [[u64(0); 8]; 8]
      for column in 0..8 {
        values = runs[8 * ((left + column) * rows.size + first)..][..64]
        for k in 0..8 { square[column][k] = values.load_le64(8 * k) }
      }

      for row in 0..8 {
        for k in 0..8 { flipped[row][k] = square[k][row] }
      }

      for row in 0..8 {
        edit values = tile[rows[first + row] + 8 * left..][..64]
        for k in 0..8 { values.store_le64(8 * k, flipped[row][k]) }
      }
    }
  }
}
