part of grid

// Two positions that take the same strides along an axis agree on it, and on all before it.
proof fn agree_up_to(grid: Grid, a: Int, b: Int, axis: Int) {
  require -1 <= axis < grid.lengths.size, grid.strides_to(a, axis) == grid.strides_to(b, axis)
  decreases axis + 1
  claim every earlier in 0..axis + 1 { grid.coordinate(a, earlier) == grid.coordinate(b, earlier) }

  if axis >= 0 { agree_up_to(grid, a, b, axis - 1) }
}

// One more stride along an axis either stays on it, or wraps round and is one on the axis before.
proof fn carries(grid: Grid, position: Int, next: Int, axis: Int) {
  require 0 <= axis < grid.lengths.size, grid.lengths[axis] > 0
  require grid.strides_to(next, axis) == grid.strides_to(position, axis) + 1

  spec (length, taken) = (grid.lengths[axis], grid.strides_to(position, axis))
  claim if grid.coordinate(position, axis) + 1 < length {
    grid.coordinate(next, axis) == grid.coordinate(position, axis) + 1
      and every earlier in 0..axis {
        grid.coordinate(next, earlier) == grid.coordinate(position, earlier)
      }
  } else {
    grid.coordinate(next, axis) == 0
      and grid.strides_to(next, axis - 1) == grid.strides_to(position, axis - 1) + 1
  }

  if taken % length + 1 < length { agree_up_to(grid, position, next, axis - 1) }
}

// Along a row, only the last coordinate changes.
pub proof fn stays_in_row(grid: Grid, index: [Size], position: Int, other: Int) {
  spec last = grid.lengths.size - 1

  require position >= 0, grid.is_index_of(index, position)

  claim if position <= other < position + grid.lengths[last] - index[last] {
    grid.coordinate(other, last) == index[last] + other - position
      and every axis in 0..last { grid.coordinate(other, axis) == index[axis] }
  }

  if position <= other < position + grid.lengths[last] - index[last] {
    agree_up_to(grid, position, other, last - 1)
  }
}

pub proof fn volume_is_zero(lengths: [Size], from: Int, to: Int) {
  require 0 <= from <= to <= lengths.size
  claim (volume(lengths, from, to) == 0) == any axis in from..to { lengths[axis] == 0 }

  if from < to { volume_is_zero(lengths, from, to - 1) }
}

proof fn volume_of_rest(lengths: [Size], from: Int, to: Int) {
  require 0 <= from <= to <= lengths.size
  claim volume(lengths[from..], 0, to - from) == volume(lengths, from, to)

  if from < to { volume_of_rest(lengths, from, to - 1) }
}

proof fn volume_from_front(lengths: [Size], from: Int, to: Int) {
  require 0 <= from < to <= lengths.size
  claim volume(lengths, from, to) == lengths[from] * volume(lengths, from + 1, to)

  if from + 1 < to { volume_from_front(lengths, from, to - 1) }
}

// A position's strides along an axis are its quotient by that axis's stride.
pub proof fn divides_by_stride(grid: Grid, position: Int, axis: Int) {
  spec axes = grid.lengths.size
  spec stride = volume(grid.lengths, axis + 1, axes)

  require position >= 0, -1 <= axis < axes, grid.cells() > 0
  decreases axes - axis

  claim stride > 0 and grid.strides_to(position, axis) == position / stride

  volume_is_zero(grid.lengths, 0, axes)
  if axis + 1 < axes {
    divides_by_stride(grid, position, axis + 1)
    volume_from_front(grid.lengths, axis + 1, axes)
    divides_twice(position, volume(grid.lengths, axis + 2, axes), grid.lengths[axis + 1])
  }
}

proof fn divides_twice(n: Int, a: Int, b: Int) {
  require n >= 0, a > 0, b > 0
  claim n / a / b == n / (b * a)
}

// The position of a cell, in a grid of its first `axes` axes.
pub spec fn position_of(lengths: [Size], index: [Int], axes: Int) -> Int {
  if axes <= 0 or axes > min(lengths.size, index.size) { return 0 }
  position_of(lengths, index, axes - 1) * lengths[axes - 1] + index[axes - 1]
}

// Every cell has a position.
pub proof fn has_cell(grid: Grid, index: [Int]) {
  spec axes = grid.lengths.size
  spec position = position_of(grid.lengths, index, axes)

  require index.size == axes, every axis in 0..axes { 0 <= index[axis] < grid.lengths[axis] }

  claim 0 <= position < grid.cells(),
    every axis in 0..axes { grid.coordinate(position, axis) == index[axis] }

  position_is_inside(grid.lengths, index, axes)
  has_coordinates(grid, index, position, axes)
}

proof fn position_is_inside(lengths: [Size], index: [Int], axes: Int) {
  require index.size == lengths.size, 0 <= axes <= index.size
  require every axis in 0..index.size { 0 <= index[axis] < lengths[axis] }
  claim 0 <= position_of(lengths, index, axes) < volume(lengths, 0, axes)

  if axes > 0 { position_is_inside(lengths, index, axes - 1) }
}

proof fn has_coordinates(grid: Grid, index: [Int], position: Int, axes: Int) {
  require index.size == grid.lengths.size, 0 <= axes <= index.size
  require every axis in 0..index.size { 0 <= index[axis] < grid.lengths[axis] }
  require grid.strides_to(position, axes - 1) == position_of(grid.lengths, index, axes)
  claim every axis in 0..axes { grid.coordinate(position, axis) == index[axis] }

  if axes > 0 { has_coordinates(grid, index, position, axes - 1) }
}

// Moving by whole strides of an axis changes no coordinate after it.
proof fn moves_by_strides(grid: Grid, position: Int, moved: Int, axis: Int, strides: Int) {
  spec axes = grid.lengths.size

  require 0 <= axis < axes, grid.cells() > 0, position >= 0, moved >= 0
  require moved == position + strides * volume(grid.lengths, axis + 1, axes)
  decreases axes - axis

  claim grid.strides_to(moved, axis) == grid.strides_to(position, axis) + strides
  claim every later in axis + 1..axes {
    grid.coordinate(moved, later) == grid.coordinate(position, later)
  }

  volume_is_zero(grid.lengths, 0, axes)
  if axis + 1 < axes {
    spec (length, taken) = (grid.lengths[axis + 1], grid.strides_to(position, axis + 1))
    volume_from_front(grid.lengths, axis + 1, axes)
    moves_by_strides(grid, position, moved, axis + 1, strides * length)
  }
}

// A move that stays on its axis changes no other coordinate.
pub proof fn moves_along(grid: Grid, position: Int, axis: Int, distance: Int) {
  spec axes = grid.lengths.size
  spec stride = volume(grid.lengths, axis + 1, axes)
  spec moved = position + distance * stride

  require 0 <= axis < axes, 0 <= position < grid.cells()
  require 0 <= grid.coordinate(position, axis) + distance < grid.lengths[axis]

  claim every each in 0..axes {
    grid.coordinate(moved, each)
      == grid.coordinate(position, each) + if each == axis { distance } else { 0 }
  }

  divides_by_stride(grid, position, axis)
  moves_by_strides(grid, position, moved, axis, distance)
  agree_up_to(grid, position, moved, axis - 1)
}

// Within one turn of an axis, positions are in the order of their coordinates on it.
pub proof fn orders_by_coordinate(grid: Grid, position: Int, axis: Int, limit: Int) {
  spec stride = volume(grid.lengths, axis + 1, grid.lengths.size)

  require 0 <= axis < grid.lengths.size, position >= 0, grid.cells() > 0

  claim grid.lengths[axis] * stride > 0
  claim (position % (grid.lengths[axis] * stride) < limit * stride)
    == (grid.coordinate(position, axis) < limit)

  spec (length, at) = (grid.lengths[axis], grid.coordinate(position, axis))
  volume_is_zero(grid.lengths, 0, grid.lengths.size)
  divides_by_stride(grid, position, axis)
  division_is_unique(
    position,
    length * stride,
    position / stride / length,
    at * stride + position % stride,
  )
}

proof fn volume_of_reversed(lengths: [Size], axes: Int) {
  require 0 <= axes <= lengths.size
  claim volume(lengths.reversed(), 0, axes) == volume(lengths, lengths.size - axes, lengths.size)

  if axes > 0 {
    volume_of_reversed(lengths, axes - 1)
    volume_from_front(lengths, lengths.size - axes, lengths.size)
  }
}
