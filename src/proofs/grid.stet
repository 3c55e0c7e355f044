part of grid

// Two positions that take the same steps along an axis agree on it, and on all before it.
proof fn agree_up_to(grid: Grid, a: Int, b: Int, axis: Int) {
  require -1 <= axis < grid.lengths.size, grid.steps_to(a, axis) == grid.steps_to(b, axis)
  decreases axis + 1
  claim every earlier in 0..axis + 1 { grid.coordinate(a, earlier) == grid.coordinate(b, earlier) }

  if axis >= 0 { agree_up_to(grid, a, b, axis - 1) }
}

// One more step along an axis either stays on it, or wraps round and is a step on the one before.
proof fn carries(grid: Grid, position: Int, next: Int, axis: Int) {
  require 0 <= axis < grid.lengths.size, grid.lengths[axis] > 0
  require grid.steps_to(next, axis) == grid.steps_to(position, axis) + 1

  spec (length, steps) = (grid.lengths[axis], grid.steps_to(position, axis))
  claim if grid.coordinate(position, axis) + 1 < length {
    grid.coordinate(next, axis) == grid.coordinate(position, axis) + 1
      and every earlier in 0..axis {
        grid.coordinate(next, earlier) == grid.coordinate(position, earlier)
      }
  } else {
    grid.coordinate(next, axis) == 0
      and grid.steps_to(next, axis - 1) == grid.steps_to(position, axis - 1) + 1
  }

  if steps % length + 1 < length {
    division_is_unique(steps + 1, length, steps / length, steps % length + 1)
    agree_up_to(grid, position, next, axis - 1)
  } else {
    division_is_unique(steps + 1, length, steps / length + 1, 0)
  }
}

proof fn starts_next_row(grid: Grid, position: Int) {
  spec last = grid.lengths.size - 1
  spec next = position + grid.lengths[last] - grid.coordinate(position, last)

  require position >= 0, grid.lengths[last] > 0

  claim grid.coordinate(next, last) == 0,
    grid.steps_to(next, last - 1) == grid.steps_to(position, last - 1) + 1

  division_is_unique(next, grid.lengths[last], position / grid.lengths[last] + 1, 0)
}

// Along a row, only the last coordinate changes.
pub proof fn stays_in_row(grid: Grid, index: [Size], position: Int, other: Int) {
  spec last = grid.lengths.size - 1

  require position >= 0, grid.is_index_of(index, position)

  claim if position <= other < position + grid.lengths[last] - index[last] {
    grid.coordinate(other, last) == index[last] + other - position
      and every axis in 0..last { grid.coordinate(other, axis) == index[axis] }
  }

  if position <= other < position + grid.lengths[last] - index[last] {
    division_is_unique(
      other,
      grid.lengths[last],
      position / grid.lengths[last],
      index[last] + other - position,
    )
    agree_up_to(grid, position, other, last - 1)
  }
}
