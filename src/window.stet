// Cuts the time axis into windows of steps, which are traced separately. A long series has about as
// many steps as values, so their measures couldn't all be kept.
import ./grid { Grid, Region, divides_by_stride }

// The `size` steps from step `first`. In the old file, each step has `stride` values in a row, and
// after the last of the array's `length` steps, step 0 comes round again.
pub data Window { first: Size, size: Size, stride: Size, length: Size }
  where stride > 0 and length > 0

// The step that a position is in, counted from the window's first.
pub spec fn Window.slot_of(self, position: Int) -> Int { position / @stride % @length - @first }

// The windows of a grid that isn't empty, in order. If it needs several, they're cut so that the
// cores get equal shares. A grid without a time axis is one step.
pub fn windows_of(grid: Grid, max_steps: Size, cores: Size) -> List<Window> {
  // A value's step is its index along the time axis.
  claim every window in result {
    every position in 0..grid.cells() {
      window.first + window.slot_of(position)
        == if grid.time_axis is some(axis) { grid.coordinate(position, axis) } else { 0 }
    }
  }

  axis = grid.time_axis else return [Window { first: 0, size: 1, stride: grid.size(), length: 1 }]
  (length, stride) = (grid.lengths[axis], grid.stride(axis))
  prove every position in 0..grid.cells() {
    grid.coordinate(position, axis) == position / stride % length
  } by {
    divides_by_stride(grid, position, axis)
  }

  wanted = if length <= max_steps { 1 } else { length.ceil_div(max_steps).round_up(cores) }
  size = length.ceil_div(wanted)
  List.filled_by(length.ceil_div(size), i => Window {
    first: i * size,
    size: min(size, length - i * size),
    stride,
    length,
  })
}

// The cells of its steps.
pub fn Window.box(self, grid: Grid) -> Region {
  var box = grid.whole()
  if grid.time_axis is some(axis) { (box.low[axis], box.high[axis]) = (@first, @first + @size) }
  box
}

// Passes on each of `count` values from position `start`, counted from there, with its step,
// counted from the window's first. It saves dividing for each value.
pub inline fn Window.each_value(self, start: Size, count: Size, visit: fn(Int, Int)) {
  var step = start / @stride % @length, next_step_at = @stride - start % @stride
  for at in 0..count {
    invariant at <= next_step_at,
      next_step_at - @stride <= at,
      (start + next_step_at) % @stride == 0
    invariant step == ((start + next_step_at) / @stride - 1) % @length

    if at == next_step_at {
      step = if step + 1 == @length { 0 } else { step + 1 }
      next_step_at += @stride
    }

    // This is what the claims of the callers' loops rely on.
    prove step - @first == @slot_of(start + at)
    visit(at, step - @first)
  }
}
