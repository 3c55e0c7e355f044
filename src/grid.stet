// Where a value sits in an array. Inside the program, axes are in the order that the file stores
// them, with the fastest last. A Fortran-order array's are reversed again for the user.
part proofs/grid

pub data Grid {
  lengths: List<Size>,
  is_reversed: Bool = false,
  is_scalar: Bool = false,
  time_axis: Size? = none,
} where lengths.size > 0

// The cells from `low` up to, but not including, `high` on each axis.
pub data Region { low: List<Size>, high: List<Size> } where low.size == high.size

// How many of this axis's strides, along it and round it, lead to a position.
pub spec fn Grid.strides_to(self, position: Int, axis: Int) -> Int {
  claim result >= 0
  decreases @lengths.size - axis

  if axis < -1 or axis + 1 >= @lengths.size { return max(position, 0) }
  @strides_to(position, axis + 1) / max(@lengths[axis + 1], 1)
}

// A position's index on one axis.
pub spec fn Grid.coordinate(self, position: Int, axis: Int) -> Int {
  if 0 <= axis < @lengths.size { @strides_to(position, axis) % max(@lengths[axis], 1) } else { 0 }
}

pub spec fn Grid.is_index_of(self, index: [Size], position: Int) -> Bool {
  index.size == @lengths.size and every axis in 0..index.size {
    index[axis] == @coordinate(position, axis) and index[axis] < @lengths[axis]
  }
}

// Whether the cell at this position is in the box from `low` to `high`.
pub spec fn Grid.is_in_box(self, position: Int, low: [Size], high: [Size]) -> Bool {
  low.size == high.size == @lengths.size
    and every axis in 0..low.size { low[axis] <= @coordinate(position, axis) < high[axis] }
}

// A single number, whose shape is (), is treated as a list of one, except in an index for the user.
pub fn Grid.of(shape: [Size], is_fortran_order: Bool) -> Grid {
  claim result.cells() == volume(shape, 0, shape.size)

  proof volume_of_reversed(shape, shape.size)
  if shape.is_empty() { return Grid { lengths: [1], is_scalar: true } }
  Grid {
    lengths: if is_fortran_order { shape.reversed() } else { shape },
    is_reversed: is_fortran_order,
  }
}

// `time` is counted as NumPy does. A grid without that axis has no time axis.
pub fn Grid.with_time(self, time: Int?) -> Grid {
  claim result.lengths == @lengths

  axes = if @is_scalar { 0 } else { @lengths.size }
  if time is some(axis) and -axes <= axis < axes {
    return Grid { ..self, time_axis: @user_axis(axis.floor_mod(axes)) }
  }

  Grid { ..self, time_axis: none }
}

// The product of the lengths on the axes `from..to`.
pub spec fn volume(lengths: [Size], from: Int, to: Int) -> Int {
  claim result >= 0
  decreases to

  if from < 0 or to <= from or to > lengths.size {
    1
  } else {
    volume(lengths, from, to - 1) * lengths[to - 1]
  }
}

pub fn product(lengths: [Size]) -> Size {
  claim result == volume(lengths, 0, lengths.size)

  proof volume_is_zero(lengths, 0, lengths.size)
  if lengths.has(0) { return 0 }
  var total: Size = 1
  for length in lengths { total *= length }
  total
}

pub spec fn Grid.cells(self) -> Int { volume(@lengths, 0, @lengths.size) }

pub fn Grid.size(self) -> Size {
  claim result == @cells()

  product(@lengths)
}

pub fn Grid.last_axis(self) -> Size { @lengths.size - 1 }

pub fn Grid.whole(self) -> Region { Region { low: @lengths.map(_ => Size(0)), high: @lengths } }

// How far apart in the file two neighbors along this axis are.
pub fn Grid.stride(self, axis: Size) -> Size {
  require axis < @lengths.size

  claim result == volume(@lengths, axis + 1, @lengths.size)

  proof volume_of_rest(@lengths, axis + 1, @lengths.size)
  product(@lengths[axis + 1..])
}

pub fn Grid.index_of(self, position: Size) -> List<Size> {
  claim @is_index_of(result, position)

  var index = copy @lengths, rest = position
  for axis in reverse 0..@lengths.size {
    invariant index.size == @lengths.size, rest == @strides_to(position, axis - 1)

    (index[axis], rest) = (rest % @lengths[axis], rest / @lengths[axis])
  }

  index
}

// Cuts `count` values from position `start` into rows along the last axis, of which the first and
// last may be partial. Passes on each row's first cell, and its range counted from `start`.
pub inline fn Grid.each_row(self, start: Size, count: Size, visit: fn([Size], Int, Int)) {
  last = @last_axis()
  var index = @index_of(start), from: Size = 0
  while from < count {
    invariant from <= count, from == count or @is_index_of(index, start + from)

    to = min(from + @lengths[last] - index[last], count)
    visit(index, from, to)
    @next_row(edit index, proof_only(start + from))
    from = to
  }
}

// Moves the index of the cell at `position` to the first cell of the next row.
inline fn Grid.next_row(self, edit index: [Size], position: ProofOnly<Int>) {
  spec next = position + @lengths[@lengths.size - 1] - @coordinate(position, @lengths.size - 1)
  proved require position >= 0, @is_index_of(index, position)
  claim @is_index_of(index, next)

  last = @last_axis()
  index[last] = 0
  for axis in reverse 0..last {
    // One stride is still to be carried into the axes that are left.
    invariant @strides_to(next, axis - 1) == @strides_to(position, axis - 1) + 1

    proof carries(self, position, next, axis)
    index[axis] += 1
    if index[axis] < @lengths[axis] { break }
    index[axis] = 0
  }
}

pub fn Region.size(self) -> Size {
  product(List.filled_by(@low.size, axis => Size(@high[axis] - @low[axis])))
}

pub fn Region.contains(self, other: Region) -> Bool {
  require other.low.size == @low.size

  claim result == every axis in 0..@low.size {
    @low[axis] <= other.low[axis] and other.high[axis] <= @high[axis]
  }

  for axis in 0..@low.size {
    if other.low[axis] < @low[axis] or other.high[axis] > @high[axis] { return false }
  }

  true
}

pub fn Grid.user_axis(self, axis: Size) -> Size {
  if @is_reversed { @last_axis() - axis } else { axis }
}

fn Grid.listed(self, parts: [Text]) -> Text {
  if @is_scalar { return "()" }
  if @is_reversed { parts.reversed().join(", ") } else { parts.join(", ") }
}

// A position as a NumPy index, such as [3, 7].
pub fn Grid.position_text(self, position: Size) -> Text {
  "[{@listed(@index_of(position).map(at => "{at}"))}]"
}

// A region as a NumPy slice, such as [3, 10:20, :].
pub fn Grid.region_text(self, region: Region) -> Text {
  parts = List.filled_by(@lengths.size, axis => {
    (low, high) = (region.low[axis], region.high[axis])
    if high - low == 1 {
      "{low}"
    } else if high - low == @lengths[axis] {
      ":"
    } else {
      "{low}:{high}"
    }
  })

  "[{@listed(parts)}]"
}
