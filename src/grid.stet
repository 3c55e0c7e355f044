// Where a value sits in an array. Inside the program, axes are in the order that the file stores
// them, with the fastest last. A Fortran-order array's are reversed again for the user.

pub data Grid { lengths: List<Size>, is_reversed: Bool = false } where lengths.size > 0

// The cells from `low` up to, but not including, `high` on each axis.
pub data Region { low: List<Size>, high: List<Size> } where low.size == high.size

// A single number, whose shape is (), is treated as a list of one.
pub fn Grid.of(shape: [Size], is_fortran_order: Bool) -> Grid {
  if shape.is_empty() { return Grid { lengths: [1] } }
  Grid {
    lengths: if is_fortran_order { shape.reversed() } else { shape },
    is_reversed: is_fortran_order,
  }
}

pub fn product(lengths: [Size]) -> Size {
  if lengths.has(0) { return 0 }
  var total: Size = 1
  for length in lengths { total *= length }
  total
}

pub fn Grid.size(self) -> Size { product(@lengths) }

pub fn Grid.last_axis(self) -> Size { @lengths.size - 1 }

// How far apart in the file two neighbors along this axis are.
pub fn Grid.stride(self, axis: Size) -> Size { product(@lengths[axis + 1..]) }

pub fn Grid.index_of(self, position: Size) -> List<Size> {
  List.filled_by(@lengths.size, axis => position / @stride(axis) % @lengths[axis])
}

// Cuts `count` values from position `start` into rows along the last axis, of which the first and
// last may be partial. Passes on each row's first cell, and its range counted from `start`.
pub inline fn Grid.each_row(self, start: Size, count: Size, visit: fn([Size], Size, Size)) {
  last = @last_axis()
  var index = @index_of(start), from: Size = 0
  while from < count {
    to = min(from + @lengths[last] - index[last], count)
    visit(index, from, to)
    from = to

    index[last] = 0
    for axis in reverse 0..last {
      index[axis] += 1
      if index[axis] < @lengths[axis] { break }
      index[axis] = 0
    }
  }
}

pub fn Region.size(self) -> Size {
  product(List.filled_by(@low.size, axis => Size(@high[axis] - @low[axis])))
}

pub fn Region.contains(self, other: Region) -> Bool {
  for axis in 0..@low.size {
    if other.low[axis] < @low[axis] or other.high[axis] > @high[axis] { return false }
  }

  true
}

pub fn Grid.user_axis(self, axis: Size) -> Size {
  if @is_reversed { @last_axis() - axis } else { axis }
}

fn Grid.listed(self, parts: [Text]) -> Text {
  if @is_reversed { parts.reversed().join(", ") } else { parts.join(", ") }
}

// A position as a NumPy index, such as [3, 7].
pub fn Grid.position_text(self, position: Size) -> Text {
  "[{@listed(@index_of(position).map(at => "{at}"))}]"
}

// A region as a NumPy slice, such as [3, 10:20, :].
pub fn Grid.region_text(self, region: Region) -> Text {
  parts = List.filled_by(@lengths.size, axis => {
    (low, high) = (region.low[axis], region.high[axis])
    if high - low == 1 {
      "{low}"
    } else if high - low == @lengths[axis] {
      ":"
    } else {
      "{low}:{high}"
    }
  })

  "[{@listed(parts)}]"
}
