test "positions are shown as NumPy indexes, in either storage order" {
  expect Grid.of([2, 3, 4], false).position_text(17) == "[1, 1, 1]"
  expect Grid.of([2, 3, 4], true).position_text(17) == "[1, 2, 2]"
  expect Grid.of([], false).position_text(0) == "[()]"
  expect Grid.of([1], false).position_text(0) == "[0]"
}

test "regions are shown as NumPy slices" {
  region = Region { low: [3, 10, 0], high: [4, 20, 5] }
  expect region.size() == 50
  expect Grid.of([9, 30, 5], false).region_text(region) == "[3, 10:20, :]"
  expect Grid.of([5, 30, 9], true).region_text(region) == "[:, 10:20, 3]"
}

test "rows cover a range once, in order" {
  grid = Grid.of([2, 3, 4], false)
  var rows = List<(List<Size>, Int, Int)>()
  grid.each_row(6, 11, (index, from, to) => rows.push((index, from, to)))
  expect rows == [([0, 1, 2], 0, 2), ([0, 2, 0], 2, 6), ([1, 0, 0], 6, 10), ([1, 1, 0], 10, 11)]
}

test "a Fortran array's axes are numbered from the other end" {
  expect Grid.of([2, 3, 4], false).user_axis(0) == 0
  expect Grid.of([2, 3, 4], true).user_axis(0) == 2
}

test "the time axis is counted as NumPy does, in either storage order" {
  times: List<Int?> = [none, -4, -3, -1, 0, 2, 3, Int.min_value()]
  expect times.map(time => Grid.of([2, 3, 4], false).with_time(time).time_axis)
    == [none, none, 0, 2, 0, 2, none, none]
  expect times.map(time => Grid.of([2, 3, 4], true).with_time(time).time_axis)
    == [none, none, 2, 0, 2, 0, none, none]
  expect times.all(time => Grid.of([], false).with_time(time).time_axis is none)
}
