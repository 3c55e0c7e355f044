import sim

fn plain_spread(grid: Grid, positions: [Size]) -> Spread? {
  first = try positions.first()
  var low = copy grid.lengths, high = grid.lengths.map(_ => Size(0)), by_depth = [Size(0); 9]
  for position in positions {
    var rest = position, depth = 8
    for axis, length in reverse grid.lengths {
      at = rest % length
      rest /= length
      low[axis] = min(low[axis], at)
      high[axis] = max(high[axis], at + 1)
      for distance in [at, length - 1 - at] {
        if axis != grid.time_axis and 4 * (distance + 1) <= length { depth = min(depth, distance) }
      }
    }

    by_depth[depth] += 1
  }

  Spread { first, region: Region { low, high }, by_depth }
}

test "mismatches are located as they are one by one, wherever the chunks are cut" (_seed: u64) {
  shapes: List<List<Size>> = [[1], [300], [5, 150], [37, 38], [40, 3], [9, 1, 12], [4, 5, 8, 9]]
  grid = Grid { lengths: sim.one_of(shapes) }.with_time(Sim.below(7) - 2)
  rarity = sim.one_of([1, 3, 200])
  positions = List.filled_by(grid.size(), at => Size(at)).filter(_ => Sim.below(rarity) == 0)

  chunk_size = sim.one_of([7, 64, 200, 2000])
  var total: Spread? = none
  for start in 0..grid.size() by chunk_size {
    count = min(chunk_size, grid.size() - start)
    var mask = Mask.none_of(count)
    for at in positions.filter(at => start <= at < start + count) { mask.add(at - start) }
    found = locate(grid, start, count, mask) else continue
    if edit total is some(earlier) { earlier.join(found) } else { total = found }
  }

  expect total == plain_spread(grid, positions)
}
