part of explanation

// Whether its masks have what the explanation leaves, before any drift is allowed.
spec fn marks_what_is_left(
  found: Scan,
  explanation: Explanation,
  pairing: Pairing,
  chunk: Chunk,
  moved: [u8],
) -> Bool {
  pairs = pairs_after(explanation, pairing, chunk, moved)
  found.has_room_for(chunk.count) and every at in 0..64 * found.mismatches.words.size {
    is_kept = not undoes(explanation, pairing.grid, chunk.start + at)
    found.mismatches.has(at) == (is_kept and pairs.is_mismatch(at))
      and found.flaws.has(at) == (is_kept and pairs.is_flaw(at))
      and found.became_invalid.has(at) == (is_kept and pairs.became_invalid(at))
  }
}

// Whether a repaired pair has the findings of the chunk's, unless the damage is undone there.
spec fn is_repaired_at(
  repaired: Pairs,
  damage: Explanation,
  pairing: Pairing,
  chunk: Chunk,
  at: Int,
) -> Bool {
  pairs = pairing.pairs(chunk.was, chunk.now)
  is_kept = not undoes(damage, pairing.grid, chunk.start + at)
  repaired.is_mismatch(at) == (is_kept and pairs.is_mismatch(at))
    and repaired.is_flaw(at) == (is_kept and pairs.is_flaw(at))
    and repaired.became_invalid(at) == (is_kept and pairs.became_invalid(at))
}

// Whether those of the first `done` values that are in the region are the source's, and the rest
// are as they were.
spec fn is_copied_up_to(
  done: Int,
  target: [u8],
  before: [u8],
  source: [u8],
  width: Int,
  grid: Grid,
  region: Region,
  start: Int,
) -> Bool {
  width is 4 | 8 and target.size == before.size == source.size and every k in 0..target.size {
    is_copied = k / width < done and grid.is_in_box(start + k / width, region.low, region.high)
    target[k] == if is_copied { source[k] } else { before[k] }
  }
}

proof fn copies_value(
  kind: Kind,
  target: [u8],
  before: [u8],
  source: [u8],
  grid: Grid,
  region: Region,
  start: Int,
  at: Int,
) {
  spec width = kind.width
  spec origin = if grid.is_in_box(start + at, region.low, region.high) { source } else { before }

  require is_copied_up_to(source.size / width, target, before, source, width, grid, region, start)
  require 0 <= at < source.size / width

  claim model.bits_at(kind, target, at) == model.bits_at(kind, origin, at)
}

// The cells that a boundary surrounds are those that are at least as deep as it is.
proof fn interior_is_deeper(grid: Grid, width: Int, position: Int, axes: Int) {
  require 0 <= axes <= grid.lengths.size, width >= 0, every length in grid.lengths { length > 0 }
  claim (spread.depth_of(grid, position, axes) >= min(width, max_boundary))
    == every axis in 0..axes {
      thickness = min(width, thickest_boundary(grid.lengths[axis], grid.time_axis == axis))
      thickness <= grid.coordinate(position, axis) < grid.lengths[axis] - thickness
    }

  if axes > 0 { interior_is_deeper(grid, width, position, axes - 1) }
}

proof fn wraps_once(at: Int, distance: Int, length: Int) {
  require 0 <= at < length

  spec turn = distance.floor_mod(length)
  claim (at - distance).floor_mod(length) == if at >= turn { at - turn } else { at - turn + length }
}

proof fn rotation_is_a_roll(grid: Grid, shift: Shift, rotation: Rotation, position: Int) {
  require shift.axis < grid.lengths.size, 0 <= position < grid.cells(), grid.lengths[shift.axis] > 0

  spec (length, stride) =
    (grid.lengths[shift.axis], volume(grid.lengths, shift.axis + 1, grid.lengths.size))
  spec turn = shift.distance.floor_mod(length)

  require rotation.period == length * stride, rotation.turn == turn * stride

  claim shift.moves(grid, rotation.origin(position), position)

  spec at = grid.coordinate(position, shift.axis)
  spec distance = if at >= turn { -turn } else { length - turn }
  orders_by_coordinate(grid, position, shift.axis, turn)
  moves_along(grid, position, shift.axis, distance)
  wraps_once(at, shift.distance, length)
}
