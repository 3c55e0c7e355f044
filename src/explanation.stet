// The ways that a change can be explained, and the test that each has to pass. An explanation may
// come from any guess, since it's judged only by applying it to the whole array.
import ./compare { Findings, Pairing }
import ./grid { Grid, Region }
import ./scan { Rescale, Scan, scan, scan_rescaled }
import ./spread { thickest_boundary }

pub type Explanation = rescaled(Rescale) | shifted(Shift) | boundary(width: Size) | patch(Region)

// Each value moved `distance` cells up an axis, and those that left one end came in at the other.
pub data Shift { axis: Size, distance: Int }

// Only `test_explanation` can make one, so `left` is always what applying the explanation left.
pub type Outcome { pub readonly explanation: Explanation, pub readonly left: Findings }

pub fn Outcome.is_complete(self) -> Bool { @left.mismatches is none }

pub fn test_explanation(pairing: Pairing, explanation: Explanation) -> Outcome {
  Outcome {
    explanation,
    left: pairing.survey((start, count) => scan_applying(pairing, explanation, start, count)),
  }
}

// A rescaling or a shift is applied to the old values. Damage is undone, by putting the old values
// back in its cells.
fn scan_applying(pairing: Pairing, explanation: Explanation, start: Size, count: Size) -> Scan {
  (kind, grid, tolerance) = (pairing.kind, pairing.grid, pairing.tolerance)
  var now = pairing.read_now(start, count)
  match explanation {
    :rescaled(rescale) =>
      scan_rescaled(kind, pairing.read_was(start, count), now, tolerance, rescale)
    :shifted(shift) => scan(kind, read_shifted(pairing, shift, start, count), now, tolerance)
    :boundary(width) => {
      was = pairing.read_was(start, count)
      var repaired = copy was
      copy_region(edit repaired, now, kind.width, grid, interior(grid, width), start)
      scan(kind, was, repaired, tolerance)
    }
    :patch(region) => {
      was = pairing.read_was(start, count)
      copy_region(edit now, was, kind.width, grid, region, start)
      scan(kind, was, now, tolerance)
    }
  }
}

// What a boundary of this width surrounds.
pub fn interior(grid: Grid, width: Size) -> Region {
  low: List<Size> = grid.lengths.map(length => min(width, thickest_boundary(length)))
  Region { low, high: List.filled_by(low.size, axis => Size(grid.lengths[axis] - low[axis])) }
}

// Copies the part of a chunk that's in the region. The chunk begins at position `start`.
fn copy_region(
  edit target: [u8],
  source: [u8],
  width: Size,
  grid: Grid,
  region: Region,
  start: Size,
) {
  last = grid.last_axis()
  grid.each_row(start, source.size / width, (index, from, to) => {
    for axis in 0..last {
      if not (region.low[axis] <= index[axis] < region.high[axis]) { return }
    }

    origin = from - index[last]
    low = max(from, origin + region.low[last]) * width
    high = min(to, origin + region.high[last]) * width
    if low < high { target[low..high].copy_from(source[low..high]) }
  })
}

// In the file, a shift rotates each block of `period` values by `turn` places.
data Rotation { period: Size, turn: Size }

fn Shift.rotation(self, grid: Grid) -> Rotation {
  (length, stride) = (grid.lengths[@axis], grid.stride(@axis))
  Rotation { period: length * stride, turn: @distance.floor_mod(length) * stride }
}

// Where the value at `position` came from.
pub fn Shift.source(self, grid: Grid, position: Size) -> Size { @rotation(grid).source(position) }

fn Rotation.source(self, position: Size) -> Size {
  if position % @period >= @turn { position - @turn } else { position + @period - @turn }
}

fn read_shifted(pairing: Pairing, shift: Shift, start: Size, count: Size) -> List<u8> {
  rotation = shift.rotation(pairing.grid)
  (period, width, end) = (rotation.period, pairing.kind.width, start + count)

  // Short blocks are read together. Long ones cut a chunk into at most three runs.
  base = start - start % period
  blocks = if period < count { pairing.read_was(base, end.round_up(period) - base) } else { [] }

  var shifted = List<u8>(), at = start
  while at < end {
    source = rotation.source(at)
    run = min(period - max(at % period, source % period), end - at)
    if period < count {
      shifted.extend(blocks[(source - base) * width..][..run * width])
    } else {
      shifted.extend(pairing.read_was(source, run))
    }

    at += run
  }

  shifted
}
