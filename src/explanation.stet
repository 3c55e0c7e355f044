// The ways that a change can be explained, and the test that each has to pass. An explanation may
// come from any guess, since it's judged only by what it would leave of the whole array's change.
import ./compare { Chunk, Findings, Pairing }
import ./grid { Grid, Region }
import ./sample { telling_ratio }
import ./scan { Rescale, Scan, scan, scan_rescaled }
import ./spread { Spread, max_boundary, thickest_boundary }

pub type Explanation = rescaled(Rescale) | shifted(Shift) | boundary(width: Size) | patch(Region)

// Each value moved `distance` cells up an axis, and those that left one end came in at the other.
pub data Shift { axis: Size, distance: Int }

// Only this module can make one, so `left` is always what applying the explanation left.
// If that's no mismatch, it may leave out the harmless differences.
pub type Outcome { pub readonly explanation: Explanation, pub readonly left: Findings }

pub fn Outcome.is_complete(self) -> Bool { @left.mismatches is none }

// What the best explanation so far leaves, or the whole change if there's none yet.
pub data Rival { mismatches: Int, largest_error: F64 }

pub fn Rival.of(left: Findings) -> Rival {
  Rival { mismatches: left.mismatch_count(), largest_error: left.largest.absolute }
}

// Simpler guesses come first, so a later one has to win by more than luck.
fn Rival.is_beaten_by(self, mismatches: Int, largest_error: F64) -> Bool {
  mismatches <= @mismatches / 2 or largest_error * telling_ratio < @largest_error
}

type Outdone {}

// Returns none unless the explanation is complete or beats the rival. What it leaves can only grow
// from chunk to chunk, so the test ends as soon as that's too much. `change` is where the pairing's
// own mismatches are.
pub fn test_explanation(
  pairing: Pairing,
  change: Spread,
  explanation: Explanation,
  rival: Rival,
) -> Outcome? {
  if is_all_undone(explanation, change) { return Outcome { explanation, left: Findings {} } }
  known_left = if explanation is :boundary(width) { count_inside(change, width) } else { 0 }
  left = pairing.survey(Findings {}, (edit found, chunk, edit scratch) => {
    add_applying(edit found, pairing, explanation, chunk, edit scratch)
    if not rival.is_beaten_by(max(found.mismatch_count(), known_left), found.largest.absolute) {
      fail Outdone {}
    }
  }, Findings.append) catch Outdone(_) {
    return none
  }

  Outcome { explanation, left }.against(rival)
}

// Returns none unless it's complete or beats the rival.
pub fn Outcome.against(self, rival: Rival) -> Outcome? {
  if rival.is_beaten_by(@left.mismatch_count(), @left.largest.absolute) { self } else { none }
}

// `left` is what the hunch leaves, or none once that has been given up.
data Trial { found: Findings = Findings {}, left: Findings? = Findings {} }

fn Trial.append(edit self, take later: Trial) {
  Trial { found, left } = take later
  @found.append(found)
  more = left else {
    @left = none
    return
  }

  if edit @left is some(earlier) { earlier.append(more) }
}

// Compares the arrays, and tests a hunch on each chunk while that's in the cache. The outcome is
// none if the hunch did too badly to go on with.
pub fn compare_testing(pairing: Pairing, hunch: Explanation) -> (Findings, Outcome?) {
  var trial = pairing.survey(Trial {}, (edit so_far, chunk, edit scratch) => {
    pairing.compare_chunk(edit so_far.found, chunk)
    edit left = so_far.left else return
    add_applying(edit left, pairing, hunch, chunk, edit scratch)
    if left.mismatch_count() > so_far.found.mismatch_count() / 2 { so_far.left = none }
  }, Trial.append)

  pairing.sample_tiles(edit trial.found)
  (trial.found, trial.left.map(left => Outcome { explanation: hunch, left }))
}

fn add_applying(
  edit left: Findings,
  pairing: Pairing,
  explanation: Explanation,
  chunk: Chunk,
  edit scratch: List<u8>,
) {
  left.add(
    pairing.grid,
    chunk,
    scan_applying(pairing, explanation, chunk, edit scratch) else return,
  )
}

// Undoing damage removes the mismatches in its cells and changes no others, so where they sit is
// enough to tell whether any would be left.
fn is_all_undone(explanation: Explanation, change: Spread) -> Bool {
  match explanation {
    :rescaled(_) | :shifted(_) => false
    :boundary(width) => count_inside(change, width) == 0
    :patch(region) => region.contains(change.region)
  }
}

// The mismatches that a boundary of this width doesn't cover.
fn count_inside(change: Spread, width: Size) -> Int {
  change.by_depth[min(width, max_boundary)..].sum()
}

// A rescaling or a shift is applied to the old values. Damage is undone, by putting the old values
// back in its cells. Returns none if that plainly leaves no difference.
fn scan_applying(
  pairing: Pairing,
  explanation: Explanation,
  chunk: Chunk,
  edit scratch: List<u8>,
) -> Scan? {
  require pairing.have_values(chunk.was, chunk.now, chunk.count)

  (kind, grid, tolerance) = (pairing.kind, pairing.grid, pairing.tolerance)
  match explanation {
    :rescaled(rescale) => pairing.converted(
      chunk.was,
      chunk.now,
      (was, now) => scan_rescaled(kind, was, now, tolerance, rescale, edit scratch),
    )
    :shifted(shift) => {
      scratch.grow_to(chunk.was.size, 0)
      read_shifted(pairing, shift, chunk, edit scratch[..chunk.was.size])
      pairing.scan(scratch[..chunk.was.size], chunk.now)
    }
    :boundary(_) | :patch(_) if pairing.are_identical(chunk.was, chunk.now) => none
    :boundary(width) => pairing.converted(chunk.was, chunk.now, (was, now) => {
      var repaired = copy was
      copy_region(edit repaired, now, kind.width, grid, interior(grid, width), chunk.start)
      scan(kind, was, repaired, tolerance)
    })
    :patch(region) => pairing.converted(chunk.was, chunk.now, (was, now) => {
      var repaired = copy now
      copy_region(edit repaired, was, kind.width, grid, region, chunk.start)
      scan(kind, was, repaired, tolerance)
    })
  }
}

// What a boundary of this width surrounds.
pub fn interior(grid: Grid, width: Size) -> Region {
  low: List<Size> = grid.lengths.map(length => min(width, thickest_boundary(length)))
  Region { low, high: List.filled_by(low.size, axis => Size(grid.lengths[axis] - low[axis])) }
}

// Copies the part of a chunk that's in the region. The chunk begins at position `start`.
fn copy_region(
  edit target: [u8],
  source: [u8],
  width: Size,
  grid: Grid,
  region: Region,
  start: Size,
) {
  last = grid.last_axis()
  grid.each_row(start, source.size / width, (index, from, to) => {
    for axis in 0..last {
      if not (region.low[axis] <= index[axis] < region.high[axis]) { return }
    }

    origin = from - index[last]
    low = max(from, origin + region.low[last]) * width
    high = min(to, origin + region.high[last]) * width
    if low < high { target[low..high].copy_from(source[low..high]) }
  })
}

// In the file, a shift rotates each block of `period` values by `turn` places.
pub data Rotation { period: Size, turn: Size }

pub fn Shift.rotation(self, grid: Grid) -> Rotation {
  (length, stride) = (grid.lengths[@axis], grid.stride(@axis))
  Rotation { period: length * stride, turn: @distance.floor_mod(length) * stride }
}

// Where the value at `position` came from.
pub fn Rotation.source(self, position: Size) -> Size {
  if position % @period >= @turn { position - @turn } else { position + @period - @turn }
}

// Fills `shifted` with the old values that the shift moves into the chunk. Most of them usually
// come from the chunk itself, so only the others are read.
fn read_shifted(pairing: Pairing, shift: Shift, chunk: Chunk, edit shifted: [u8]) {
  rotation = shift.rotation(pairing.grid)
  (period, width) = (rotation.period, pairing.was.header.element.width)
  (start, end) = (chunk.start, chunk.start + chunk.count)
  var at = start
  while at < end {
    source = rotation.source(at)
    var run = min(period - max(at % period, source % period), end - at)
    if source < end {
      run = min(run, (if source < start { start } else { end }) - source)
    }

    edit target = shifted[(at - start) * width..][..run * width]
    if start <= source < end {
      target.copy_from(chunk.was[(source - start) * width..][..run * width])
    } else {
      pairing.was.read_into(source, edit target)
    }

    at += run
  }
}
