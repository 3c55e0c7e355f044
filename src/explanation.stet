// The ways that a change can be explained, and the test that each has to pass. An explanation may
// come from any guess, since it's judged only by what it would leave of the whole array's change.
part proofs/explanation

import ./compare { allow_drift, check_whole, compare_chunk, scan_stored }
import ./findings { Findings, earliest }
import ./grid {
  Grid, Region, moves_along, orders_by_coordinate, stays_in_row, volume, volume_is_zero,
}
import ./merit { Rival }
import ./model { Pairs }
import ./numbers { Kind }
import ./pairing { Chunk, Pairing }
import ./rescale { Rescale }
import ./sample { sample_tiles }
import ./scan { Scan, scan, scan_rescaled }
import ./spread { Spread, max_boundary, thickest_boundary }
import ./survey { survey }
import ./tolerance { Tolerance }

pub type Explanation = rescaled(Rescale) | shifted(Shift) | boundary(width: Size) | patch(Region)

// Each value moved `distance` cells up an axis, and those that left one end came in at the other.
pub data Shift { axis: Size, distance: Int }

// Whether the explanation puts the old value back at this position.
pub spec fn undoes(explanation: Explanation, grid: Grid, position: Int) -> Bool {
  match explanation {
    :rescaled(_) | :shifted(_) => false
    :boundary(width) =>
      spread.depth_of(grid, position, grid.lengths.size) < min(width, max_boundary)
    :patch(region) => grid.is_in_box(position, region.low, region.high)
  }
}

// The pairs that an explanation makes of a chunk's. `moved` has the old values that a shift brings
// to the chunk.
spec fn pairs_after(
  explanation: Explanation,
  pairing: Pairing,
  chunk: Chunk,
  moved: [u8],
) -> Pairs {
  pairs = pairing.pairs(chunk.was, chunk.now)
  match explanation {
    :rescaled(rescale) => Pairs { ..pairs, tolerance: rescale.tightened(pairs.tolerance), rescale }
    :shifted(_) => pairing.pairs(moved[..min(chunk.was.size, moved.size)], chunk.now)
    :boundary(_) | :patch(_) => pairs
  }
}

// Whether a chunk's value is beyond the tolerance once the explanation has been applied.
spec fn leaves(
  explanation: Explanation,
  pairing: Pairing,
  chunk: Chunk,
  moved: [u8],
  at: Int,
) -> Bool {
  pairs = Pairs {
    ..pairs_after(explanation, pairing, chunk, moved),
    placed: (pairing.grid, chunk.start),
  }

  pairs.is_mismatch(at) and not undoes(explanation, pairing.grid, chunk.start + at)
}

// What passes once a factor has shrunk `abs` is within the tolerance that was given.
pub proof fn tightening_passes_no_more(
  kind: Kind,
  was: u64,
  now: u64,
  given: Tolerance,
  rescale: Rescale,
) {
  claim if model.is_mismatch_after(kind, was, now, given, rescale) {
    model.is_mismatch_after(kind, was, now, rescale.tightened(given), rescale)
  }
}

// No factor or offset explains a number that became invalid, even by predicting an overflow.
pub proof fn no_rescale_excuses_invalid(
  kind: Kind,
  was: u64,
  now: u64,
  tolerance: Tolerance,
  rescale: Rescale,
) {
  claim if model.became_invalid(kind, was, now, tolerance.missing) {
    model.is_mismatch_after(kind, was, now, tolerance, rescale)
  }
}

// Only this module can make one, so `left` is always what applying the explanation left.
// If that's no mismatch, it may leave out the harmless differences.
pub type Outcome { pub readonly explanation: Explanation, pub readonly left: Findings }

pub fn Outcome.is_complete(self) -> Bool { @left.mismatches is none }

// Whether it was applied to every value, or else is damage that has all of the change inside it.
pub spec fn Outcome.is_founded(self, grid: Grid, change: Spread) -> Bool {
  @left.compared == grid.cells() or undoes_all(@explanation, grid, change)
}

type Outdone {}

// Returns none unless the explanation is complete or beats the rival. What it leaves can only grow
// from chunk to chunk, so the test ends as soon as that's too much. `change` is where the pairing's
// own mismatches are.
pub fn test_explanation(
  pairing: Pairing,
  change: Spread,
  explanation: Explanation,
  rival: Rival,
) -> Outcome? {
  claim before add_applying(_, _, applied, _, _) { identical(applied, explanation) }
  claim if succeeds and result is some(outcome) {
    identical(outcome.explanation, explanation) and outcome.is_founded(pairing.grid, change)
  }

  if is_all_undone(explanation, change) { return Outcome { explanation, left: Findings {} } }
  known_left = if explanation is :boundary(width) { count_inside(change, width) } else { 0 }
  left = survey(pairing, Findings {}, (edit found, chunk, edit scratch) => {
    add_applying(edit found, pairing, explanation, chunk, edit scratch)
    if not rival.is_beaten_by(max(found.mismatch_count(), known_left), found.largest.absolute) {
      fail Outdone {}
    }
  }, Findings.append) catch Outdone(_) {
    return none
  }

  check_whole(pairing, left)
  Outcome { explanation, left }.against(rival)
}

// Returns none unless it's complete or beats the rival.
pub fn Outcome.against(self, rival: Rival) -> Outcome? {
  if rival.is_beaten_by(@left.mismatch_count(), @left.largest.absolute) { self } else { none }
}

// `left` is what the hunch leaves, or none once that has been given up.
type Trial { found: Findings = Findings {}, left: Findings? = Findings {} }
  // A hunch that's still standing has been applied to all that has been compared.
  claim if @left is some(left) { left.compared == @found.compared }

fn Trial.append(edit self, take later: Trial) {
  // If either part gave the hunch up, it stays given up. Otherwise nothing that it left is lost.
  claim (@left is none) == (old @left is none or (old later).left is none)
  claim if @left is some(all) and old @left is some(first) and (old later).left is some(second) {
    all.mismatch_count() == first.mismatch_count() + second.mismatch_count()
      and (all.mismatches is none) == (first.mismatches is none and second.mismatches is none)
  }

  claim @found.mismatch_count()
    == (old @found).mismatch_count() + (old later).found.mismatch_count()
  claim @found.mismatches?.first
    == earliest((old @found).mismatches?.first, (old later).found.mismatches?.first)
  claim @found.became_invalid == (old @found).became_invalid + (old later).found.became_invalid
  claim @found.first_invalid
    == earliest((old @found).first_invalid, (old later).found.first_invalid)

  Trial { found, left } = take later
  @found.append(found)
  more = left else {
    @left = none
    return
  }

  if edit @left is some(earlier) { earlier.append(more) }
}

// Compares the arrays, and tests a hunch on each chunk while that's in the cache. The outcome is
// none if the hunch did too badly to go on with.
pub fn compare_testing(pairing: Pairing, hunch: Explanation) -> (Findings, Outcome?) {
  claim before add_applying(_, _, applied, _, _) { identical(applied, hunch) }
  claim if succeeds { result.0.compared == pairing.grid.cells() }
  claim if succeeds and result.1 is some(outcome) {
    identical(outcome.explanation, hunch) and outcome.left.compared == pairing.grid.cells()
  }

  trial = survey(pairing, Trial {}, (edit so_far, chunk, edit scratch) => {
    compare_chunk(pairing, edit so_far.found, chunk)
    edit left = so_far.left else return
    add_applying(edit left, pairing, hunch, chunk, edit scratch)
    if left.mismatch_count() > so_far.found.mismatch_count() / 2 { so_far.left = none }
  }, Trial.append)

  Trial { found: compared, left: tested } = take trial
  var found = compared
  check_whole(pairing, found)
  sample_tiles(pairing, edit found)
  (found, tested.map(left => Outcome { explanation: hunch, left }))
}

fn add_applying(
  edit left: Findings,
  pairing: Pairing,
  explanation: Explanation,
  chunk: Chunk,
  edit scratch: List<u8>,
) {
  claim left.compared == old left.compared + chunk.count

  // No mismatch is left just when there was none before, and the explanation leaves none here.
  claim if succeeds {
    (left.mismatches is none)
      == ((old left).mismatches is none
        and every at in 0..chunk.count { not leaves(explanation, pairing, chunk, scratch, at) })
  }

  left.compared += chunk.count
  var scanned = scan_applying(pairing, explanation, chunk, edit scratch) else return
  allow_drift(pairing, edit scanned, chunk)  // allow(slow-guard): it only loops over the axes
  prove every at in 0..64 * scanned.mismatches.words.size {
    scanned.mismatches.has(at) == leaves(explanation, pairing, chunk, scratch, at)
  }

  left.add(pairing.grid, chunk, scanned)
}

spec fn undoes_all(explanation: Explanation, grid: Grid, change: Spread) -> Bool {
  every position: Int {
    not change.covers(grid, position) or undoes(explanation, grid, position)
  }
}

// Undoing damage removes the mismatches in its cells and changes no others, so where they sit is
// enough to tell whether any would be left.
fn is_all_undone(explanation: Explanation, change: Spread) -> Bool {
  claim if result {
    every grid: Grid { undoes_all(explanation, grid, change) }
  }

  match explanation {
    :rescaled(_) | :shifted(_) => false
    :boundary(width) => count_inside(change, width) == 0
    :patch(region) => region.contains(change.region)
  }
}

// The mismatches that a boundary of this width doesn't cover.
fn count_inside(change: Spread, width: Size) -> Int {
  claim every depth in min(width, max_boundary)..max_boundary + 1 {
    change.by_depth[depth] <= result
  }

  change.by_depth[min(width, max_boundary)..].sum(count => Int(count))
}

// A rescaling or a shift is applied to the old values. Damage is undone, by putting the old values
// back in its cells. It goes by the bounds alone, and returns none if plainly nothing is left.
fn scan_applying(
  pairing: Pairing,
  explanation: Explanation,
  chunk: Chunk,
  edit scratch: List<u8>,
) -> Scan? {
  require pairing.have_values(chunk.was, chunk.now, chunk.count)

  claim if succeeds and result is some(found) {
    marks_what_is_left(found, explanation, pairing, chunk, scratch)
  }

  claim if succeeds and result is none {
    every at in 0..chunk.count { not leaves(explanation, pairing, chunk, scratch, at) }
  }

  (kind, tolerance) = (pairing.kind, pairing.tolerance)
  prove pairing.pairs(chunk.was, chunk.now).size() == chunk.count
  match explanation {
    :rescaled(rescale) => pairing.converted(
      chunk.was,
      chunk.now,
      (was, now) => scan_rescaled(kind, was, now, tolerance, rescale, edit scratch),
    )
    :shifted(shift) => {
      scratch.grow_to(chunk.was.size, 0)
      read_shifted(pairing, shift, chunk, edit scratch[..chunk.was.size])
      scan_stored(pairing, scratch[..chunk.was.size], chunk.now)
    }
    :boundary(_) | :patch(_) if pairing.are_identical(chunk.was, chunk.now) => none
    :boundary(width) => scan_inside_boundary(pairing, width, chunk)
    :patch(region) => scan_outside_patch(pairing, region, chunk)
  }
}

fn scan_inside_boundary(pairing: Pairing, width: Size, chunk: Chunk) -> Scan {
  proved require pairing.have_values(chunk.was, chunk.now, chunk.count)
  claim marks_what_is_left(result, :boundary(width), pairing, chunk, [])

  (kind, grid) = (pairing.kind, pairing.grid)
  pairing.converted(chunk.was, chunk.now, (was, now) => {
    var repaired = copy was
    inside = interior(grid, width)
    copy_region(edit repaired, now, kind.width, grid, inside, chunk.start)
    prove every at in 0..chunk.count {
      is_repaired_at(
        Pairs { kind, was, now: repaired, tolerance: pairing.tolerance },
        :boundary(width),
        pairing,
        chunk,
        at,
      )
    } by {
      copies_value(kind, repaired, was, now, grid, inside, chunk.start, at)
      interior_is_deeper(grid, width, chunk.start + at, grid.lengths.size)
      model.same_bits_pass(kind, model.bits_at(kind, was, at), pairing.tolerance)
    }

    scan(kind, was, repaired, pairing.tolerance)
  })
}

fn scan_outside_patch(pairing: Pairing, region: Region, chunk: Chunk) -> Scan {
  proved require pairing.have_values(chunk.was, chunk.now, chunk.count)
  claim marks_what_is_left(result, :patch(region), pairing, chunk, [])

  (kind, grid) = (pairing.kind, pairing.grid)
  pairing.converted(chunk.was, chunk.now, (was, now) => {
    var repaired = copy now
    copy_region(edit repaired, was, kind.width, grid, region, chunk.start)
    prove every at in 0..chunk.count {
      is_repaired_at(
        Pairs { kind, was, now: repaired, tolerance: pairing.tolerance },
        :patch(region),
        pairing,
        chunk,
        at,
      )
    } by {
      copies_value(kind, repaired, now, was, grid, region, chunk.start, at)
      model.same_bits_pass(kind, model.bits_at(kind, was, at), pairing.tolerance)
    }

    scan(kind, was, repaired, pairing.tolerance)
  })
}

// What a boundary of this width surrounds.
pub fn interior(grid: Grid, width: Size) -> Region {
  claim result.low.size == grid.lengths.size
  claim every axis, length in grid.lengths {
    result.low[axis] == min(width, thickest_boundary(length, grid.time_axis == axis))
      and result.high[axis] == length - result.low[axis]
  }

  low: List<Size> = List.filled_by(
    grid.lengths.size,
    axis => min(width, thickest_boundary(grid.lengths[axis], grid.time_axis == axis)),
  )
  Region { low, high: List.filled_by(low.size, axis => Size(grid.lengths[axis] - low[axis])) }
}

// Copies the part of a chunk that's in the region. The chunk begins at position `start`.
fn copy_region(
  edit target: [u8],
  source: [u8],
  width: Size,
  grid: Grid,
  region: Region,
  start: Size,
) {
  require target.size == source.size, region.low.size == grid.lengths.size, width is 4 | 8

  claim is_copied_up_to(source.size / width, target, old target, source, width, grid, region, start)
  claim every length in grid.lengths { length > 0 }

  last = grid.last_axis()
  grid.each_row(start, source.size / width, (index, from, to) => {
    invariant is_copied_up_to(from, target, old target, source, width, grid, region, start)

    spec before = target
    origin = from - index[last]
    low = max(from, origin + region.low[last])
    high = min(to, origin + region.high[last])
    is_crossed = every axis in 0..last { region.low[axis] <= index[axis] < region.high[axis] }
    prove every at in from..to {
      grid.is_in_box(start + at, region.low, region.high) == (is_crossed and low <= at < high)
    } by {
      stays_in_row(grid, index, start + from, start + at)
    }

    if is_crossed and low < high {
      target[low * width..high * width].copy_from(source[low * width..high * width])
    }
  })
}

// In the file, a shift rotates each block of `period` values by `turn` places.
pub data Rotation { period: Size, turn: Size }

// As in `numpy.roll`, a value comes from `distance` cells down one axis, and moves on no other.
spec fn Shift.moves(self, grid: Grid, source: Int, position: Int) -> Bool {
  every axis, length in grid.lengths {
    at = grid.coordinate(position, axis)
    grid.coordinate(source, axis)
      == if axis == @axis { (at - @distance).floor_mod(max(length, 1)) } else { at }
  }
}

pub fn Shift.rotation(self, grid: Grid) -> Rotation {
  claim every position in 0..grid.cells() { @moves(grid, result.origin(position), position) }

  (length, stride) = (grid.lengths[@axis], grid.stride(@axis))
  rotation = Rotation { period: length * stride, turn: @distance.floor_mod(length) * stride }
  prove every position in 0..grid.cells() { @moves(grid, rotation.origin(position), position) } by {
    rotation_is_a_roll(grid, self, rotation, position)
  }

  rotation
}

spec fn Rotation.origin(self, position: Int) -> Int {
  position - @turn + if position % max(@period, 1) < @turn { @period } else { 0 }
}

// Where the value at `position` came from.
pub fn Rotation.source(self, position: Size) -> Size {
  claim result == @origin(position)

  if position % @period >= @turn { position - @turn } else { position + @period - @turn }
}

// Where the value at `at` came from, and how many came with it. They're all inside `start..end` or
// all outside it, and go no further than `end`.
fn Rotation.next_run(self, at: Size, start: Size, end: Size) -> (Size, Size) {
  require start <= at < end, @turn < @period

  claim 0 < result.1 <= end - at
  claim every j in 0..result.1 { @origin(at + j) == result.0 + j }

  source = @source(at)
  var run = min(@period - max(at % @period, source % @period), end - at)
  if source < end {
    run = min(run, (if source < start { start } else { end }) - source)
  }

  (source, run)
}

// Fills `shifted` with the old values that the shift moves into the chunk. Most of them usually
// come from the chunk itself, so only the others are read.
fn read_shifted(pairing: Pairing, shift: Shift, chunk: Chunk, edit shifted: [u8]) {
  rotation = shift.rotation(pairing.grid)
  width = pairing.was.header.element.width
  (start, end) = (chunk.start, chunk.start + chunk.count)
  var at = start
  while at < end {
    (source, run) = rotation.next_run(at, start, end)
    edit target = shifted[(at - start) * width..][..run * width]
    if start <= source < end {
      target.copy_from(chunk.was[(source - start) * width..][..run * width])
    } else {
      pairing.was.read_into(source, edit target)
    }

    at += run
  }
}
