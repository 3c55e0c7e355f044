// Guesses a damaged boundary or patch from where the mismatches sit.
import ./explanation { Explanation, interior }
import ./grid { Grid, Region }
import ./horizon { Horizon }
import ./spread { Spread, max_boundary }

// Returns the likelier guess first. Damage that touches an edge may fit both, and is called a
// boundary if it could cover half of a face.
pub fn guess_damage(grid: Grid, horizon: Horizon?, spread: Spread) -> List<Explanation> {
  var guesses = List<Explanation>()
  if is_patch(grid, horizon, spread) { guesses.push(:patch(spread.region)) }
  if boundary_width(grid, spread) is some(width) {
    is_likelier = 2 * spread.by_depth[0] >= smallest_face(grid)
    guesses.insert(if is_likelier { 0 } else { guesses.size }, :boundary(width))
  }

  guesses
}

// The first and last steps aren't faces.
fn smallest_face(grid: Grid) -> Size {
  var lengths = copy grid.lengths
  if grid.time_axis is some(axis) { _ = lengths.remove(axis) }
  grid.size() / (lengths.max() else panic("a boundary lies along some axis"))
}

// Any mismatches fit in some box, so it only explains them if it's small and fairly full.
fn is_patch(grid: Grid, horizon: Horizon?, spread: Spread) -> Bool {
  (box, whole) = (spread.region, grid.whole())
  4 * box.size() <= grid.size()
    and 4 * cells_before_horizon(grid, horizon, box) <= cells_before_horizon(grid, horizon, whole)
    and 10 * spread.count() >= box.size()
}

// How many of a box's cells come before the horizon.
fn cells_before_horizon(grid: Grid, horizon: Horizon?, box: Region) -> Size {
  (some(step), some(axis)) = (horizon?.step, grid.time_axis) else return box.size()
  var early = copy box
  (early.low[axis], early.high[axis]) = (min(box.low[axis], step), min(box.high[axis], step))
  early.size()
}

// A boundary starts at the edge and has no clean layer, and what's inside it is mostly clean.
fn boundary_width(grid: Grid, spread: Spread) -> Size? {
  layers = spread.by_depth[..max_boundary]
  if layers[0] == 0 { return none }
  unbroken = layers.find(0) else max_boundary
  if layers[..unbroken].sum() == spread.count() { return unbroken }

  // Some mismatches are deeper, and a few such strays shouldn't make the boundary seem thick.
  width = layers.find_where(count => 4 * count < layers[0]) else max_boundary
  strays = spread.count() - layers[..width].sum()
  if 10 * strays <= interior(grid, width).size() { width } else { none }
}
