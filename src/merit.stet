// The rules for choosing an explanation. It has to beat the best one so far, and be worth showing.
import ./explanation { Outcome, interior }
import ./findings { Findings }
import ./grid { Grid }
import ./sample { telling_ratio }
import ./spread { Spread }

// What the best explanation so far leaves, or the whole change if there's none yet.
pub data Rival { mismatches: Int, largest_error: F64 }

pub fn Rival.of(left: Findings) -> Rival {
  Rival { mismatches: left.mismatch_count(), largest_error: left.largest.absolute }
}

// Simpler guesses come first, so a later one has to win by more than luck.
pub fn Rival.is_beaten_by(self, mismatches: Int, largest_error: F64) -> Bool {
  is_halved(@mismatches, mismatches) or is_shrunk(@largest_error, largest_error)
}

// Whether it's better than no explanation. The best so far may have won on errors and lose on
// counts, so beating that isn't enough. `found` is the whole change.
pub fn is_worth_showing(outcome: Outcome, grid: Grid, found: Findings) -> Bool {
  if outcome.is_complete() { return true }
  if is_shrunk(found.largest.absolute, outcome.left.largest.absolute) { return true }
  if not is_halved(found.mismatch_count(), outcome.left.mismatch_count()) { return false }

  // A boundary that has half of the cells halves any even change, so it also has to stand out.
  :boundary(width) = outcome.explanation else return true
  found.mismatches is some(change) and stands_out(grid, width, change)
}

fn is_halved(mismatches: Int, left: Int) -> Bool { left <= mismatches / 2 }

fn is_shrunk(error: F64, left: F64) -> Bool { left * telling_ratio < error }

// Whether a boundary's share of mismatches is at least four times that of the cells inside it.
fn stands_out(grid: Grid, width: Size, spread: Spread) -> Bool {
  (inside, hits) = (interior(grid, width).size(), spread.by_depth[..width].sum())
  i128(hits) * inside >= 4 * i128(spread.count() - hits) * (grid.size() - inside)
}
