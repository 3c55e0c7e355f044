// Adds up what the chunks of an array were found to hold.
import ./grid { Grid }
import ./mask { Mask }
import ./model { Pairs }
import ./numbers { Errors }
import ./pairing { Chunk }
import ./scan { Scan }
import ./spread { Spread, locate }

pub data Findings {
  compared: Int = 0,  // how many values these findings are about
  differing: Int = 0,
  largest: Errors = Errors {},
  mismatches: Spread? = none,
  became_invalid: Int = 0,
  first_invalid: Size? = none,
  samples: List<Size> = [],  // the positions of some mismatches from each chunk, in order
  // Tiles cut across chunks, so their mismatches are kept, by start, and sampled at the end.
  unsampled: List<(Size, Mask)> = [],
}

pub fn Findings.mismatch_count(self) -> Int { @mismatches?.count() else 0 }

// Whether its box and its counts by depth take account of a mismatch at this position.
pub spec fn Findings.covers(self, grid: Grid, position: Int) -> Bool {
  @mismatches is some(spread) and spread.covers(grid, position)
}

// Whether it's `before`, with the plain version's mismatches among the pairs from position `start`.
pub spec fn Findings.adds_mismatches(self, before: Findings, pairs: Pairs, start: Int) -> Bool {
  @mismatch_count() == before.mismatch_count() + pairs.mismatches()
    and is_first(
      @mismatches?.first,
      before.mismatches?.first,
      start,
      pairs.size(),
      at => pairs.is_mismatch(at),
    )
}

pub spec fn Findings.adds_invalid(self, before: Findings, pairs: Pairs, start: Int) -> Bool {
  @became_invalid == before.became_invalid + pairs.invalid()
    and is_first(
      @first_invalid,
      before.first_invalid,
      start,
      pairs.size(),
      at => pairs.became_invalid(at),
    )
}

// Whether `first` is the least of `known` and the marked ones of `count` positions from `start`.
spec fn is_first(
  first: Size?,
  known: Size?,
  start: Int,
  count: Int,
  is_marked: fn(Int) -> Bool,
) -> Bool {
  least = first else return known is none and every at in 0..count { not is_marked(at) }
  (first == known or is_marked(least - start))
    and least <= (known else least)
    and every at in 0..count { not is_marked(at) or least <= start + at }
}

pub spec fn earliest(a: Int?, b: Int?) -> Int? {
  if a is some(x) and b is some(y) { min(x, y) } else { a else b }
}

spec fn moved(at: Int?, start: Int) -> Int? { start + (try at) }

pub fn Findings.add(edit self, grid: Grid, chunk: Chunk, found: Scan) {
  spec marked = found.mismatches
  spec invalid = found.became_invalid
  claim @compared == old @compared
  claim @mismatch_count() == (old self).mismatch_count() + marked.among(0, chunk.count)
  claim @became_invalid == old @became_invalid + invalid.among(0, 64 * invalid.words.size)
  claim @mismatches?.first
    == earliest((old self).mismatches?.first, moved(marked.first(), chunk.start))
  claim @first_invalid == earliest(old @first_invalid, moved(invalid.first(), chunk.start))
  claim every position: Int {
    at = position - chunk.start
    if (old self).covers(grid, position) or (at < chunk.count and marked.has(at)) {
      @covers(grid, position)
    }
  }

  first_invalid = found.became_invalid.first()
  @append(Findings {
    differing: found.differing,
    largest: found.largest,
    mismatches: locate(grid, chunk.start, chunk.count, found.mismatches),
    became_invalid: if first_invalid is none { 0 } else { found.became_invalid.count() },
    first_invalid: first_invalid.map(at => Size(chunk.start + at)),
  })
}

pub fn Findings.append(edit self, take later: Findings) {
  // Nothing that either part found is lost.
  claim @mismatch_count() == (old self).mismatch_count() + (old later).mismatch_count()
  claim @became_invalid == old @became_invalid + (old later).became_invalid
  claim @compared == old @compared + (old later).compared
  claim every grid: Grid {
    every position: Int {
      if (old self).covers(grid, position) or (old later).covers(grid, position) {
        @covers(grid, position)
      }
    }
  }

  // The first is the first by position, whichever part was compared first.
  claim @mismatches?.first == earliest((old self).mismatches?.first, (old later).mismatches?.first)
  claim @first_invalid == earliest(old @first_invalid, (old later).first_invalid)

  @compared += later.compared
  @differing += later.differing
  @largest = @largest.worst(later.largest)
  @became_invalid += later.became_invalid
  if later.first_invalid is some(at) { @first_invalid = min(@first_invalid else at, at) }
  @samples.extend(later.samples)
  @unsampled.append(take later.unsampled)
  if later.mismatches is some(more) {
    if edit @mismatches is some(earlier) { earlier.join(more) } else { @mismatches = more }
  }
}
