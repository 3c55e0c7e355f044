// Finds the one amount that all of an integer array's numbers moved by. A factor or a constant may
// fit them just as well, and a float64 may not hold it, so this is worked out exactly.
import ./pairing { Chunk, Pairing }
import ./rescale { Rescale }
import ./sample { Sample }
import ./survey { survey }

// The amount that the sampled numbers all moved by, one of their old values, and whether they had
// any other.
type Move { amount: Int, was: i128, is_varied: Bool }

fn move_of(pairing: Pairing, samples: [Sample]) -> Move? {
  (kind, tolerance) = (pairing.kind, pairing.tolerance)
  if kind.is_float { return none }
  pairs = samples
    .filter(sample => tolerance.is_valid(sample.was) and tolerance.is_valid(sample.now))
    .map(sample => (kind.integer(sample.was), kind.integer(sample.now)))
  (was, now) = try pairs.first()
  if pairs.any(((from, to)) => to - from != now - was) { return none }
  Move { amount: try Int.of(now - was), was, is_varied: pairs.any(((from, _)) => from != was) }
}

// Goes by the samples alone, which will do for a hunch.
pub fn likely_offset(pairing: Pairing, samples: [Sample]) -> Rescale? {
  move = try move_of(pairing, samples)
  if move.is_varied { Rescale.moved_by(move.amount) } else { none }
}

// Returns none unless the old numbers aren't all equal, and all moved by one amount. That may hold
// for just the steps before a horizon, or only for the array as a whole.
pub fn common_offset(pairing: Pairing, samples: [Sample]) -> Rescale? {
  move = try move_of(pairing, samples)
  is_common = move.is_common(pairing, :before_horizon)
    or (pairing.horizon is not none and move.is_common(pairing, :all_steps))
  if is_common { Rescale.moved_by(move.amount) } else { none }
}

type Scope = before_horizon | all_steps
type Stray {}

// Whether every number in the scope moved by this amount, and not all from the same value.
fn Move.is_common(self, pairing: Pairing, scope: Scope) -> Bool {
  survey(
    pairing,
    false,
    (edit is_varied, chunk, edit _) => { @check_chunk(pairing, scope, chunk, edit is_varied) },
    (edit is_varied, take later) => { is_varied |= later },
  ) catch Stray(_) {
    false
  }
}

// Fails if a number moved by another amount. Sets `is_varied` if one moved from another old value.
fn Move.check_chunk(self, pairing: Pairing, scope: Scope, chunk: Chunk, edit is_varied: Bool) {
  (kind, tolerance) = (pairing.kind, pairing.tolerance)
  pairing.converted(chunk.was, chunk.now, (was, now) => {
    for at in 0..chunk.count {
      (from, to) = (kind.load(was, at), kind.load(now, at))
      is_stray = kind.integer(to) - kind.integer(from) != @amount
      if not is_stray and (is_varied or kind.integer(from) == @was) { continue }
      if not (tolerance.is_valid(from) and tolerance.is_valid(to)) { continue }
      if scope is :before_horizon and pairing.is_drifting(chunk.start + at) { continue }
      if is_stray { fail Stray {} }
      is_varied = true
    }
  })
}
