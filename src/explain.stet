// Looks for the explanation of a changed array.
import ./compare { Findings, Pairing }
import ./explanation { Outcome, test_explanation }
import ./guess_damage { guess_damage }

// Returns the first complete explanation, or else the best of those that help.
pub fn explain(pairing: Pairing, found: Findings) -> Outcome? {
  spread = try found.mismatches
  var partial = List<Outcome>()
  for guess in guess_damage(pairing.grid, spread) {
    outcome = test_explanation(pairing, guess)
    if outcome.is_complete() { return outcome }
    if helps(found, outcome.left) { partial.push(outcome) }
  }

  partial.min_by(outcome => (outcome.left.mismatch_count(), outcome.left.largest.absolute))
}

fn helps(found: Findings, left: Findings) -> Bool {
  2 * left.mismatch_count() <= found.mismatch_count()
}
