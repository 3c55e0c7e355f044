// Looks for the explanation of a changed array.
import ./compare { Findings, Pairing }
import ./explanation { Explanation, Outcome, test_explanation }
import ./guess_damage { guess_damage }
import ./guess_rescale { guess_rescales }
import ./guess_shift { guess_shifts }
import ./sample { read_samples, telling_ratio }

// Returns the first complete explanation, or else the best of those that help.
pub fn explain(pairing: Pairing, found: Findings) -> Outcome? {
  var best: Outcome? = none
  for guess in guesses(pairing, found) {
    outcome = test_explanation(pairing, guess)
    if outcome.is_complete() { return outcome }
    if is_much_better(outcome.left, than: best?.left else found) { best = outcome }
  }

  best
}

// A cause for the whole array comes before damage, which only says where the mismatches are.
fn guesses(pairing: Pairing, found: Findings) -> List<Explanation> {
  spread = found.mismatches else return []
  samples = read_samples(pairing, found)
  rescales = guess_rescales(pairing.kind, pairing.tolerance, samples)
  rescales.map(rescale => Explanation.rescaled(rescale))
    + guess_shifts(pairing, samples).map(shift => Explanation.shifted(shift))
    + guess_damage(pairing.grid, spread)
}

// Simpler guesses come first, so a later one has to win by more than luck.
fn is_much_better(left: Findings, than: Findings) -> Bool {
  has_fewer = 2 * left.mismatch_count() <= than.mismatch_count()
  has_fewer or left.largest.absolute * telling_ratio < than.largest.absolute
}
