// Looks for the explanation of a changed array.
import ./compare { Findings, Pairing }
import ./explanation { Explanation, Outcome, Rival, test_explanation }
import ./guess_damage { guess_damage }
import ./guess_rescale { guess_rescales }
import ./guess_shift { guess_shifts }
import ./sample { Sample, read_samples }
import ./spread { Spread }

// A cause for the whole array comes before damage, which only says where the mismatches are.
type Family = one_number | two_numbers | shift | damage

// Returns the first complete explanation, or else the best of those that help.
pub fn explain(pairing: Pairing, found: Findings) -> Outcome? {
  change = try found.mismatches
  samples = read_samples(pairing, found)
  var best: Outcome? = none, tried = List<Explanation>()
  for family in Family.all {
    for guess in guesses(family, pairing, change, samples) {
      if tried.has(guess) { continue }
      tried.push(guess)
      rival = Rival.of(best?.left else found)
      outcome = test_explanation(pairing, change, guess, rival) else continue
      if outcome.is_complete() { return outcome }
      best = outcome
    }
  }

  best
}

fn guesses(
  family: Family,
  pairing: Pairing,
  change: Spread,
  samples: [Sample],
) -> List<Explanation> {
  match family {
    :one_number | :two_numbers => {
      free_numbers = if family is :one_number { 1 } else { 2 }
      guess_rescales(pairing.kind, pairing.tolerance, samples, free_numbers)
        .map(rescale => Explanation.rescaled(rescale))
    }
    :shift => guess_shifts(pairing, samples).map(shift => Explanation.shifted(shift))
    :damage => guess_damage(pairing.grid, change)
  }
}
