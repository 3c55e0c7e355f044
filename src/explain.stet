// Looks for the explanation of a changed array.
import ./compare { compare }
import ./explanation { Explanation, Outcome, compare_testing, test_explanation }
import ./findings { Findings }
import ./guess_damage { guess_damage }
import ./guess_offset { common_offset, likely_offset }
import ./guess_rescale { guess_rescales }
import ./guess_shift { guess_shifts }
import ./merit { Rival, is_worth_showing }
import ./pairing { Pairing }
import ./sample { Sample, probe, read_samples }
import ./spread { Spread }

// A cause for the whole array comes before damage, which only says where the mismatches are.
type Family = integer_offset | one_number | two_numbers | shift | damage

// Compares the arrays and explains the change. A large array's likely cause is tested in the same
// pass, to save reading it twice. That hunch only counts if `explain` comes to the same guess.
pub fn compare_and_explain(pairing: Pairing) -> (Findings, Outcome?) {
  claim if succeeds { result.0.compared == pairing.grid.cells() }

  // However an outcome was come by, it's about the whole of the change.
  claim if succeeds and result.1 is some(outcome) {
    result.0.mismatches is some(change) and outcome.is_founded(pairing.grid, change)
  }

  (found, tested) = if hunch_for(pairing) is some(hunch) {
    compare_testing(pairing, hunch)
  } else {
    (compare(pairing), none)
  }

  outcome = explain(pairing, found, tested)
  (found, outcome)
}

fn hunch_for(pairing: Pairing) -> Explanation? {
  if not pairing.is_large() { return none }
  samples = try probe(pairing)
  for family in Family.all {
    if guesses(family, pairing, none, samples).first() is some(guess) { return guess }
  }

  none
}

// Returns the first complete explanation, or else the best of those that help.
fn explain(pairing: Pairing, found: Findings, tested: Outcome? = none) -> Outcome? {
  proved require if tested is some(earlier) { earlier.left.compared == pairing.grid.cells() }
  claim if succeeds and result is some(outcome) {
    found.mismatches is some(change) and outcome.is_founded(pairing.grid, change)
  }

  // What's shown is better than no explanation, whichever guesses came before it.
  claim if succeeds and result is some(outcome) { helps(outcome.left, found) }

  change = try found.mismatches
  samples = read_samples(pairing, found)
  var best: Outcome? = none, tried = List<Explanation>()
  for family in Family.all {
    invariant if best is some(outcome) {
      outcome.is_founded(pairing.grid, change) and helps(outcome.left, found)
    }

    for guess in guesses(family, pairing, change, samples) {
      if tried.has(guess) { continue }
      tried.push(guess)
      rival = Rival.of(best?.left else found)
      better = if tested is some(earlier) and identical_guess(earlier.explanation, guess) {
        earlier.against(rival)
      } else {
        test_explanation(pairing, change, guess, rival)
      }

      outcome = better else continue
      if not is_worth_showing(outcome, pairing.grid, found) { continue }
      if outcome.is_complete() { return outcome }
      best = outcome
    }
  }

  best
}

spec fn helps(left: Findings, found: Findings) -> Bool {
  2 * left.mismatch_count() <= found.mismatch_count()
    or left.largest.absolute * 1000.0 < found.largest.absolute
}

// `change` is none for a hunch, which comes before the arrays are compared.
fn guesses(
  family: Family,
  pairing: Pairing,
  change: Spread?,
  samples: [Sample],
) -> List<Explanation> {
  match family {
    :integer_offset => {
      offset = if change is none {
        likely_offset(pairing, samples)
      } else {
        common_offset(pairing, samples)
      }

      [:rescaled(offset else return [])]
    }
    :one_number | :two_numbers => {
      free_numbers = if family is :one_number { 1 } else { 2 }
      guess_rescales(pairing.kind, pairing.tolerance, samples, free_numbers)
        .map(rescale => Explanation.rescaled(rescale))
    }
    :shift => guess_shifts(pairing, samples).map(shift => Explanation.shifted(shift))
    :damage => guess_damage(pairing.grid, pairing.horizon, change else return [])
  }
}

// `==` takes an offset of -0 for one of 0, but a report shows the difference.
fn identical_guess(a: Explanation, b: Explanation) -> Bool {
  if (a, b) is (:rescaled(x), :rescaled(y))
      and x.offset.nearest_float().bits() != y.offset.nearest_float().bits() {
    return false
  }

  a == b
}
