// Guesses a constant, a factor, an offset, or a factor with an offset, from sampled mismatches.
import printf
import ./numbers { Kind }
import ./rescale { Rescale }
import ./sample { Sample, Score, median, score }
import ./scan { judge }
import ./tolerance { Tolerance }

// A guess has to fit more values than it has free numbers to mean anything.
table Form | free_numbers: Int {
  constant | 1
  factor   | 1
  offset   | 1
  both     | 2
}

const max_digits = 17  // These give any F64 exactly.

type Fitter { kind: Kind, tolerance: Tolerance, samples: List<Sample> }

pub fn guess_rescales(
  kind: Kind,
  given: Tolerance,
  samples: [Sample],
  free_numbers: Int,
) -> List<Rescale> {
  tolerance = given.for_kind(kind)
  valid =
    samples.filter(sample => tolerance.is_valid(sample.was) and tolerance.is_valid(sample.now))
  fitter = Fitter { kind, tolerance, samples: valid.sorted_by(sample => sample.was.value) }

  if valid.size <= free_numbers { return [] }

  // A loose tolerance can let several forms fit, so the closest leads.
  var fits = List<(F64, List<Rescale>)>()
  for form in Form.all {
    if form.free_numbers != free_numbers { continue }
    (roundest, best) = fitter.fit(form) else continue
    var guesses: List<Rescale> = [roundest, best]
    if kind is :float32 and in_float32(best) is some(single) { guesses.push(single) }
    fits.push((fitter.score(best).residual, guesses))
  }

  fits.sorted_by(((residual, _)) => residual).flat_map(((_, guesses)) => guesses)
}

// A program that works in float32 has float32 constants. Samples seldom show their last digits, but
// those matter wherever a result is close to zero.
fn in_float32(guess: Rescale) -> Rescale? {
  (factor, offset) = (F64(F32(guess.factor)), F64(F32(guess.offset.nearest_float())))
  if factor.is_finite() and offset.is_finite() {
    Rescale { factor, offset: :float(offset) }
  } else {
    none
  }
}

// A real cause tends to have a round number, such as 1000 or 273.15, which rounding errors blur. So
// this gives the roundest guess that fits about as well as any, and then the one that fits best.
fn Fitter.fit(self, form: Form) -> (Rescale, Rescale)? {
  factor = try @factor(form)
  raw = Rescale { factor, offset: :float(try @offset(form, factor)) }
  if not @score(raw).is_promising(@samples) { return none }

  var scored = List<(Rescale, Score)>()
  for rounded_factor in roundings(factor) {
    for offset in roundings(@offset(form, rounded_factor) else continue) {
      guess = Rescale { factor: rounded_factor, offset: :float(offset) }
      scored.push((guess, @score(guess)))
    }
  }

  (best, top) =
    scored.min_by(((_, fit)) => (fit.misses, fit.residual)) else panic("`raw` is among them")
  close = scored.filter(
    ((_, fit)) => fit.misses <= top.misses + top.misses / 8 and fit.residual <= 2.0 * top.residual
  )
  (roundest, _) = close.min_by(
    ((guess, _)) => digits_in(guess.factor) + digits_in(guess.offset.nearest_float())
  ) else panic("`best` is among them")
  (roundest, best)
}

fn Fitter.factor(self, form: Form) -> F64? {
  half = @samples.size / 2
  match form {
    :constant => 0.0
    :offset => 1.0
    :factor => finite_median(@samples.map(sample => sample.now.value / sample.was.value))
    // The samples are sorted, so these slopes are between points that are far apart.
    :both => finite_median(List.filled_by(@samples.size - half, i => {
      (low, high) = (@samples[i], @samples[i + half])
      (high.now.value - low.now.value) / (high.was.value - low.was.value)
    }))
  }
}

fn Fitter.offset(self, form: Form, factor: F64) -> F64? {
  if form is :factor { return 0.0 }
  finite_median(@samples.map(sample => sample.now.value - sample.was.value * factor))
}

fn Fitter.score(self, guess: Rescale) -> Score {
  tolerance = guess.tightened(@tolerance)
  score(@samples, sample => judge(@kind, sample.was, sample.now, tolerance, guess))
}

fn finite_median(values: [F64]) -> F64? { median(values.filter(value => value.is_finite())) }

// The value to 1 significant digit, to 2, and so on up to itself. Rounding up may overflow.
fn roundings(value: F64) -> List<F64> {
  var all = List<F64>()
  for places in 0..max_digits {
    all.push_unique(printf.format_double(value, 'e', places).to_float() else continue)
  }

  all
}

fn digits_in(value: F64) -> Int {
  (digits, _) = value.decimal_digits() else return 0
  "{digits.abs()}".trim_chars("0").size
}
