// Compares two files, or every array of two folders, as the user asked.
import cores
import io
import ./explain { compare_and_explain }
import ./pairing { Incomparable, Pairing, Sizes, pair }
import ./report { Cause, Causes, Entry, not_compared }
import ./runs { Run }
import ./schedule { Batch, plan }
import ./settings { Policy }
import ./stored { Stored }
import ./tolerance { Tolerance }
import ./trace { trace_change }
import ./verdict { Verdict }

pub data Job { policy: Policy, is_tracing: Bool }

pub data NoArrays {}

NoArrays is Shown {
  fn text(self) -> Text { "neither folder has a .npy file" }
}

pub fn Job.compare_files(self, was: Path, now: Path, tolerance: Tolerance) -> Entry {
  claim if result.verdict.passes() { arrays_passed() }
  claim before Job.compare_paired(_, pairing) { identical(pairing.tolerance, tolerance) }

  @compare_arrays(stored.open(was), stored.open(now), tolerance, cores.count()) catch e {
    not_compared("{e}")
  }
}

pub fn Job.compare_runs(self, was: Run, now: Run) -> (List<Verdict>, Causes) {
  // All of the verdicts pass only if there are arrays, and each name in either run has passed.
  claim if succeeds and every verdict in result.0 { verdict.passes() } {
    result.0.size > 0
      and (every name, _ in was.arrays { has_passed(name) })
      and every name, _ in now.arrays { has_passed(name) }
  }

  names = names_in(was, now)
  if names.is_empty() { fail NoArrays {} }
  for rule in @policy.unused_rules(names) {
    io.print_error(
      "rundiff: line {rule.line_number} of the tolerances, {rule.pattern}, applies to no array"
    )
  }

  // Results are printed a batch at a time, since a large run takes a while.
  sizes: List<Size> = names.map(name => min(was.size_of(name), now.size_of(name)))
  var verdicts = List.filled(names.size, Verdict.not_compared), causes = Causes {}, printed = 0
  for batch in plan(sizes, cores.count()) {
    invariant every at, verdict in verdicts { not verdict.passes() or has_passed(names[at]) }

    results = @compare_batch(was, now, names, batch)
    for result in results {
      Console.print(result.text)
      verdicts[result.number] = result.verdict
      if result.verdict is :changed { causes.add(names[result.number], result.cause) }
    }

    printed += results.size
  }

  if printed != names.size { panic("the plan has every array once") }
  (verdicts, causes)
}

// The names of the arrays that are in either run, in order.
fn names_in(was: Run, now: Run) -> List<Text> {
  claim every name, _ in was.arrays { result.has(name) }
  claim every name, _ in now.arrays { result.has(name) }

  var names = was.arrays.keys()
  for name, _ in now.arrays {
    if not was.arrays.has(name) { names.push(name) }
  }

  names.sort()
  names
}

spec fn has_passed(name: Str) -> Bool {
  any Job.compare_named(_, _, _, named, _) returned entry {
    named == name and entry.verdict.passes()
  }
}

// What's printed for the array with this number in the order of names.
data Result { number: Size, verdict: Verdict, cause: Cause, text: Text }

fn Result.of(number: Size, name: Str, entry: Entry) -> Result {
  Result { number, verdict: entry.verdict, cause: entry.cause, text: entry.text(name) }
}

// The results are in the order of their names.
fn Job.compare_batch(self, was: Run, now: Run, names: [Text], batch: Batch) -> List<Result> {
  claim every each in result {
    each.number < names.size and (not each.verdict.passes() or has_passed(names[each.number]))
  }

  var results = batch.shared.map(at => {
    entry = @compare_named(was, now, names[at], cores.count())
    Result.of(at, names[at], entry)
  })

  results.append(
    cores.map(batch.alone, at => Result.of(at, names[at], @compare_named(was, now, names[at], 1)))
  )

  results.sort_by_int(result => result.number)
  results
}

fn Job.compare_named(self, was: Run, now: Run, name: Str, core_count: Size) -> Entry {
  // An array that's absent or can't be read never passes.
  claim if result.verdict.passes() {
    was.arrays.has(name) and now.arrays.has(name) and arrays_passed()
  }

  // It's compared with the tolerance for its name, however many cores it gets.
  claim before Job.compare_paired(_, pairing) {
    identical(pairing.tolerance, @policy.tolerance_for(name))
  }

  if not now.arrays.has(name) { return only_in(was, "old", name) }
  if not was.arrays.has(name) { return only_in(now, "new", name) }

  // A file that can't be read doesn't stop the others from being compared.
  tolerance = @policy.tolerance_for(name)
  @compare_arrays(was.open(name), now.open(name), tolerance, core_count) catch e {
    not_compared("{e}")
  }
}

fn only_in(run: Run, which: Str, name: Str) -> Entry {
  // A link that isn't followed doesn't show that there's an array.
  if run.arrays.get(name) is some(:blind_link(link)) { return not_compared("{link.error}") }
  Entry { verdict: :changed, summary: "it's only in the {which} run" }
}

spec fn arrays_passed() -> Bool {
  any Job.compare_arrays returned entry { entry.verdict.passes() }
}

fn Job.compare_arrays(
  self,
  take was: Stored,
  take now: Stored,
  tolerance: Tolerance,
  core_count: Size,
) -> Entry {
  claim if succeeds and result.verdict.passes() {
    any Job.compare_paired returned entry { entry.verdict.passes() }
  }

  (was_header, now_header) = (was.header, now.header)
  pairing = pair(was, now, tolerance, Sizes { cores: core_count }) catch Incomparable(reason) {
    return report.incomparable(reason, was_header, now_header)
  }

  @compare_paired(pairing)
}

fn Job.compare_paired(self, pairing: Pairing) -> Entry {
  // An array only passes if all of it was compared, and no mismatch was found.
  claim if succeeds and result.verdict.passes() {
    any compare_and_explain returned both {
      both.0.mismatches is none and both.0.compared == pairing.grid.cells()
    }
  }

  // And only if neither file had changed by the time that its last value was read.
  claim if succeeds { was_checked(pairing.was) and was_checked(pairing.now) }
  claim before Stored.check_unchanged(_) {
    compare_and_explain returned _ and report.compared returned _
  }

  claim before trace_change(_) { Stored.check_unchanged never called }
  claim before Entry.add_trace(_, _, _) { Stored.check_unchanged never called }

  // Tracing only adds lines.
  claim if succeeds {
    any report.compared returned untraced {
      result.verdict == untraced.verdict
        and result.summary == untraced.summary
        and untraced.details.is_prefix_of(result.details)
    }
  }

  (found, outcome) = compare_and_explain(pairing)
  var entry = report.compared(pairing, found, outcome)
  if @is_tracing and found.mismatches is not none {
    entry.add_trace(pairing, trace_change(pairing))
  }

  pairing.was.check_unchanged()
  pairing.now.check_unchanged()
  entry
}

spec fn was_checked(array: Stored) -> Bool {
  any Stored.check_unchanged(checked) returned _ { identical(checked, array) }
}
