// rundiff OLD NEW
//
// Exits with 0 if the results are within tolerance, 1 if they changed, and 2 if it can't tell.
import cli
import cores
import io
import system
import ./explain { compare_and_explain }
import ./pairing { Incomparable, Pairing, Sizes, pair }
import ./report { Cause, Causes, Entry, not_compared }
import ./runs { Run }
import ./schedule { Batch, plan }
import ./settings { HorizonSetting, Policy, Settings, TimeSetting, parse_rules }
import ./stored { Stored }
import ./tolerance { Bound, Tolerance }
import ./trace { trace_change }
import ./verdict { Verdict, exit_code_for }

// The user's files are only read.
claim never uses files except [files.read]

// Compares two simulation runs value by value.
data Options {
  was: cli.File,  // the run to trust: a folder of .npy files, or one such file
  now: cli.File,  // the run to check
  tolerances: cli.File?,  // a file with a line for each array, such as "wind_* abs=1e-9 rel=1e-6"
  abs: Bound?,  // pass an absolute error up to this
  rel: Bound?,  // pass an error up to this fraction of the old value
  ulps: u64?,  // pass floats up to N representable values apart (4 if no bound is given)
  missing: F64?,  // the value that marks missing data
  time: TimeSetting?,  // the time axis, such as 0, or -1 for the last, or none
  horizon: HorizonSetting?,  // allow drift from step N on, or none; only two numbers can drift
  trace: Bool,  // tell rounding from real mismatches, and say where those begin
  skip: List<Text>,  // leave out the links and files that match, such as "*.TBL", but no .npy
}

Options is cli.Cli {
  was as "OLD",
  now as "NEW",
  tolerances as "-t --tolerances FILE",
  abs as "--abs X",
  rel as "--rel X",
  ulps as "--ulps N",
  missing as "--missing X",
  time as "--time N",
  horizon as "--horizon N",
  skip as "--skip PATTERN"
}

// The parser keeps an option's last value, and can only refuse repeats of every option at once. It
// takes no separate value that starts like an option, so each of these words is one.
fn repeats_tolerances() -> Bool {
  words = Env.args()
  before_operands = words[..(words.find_where(word => word == "--") else words.size)]
  before_operands.count(word => word.starts_with("-t") or word.starts_with("--tolerances")) > 1
}

fn read_policy(options: Options) -> Policy {
  rules = if options.tolerances is some(file) { parse_rules(io.read_text(file.path())) } else { [] }
  Options { abs, rel, ulps, missing, time, horizon, .. } = options
  Policy(rules, Settings { abs, rel, ulps, missing, time, horizon })
}

table Refusal     | message: Str {
  file_and_folder | "OLD and NEW must be two folders or two files"
  no_arrays       | "neither folder has a .npy file"
}

Refusal is Shown {
  fn text(self) -> Text { @message }
}

fn compare_arrays(
  take was: Stored,
  take now: Stored,
  tolerance: Tolerance,
  core_count: Size,
  is_tracing: Bool,
) -> Entry {
  claim if succeeds and result.verdict.passes() {
    any compare_paired returned entry { entry.verdict.passes() }
  }

  (was_header, now_header) = (was.header, now.header)
  pairing = pair(was, now, tolerance, Sizes { cores: core_count }) catch Incomparable(reason) {
    return report.incomparable(reason, was_header, now_header)
  }

  compare_paired(pairing, is_tracing)
}

fn compare_paired(pairing: Pairing, is_tracing: Bool) -> Entry {
  // An array only passes if all of it was compared, and no mismatch was found.
  claim if succeeds and result.verdict.passes() {
    any compare_and_explain returned both {
      both.0.mismatches is none and both.0.compared == pairing.grid.cells()
    }
  }

  // And only if neither file had changed by the time that its last value was read.
  claim if succeeds { was_checked(pairing.was) and was_checked(pairing.now) }
  claim before Stored.check_unchanged(_) {
    compare_and_explain returned _ and report.compared returned _
  }

  claim before trace_change(_) { Stored.check_unchanged never called }
  claim before Entry.add_trace(_, _, _) { Stored.check_unchanged never called }

  // Tracing only adds lines.
  claim if succeeds {
    any report.compared returned untraced {
      result.verdict == untraced.verdict
        and result.summary == untraced.summary
        and untraced.details.is_prefix_of(result.details)
    }
  }

  (found, outcome) = compare_and_explain(pairing)
  var entry = report.compared(pairing, found, outcome)
  if is_tracing and found.mismatches is not none { entry.add_trace(pairing, trace_change(pairing)) }
  pairing.was.check_unchanged()
  pairing.now.check_unchanged()
  entry
}

spec fn was_checked(array: Stored) -> Bool {
  any Stored.check_unchanged(checked) returned _ { identical(checked, array) }
}

spec fn arrays_passed() -> Bool {
  any compare_arrays returned entry { entry.verdict.passes() }
}

fn compare_files(was: Path, now: Path, tolerance: Tolerance, is_tracing: Bool) -> Entry {
  claim if result.verdict.passes() { arrays_passed() }
  claim before compare_paired(pairing, _) { identical(pairing.tolerance, tolerance) }

  compare_arrays(stored.open(was), stored.open(now), tolerance, cores.count(), is_tracing) catch e {
    not_compared("{e}")
  }
}

fn compare_named(
  was: Run,
  now: Run,
  name: Str,
  policy: Policy,
  core_count: Size,
  is_tracing: Bool,
) -> Entry {
  // An array that's absent or can't be read never passes.
  claim if result.verdict.passes() {
    was.arrays.has(name) and now.arrays.has(name) and arrays_passed()
  }

  // It's compared with the tolerance for its name, however many cores it gets.
  claim before compare_paired(pairing, _) {
    identical(pairing.tolerance, policy.tolerance_for(name))
  }

  if not now.arrays.has(name) { return only_in(was, "old", name) }
  if not was.arrays.has(name) { return only_in(now, "new", name) }

  // A file that can't be read doesn't stop the others from being compared.
  tolerance = policy.tolerance_for(name)
  compare_arrays(was.open(name), now.open(name), tolerance, core_count, is_tracing) catch e {
    not_compared("{e}")
  }
}

fn only_in(run: Run, which: Str, name: Str) -> Entry {
  // A link that isn't followed doesn't show that there's an array.
  if run.arrays.get(name) is some(:blind_link(link)) { return not_compared("{link.error}") }
  Entry { verdict: :changed, summary: "it's only in the {which} run" }
}

// What's printed for the array with this number in the order of names.
data Result { number: Size, verdict: Verdict, cause: Cause, text: Text }

fn Result.of(number: Size, name: Str, entry: Entry) -> Result {
  Result { number, verdict: entry.verdict, cause: entry.cause, text: entry.text(name) }
}

// The names of the arrays that are in either run, in order.
fn names_in(was: Run, now: Run) -> List<Text> {
  claim every name, _ in was.arrays { result.has(name) }
  claim every name, _ in now.arrays { result.has(name) }

  var names = was.arrays.keys()
  for name, _ in now.arrays {
    if not was.arrays.has(name) { names.push(name) }
  }

  names.sort()
  names
}

spec fn has_passed(name: Str) -> Bool {
  any compare_named(_, _, named, _, _, _) returned entry {
    named == name and entry.verdict.passes()
  }
}

fn compare_runs(was: Run, now: Run, policy: Policy, is_tracing: Bool) -> (List<Verdict>, Causes) {
  // All of the verdicts pass only if there are arrays, and each name in either run has passed.
  claim if succeeds and every verdict in result.0 { verdict.passes() } {
    result.0.size > 0
      and (every name, _ in was.arrays { has_passed(name) })
      and every name, _ in now.arrays { has_passed(name) }
  }

  names = names_in(was, now)
  if names.is_empty() { fail Refusal.no_arrays }
  for rule in policy.unused_rules(names) {
    io.print_error(
      "rundiff: line {rule.line_number} of the tolerances, {rule.pattern}, applies to no array"
    )
  }

  // Results are printed a batch at a time, since a large run takes a while.
  sizes: List<Size> = names.map(name => min(was.size_of(name), now.size_of(name)))
  var verdicts = List.filled(names.size, Verdict.not_compared), causes = Causes {}, printed = 0
  for batch in plan(sizes, cores.count()) {
    invariant every at, verdict in verdicts { not verdict.passes() or has_passed(names[at]) }

    results = compare_batch(was, now, names, policy, batch, is_tracing)
    for result in results {
      Console.print(result.text)
      verdicts[result.number] = result.verdict
      if result.verdict is :changed { causes.add(names[result.number], result.cause) }
    }

    printed += results.size
  }

  if printed != names.size { panic("the plan has every array once") }
  (verdicts, causes)
}

// The results are in the order of their names.
fn compare_batch(
  was: Run,
  now: Run,
  names: [Text],
  policy: Policy,
  batch: Batch,
  is_tracing: Bool,
) -> List<Result> {
  claim every each in result {
    each.number < names.size and (not each.verdict.passes() or has_passed(names[each.number]))
  }

  var results = batch.shared.map(at => {
    entry = compare_named(was, now, names[at], policy, cores.count(), is_tracing)
    Result.of(at, names[at], entry)
  })

  results.append(
    cores.map(
      batch.alone,
      at => Result.of(at, names[at], compare_named(was, now, names[at], policy, 1, is_tracing)),
    )
  )

  results.sort_by_int(result => result.number)
  results
}

// Whether the two files passed, or all the arrays of the two folders did and none may be hidden.
spec fn all_passed() -> Bool {
  (any compare_files returned entry { entry.verdict.passes() })
    or any compare_runs(was, now, _, _) returned compared {
      was.extras.blind_links.is_empty()
        and now.extras.blind_links.is_empty()
        and was.extras.unread_files.is_empty()
        and now.extras.unread_files.is_empty()
        and every verdict in compared.0 { verdict.passes() }
    }
}

fn run(options: Options) -> u8 {
  claim if succeeds and result == 0 { all_passed() }

  // Every array's tolerance comes from the user's lines and options, whatever its size.
  claim before compare_named(_, _, _, policy, _, _) {
    any read_policy(from) returned given { identical(from, options) and identical(given, policy) }
  }

  policy = read_policy(options)
  is_folder = runs.is_folder(options.was.path())
  if is_folder != runs.is_folder(options.now.path()) { fail Refusal.file_and_folder }
  if is_folder { run_on_folders(options, policy) } else { run_on_files(options, policy) }
}

fn run_on_files(options: Options, policy: Policy) -> u8 {
  (was, now) = (options.was.path(), options.now.path())
  name = runs.name_of_file(was)
  matched = policy.first_matched(runs.names_of_files(was, now))
  if options.tolerances is not none and matched is none {
    io.print_error("rundiff: no line of the tolerances applies to {name}")
  }

  entry = compare_files(was, now, policy.tolerance_for(matched else name), options.trace)
  Console.print(entry.text(name))
  entry.verdict.exit_code
}

fn run_on_folders(options: Options, policy: Policy) -> u8 {
  (was, now) = runs.list_both(options.was.path(), options.now.path(), options.skip)
  extras = was.extras.followed_by(now.extras)
  for line in report.extra_lines(extras) { Console.print(line) }

  (verdicts, causes) = compare_runs(was, now, policy, options.trace)
  traced = if options.trace { some(causes) } else { none }
  Console.print("\n{report.totals(verdicts, traced, extras)}")
  exit_code_for(verdicts, extras)
}

fn main() -> u8 {
  claim if result == 0 { run returned 0 or cli.report called }

  options = cli.read<Options>("rundiff") catch e { return cli.report(e) }
  if repeats_tolerances() {
    return cli.report(cli.invalid("rundiff", "--tolerances was given twice"))
  }

  run(options) catch e { io.report(2, "rundiff: {system.unquoted_line("{e}")}") }
}
