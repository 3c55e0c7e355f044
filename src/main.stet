// rundiff OLD NEW
//
// Exits with 0 if the results are within tolerance, 1 if they changed, and 2 if it can't tell.
import cli
import io
import system
import ./compare { Incomparable, pair }
import ./explain { explain }
import ./report { Entry }
import ./runs { Run }
import ./settings { Policy, Settings, parse_rules }
import ./stored
import ./tolerance { Bound, Tolerance }
import ./verdict { Verdict, exit_code_for }

// Compares two simulation runs value by value.
data Options {
  was: cli.File,          // the run to trust: a folder of .npy files, or one such file
  now: cli.File,          // the run to check
  tolerances: cli.File?,  // a file with a line for each array, such as "wind_* abs=1e-9 rel=1e-6"
  abs: Bound?,            // pass an absolute error up to this
  rel: Bound?,            // pass an error up to this fraction of the old value
  ulps: u64?,             // pass floats up to N representable values apart (4 if no bound is given)
  missing: F64?,          // the value that marks missing data
}

Options is cli.Cli {
  was as "OLD",
  now as "NEW",
  tolerances as "-t --tolerances FILE",
  abs as "--abs X",
  rel as "--rel X",
  ulps as "--ulps N",
  missing as "--missing X"
}

fn read_policy(options: Options) -> Policy {
  Policy {
    rules: if options.tolerances is some(file) {
      parse_rules(io.read_text(file.path()))
    } else {
      []
    },
    options: Settings {
      abs: options.abs,
      rel: options.rel,
      ulps: options.ulps,
      missing: options.missing,
    },
  }
}

table Refusal     | message: Str {
  file_and_folder | "OLD and NEW must be two folders or two files"
  no_arrays       | "neither folder has a .npy file"
}

Refusal is Shown {
  fn text(self) -> Text { @message }
}

fn compare_files(was_path: Path, now_path: Path, tolerance: Tolerance) -> Entry {
  (was, now) = (stored.open(was_path), stored.open(now_path))
  (was_header, now_header) = (was.header, now.header)
  pairing = pair(was, now, tolerance) catch Incomparable(reason) {
    return report.incomparable(reason, was_header, now_header)
  }

  found = pairing.compare()
  entry = report.compared(pairing, found, explain(pairing, found))
  pairing.was.check_unchanged()
  pairing.now.check_unchanged()
  entry
}

// Prints each array's result as soon as it's known, since a large run takes a while.
fn show(name: Str, entry: Entry) -> Verdict {
  Console.print(entry.text(name))
  entry.verdict
}

// A file that can't be read doesn't stop the others from being compared.
fn entry_for(was: Path, now: Path, tolerance: Tolerance) -> Entry {
  compare_files(was, now, tolerance) catch e { Entry { verdict: :not_compared, summary: "{e}" } }
}

fn compare_runs(was: Run, now: Run, policy: Policy) -> List<Verdict> {
  names = was.names.union(now.names).keys().sorted()
  if names.is_empty() { fail Refusal.no_arrays }
  for rule in policy.unused_rules(names) {
    io.print_error(
      "rundiff: line {rule.line_number} of the tolerances, {rule.pattern}, applies to no array"
    )
  }

  var verdicts = List<Verdict>()
  for name in names {
    entry = if not now.names.has(name) {
      Entry { verdict: :changed, summary: "it's only in the old run" }
    } else if not was.names.has(name) {
      Entry { verdict: :changed, summary: "it's only in the new run" }
    } else {
      entry_for(was.path_of(name), now.path_of(name), policy.tolerance_for(name))
    }

    verdicts.push(show(name, entry))
  }

  verdicts
}

fn run(options: Options) -> u8 {
  (was_path, now_path) = (options.was.path(), options.now.path())
  policy = read_policy(options)
  is_folder = runs.is_folder(was_path)
  if is_folder != runs.is_folder(now_path) { fail Refusal.file_and_folder }
  if not is_folder {
    name = runs.name_of_file(was_path)
    return show(name, entry_for(was_path, now_path, policy.tolerance_for(name))).exit_code
  }

  (was, now) = (runs.list(was_path), runs.list(now_path))
  verdicts = compare_runs(was, now, policy)
  Console.print("\n{report.totals(verdicts, was.other_files + now.other_files)}")
  exit_code_for(verdicts)
}

fn main() -> u8 {
  options = cli.read<Options>("rundiff") catch e { return cli.report(e) }
  run(options) catch e { io.report(2, "rundiff: {system.unquoted_line("{e}")}") }
}
