// rundiff OLD NEW
//
// Exits with 0 if the results are within tolerance, 1 if they changed, and 2 if it can't tell.
import cli
import io
import system
import ./compare { Incomparable, pair }
import ./report { Entry }
import ./runs { Run }
import ./settings { Settings }
import ./stored
import ./tolerance { Bound, Tolerance }
import ./verdict { Verdict, exit_code_for }

// Compares two simulation runs value by value.
data Options {
  was: cli.File,  // the run to trust: a folder of .npy files, or one such file
  now: cli.File,  // the run to check
  abs: Bound?,    // pass an absolute error up to this
  rel: Bound?,    // pass an error up to this fraction of the old value
  ulps: u64?,     // pass floats up to N representable values apart (4 if no bound is given)
  missing: F64?,  // the value that marks missing data
}

Options is cli.Cli {
  was as "OLD",
  now as "NEW",
  abs as "--abs X",
  rel as "--rel X",
  ulps as "--ulps N",
  missing as "--missing X"
}

fn Options.settings(self) -> Settings {
  Settings { abs: @abs, rel: @rel, ulps: @ulps, missing: @missing }
}

table Refusal     | message: Str {
  file_and_folder | "OLD and NEW must be two folders or two files"
  no_arrays       | "neither folder has a .npy file"
}

Refusal is Shown {
  fn text(self) -> Text { @message }
}

fn compare_files(was_path: Path, now_path: Path, tolerance: Tolerance) -> Entry {
  (was, now) = (stored.open(was_path), stored.open(now_path))
  (was_header, now_header) = (was.header, now.header)
  pairing = pair(was, now, tolerance) catch Incomparable(reason) {
    return report.incomparable(reason, was_header, now_header)
  }

  entry = report.compared(pairing, pairing.compare())
  pairing.was.check_unchanged()
  pairing.now.check_unchanged()
  entry
}

// Prints each array's result as soon as it's known, since a large run takes a while.
fn show(name: Str, entry: Entry) -> Verdict {
  Console.print(entry.text(name))
  entry.verdict
}

// A file that can't be read doesn't stop the others from being compared.
fn entry_for(was: Path, now: Path, tolerance: Tolerance) -> Entry {
  compare_files(was, now, tolerance) catch e { Entry { verdict: :not_compared, summary: "{e}" } }
}

fn compare_runs(was: Run, now: Run, tolerance: Tolerance) -> List<Verdict> {
  var verdicts = List<Verdict>()
  for name in was.names.union(now.names).keys().sorted() {
    entry = if not now.names.has(name) {
      Entry { verdict: :changed, summary: "it's only in the old run" }
    } else if not was.names.has(name) {
      Entry { verdict: :changed, summary: "it's only in the new run" }
    } else {
      entry_for(was.path_of(name), now.path_of(name), tolerance)
    }

    verdicts.push(show(name, entry))
  }

  verdicts
}

fn run(options: Options) -> u8 {
  (was_path, now_path) = (options.was.path(), options.now.path())
  tolerance = options.settings().tolerance()
  is_folder = runs.is_folder(was_path)
  if is_folder != runs.is_folder(now_path) { fail Refusal.file_and_folder }
  if not is_folder {
    return show(runs.name_of_file(was_path), entry_for(was_path, now_path, tolerance)).exit_code
  }

  (was, now) = (runs.list(was_path), runs.list(now_path))
  if was.names.is_empty() and now.names.is_empty() { fail Refusal.no_arrays }
  verdicts = compare_runs(was, now, tolerance)
  Console.print("\n{report.totals(verdicts, was.other_files + now.other_files)}")
  exit_code_for(verdicts)
}

fn main() -> u8 {
  options = cli.read<Options>("rundiff") catch e { return cli.report(e) }
  run(options) catch e { io.report(2, "rundiff: {system.unquoted_line("{e}")}") }
}
