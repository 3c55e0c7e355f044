// rundiff OLD NEW
//
// Exits with 0 if the results are within tolerance, 1 if they changed, and 2 if it can't tell.
import cli
import ./compare { Incomparable, pair }
import ./report { Entry }
import ./settings { Settings }
import ./stored
import ./tolerance { Bound, Tolerance }

// Compares two simulation runs value by value.
data Options {
  was: cli.File,  // the run to trust, as a .npy file
  now: cli.File,  // the run to check
  abs: Bound?,    // pass an absolute error up to this
  rel: Bound?,    // pass an error up to this fraction of the old value
  ulps: u64?,     // pass floats up to N representable values apart (4 if no bound is given)
  missing: F64?,  // the value that marks missing data
}

Options is cli.Cli {
  was as "OLD",
  now as "NEW",
  abs as "--abs X",
  rel as "--rel X",
  ulps as "--ulps N",
  missing as "--missing X"
}

fn Options.settings(self) -> Settings {
  Settings { abs: @abs, rel: @rel, ulps: @ulps, missing: @missing }
}

fn compare_files(was_path: Path, now_path: Path, tolerance: Tolerance) -> Entry {
  (was, now) = (stored.open(was_path), stored.open(now_path))
  (was_header, now_header) = (was.header, now.header)
  pairing = pair(was, now, tolerance) catch Incomparable(reason) {
    return report.incomparable(reason, was_header, now_header)
  }

  entry = report.compared(pairing, pairing.compare())
  pairing.was.check_unchanged()
  pairing.now.check_unchanged()
  entry
}

fn main() -> u8 {
  options = cli.read<Options>("rundiff") catch e { return cli.report(e) }
  entry = compare_files(
    options.was.path(),
    options.now.path(),
    options.settings().tolerance(),
  ) catch e {
    Entry { verdict: :not_compared, summary: "{e}" }
  }

  Console.print(entry.text(options.was.path().display()))
  entry.verdict.exit_code
}
