// rundiff OLD NEW
//
// Exits with 0 if the results are within tolerance, 1 if they changed, and 2 if it can't tell.
import cli
import io
import system
import ./job { Job }
import ./report
import ./runs
import ./settings { HorizonSetting, Policy, Settings, TimeSetting, parse_rules }
import ./tolerance { Bound }
import ./verdict { exit_code_for }

// The user's files are only read.
claim never uses files except [files.read]

// Compares two simulation runs value by value.
data Options {
  was: cli.File,  // the run to trust: a folder of .npy files, or one such file
  now: cli.File,  // the run to check
  tolerances: cli.File?,  // a file with a line for each array, such as "wind_* abs=1e-9 rel=1e-6"
  abs: Bound?,  // pass an absolute error up to this
  rel: Bound?,  // pass an error up to this fraction of the old value
  ulps: u64?,  // pass floats up to N representable values apart (4 if no bound is given)
  missing: F64?,  // the value that marks missing data
  time: TimeSetting?,  // the time axis, such as 0, or -1 for the last, or none
  horizon: HorizonSetting?,  // allow drift from step N on, or none; only two numbers can drift
  trace: Bool,  // tell rounding from real mismatches, and say where those begin
  skip: List<Text>,  // leave out the links and files that match, such as "*.TBL", but no .npy
}

Options is cli.Cli {
  was as "OLD",
  now as "NEW",
  tolerances as "-t --tolerances FILE",
  abs as "--abs X",
  rel as "--rel X",
  ulps as "--ulps N",
  missing as "--missing X",
  time as "--time N",
  horizon as "--horizon N",
  skip as "--skip PATTERN"
}

// The parser keeps an option's last value, and can only refuse repeats of every option at once. It
// takes no separate value that starts like an option, so each of these words is one.
fn repeats_tolerances() -> Bool {
  words = Env.args()
  before_operands = words[..(words.find_where(word => word == "--") else words.size)]
  before_operands.count(word => word.starts_with("-t") or word.starts_with("--tolerances")) > 1
}

fn read_policy(options: Options) -> Policy {
  rules = if options.tolerances is some(file) { parse_rules(io.read_text(file.path())) } else { [] }
  Options { abs, rel, ulps, missing, time, horizon, .. } = options
  Policy(rules, Settings { abs, rel, ulps, missing, time, horizon })
}

type FileAndFolder {}

FileAndFolder is Shown {
  fn text(self) -> Text { "OLD and NEW must be two folders or two files" }
}

// Whether the two files passed, or all the arrays of the two folders did and none may be hidden.
spec fn all_passed() -> Bool {
  (any Job.compare_files returned entry { entry.verdict.passes() })
    or any Job.compare_runs(_, was, now) returned compared {
      was.extras.blind_links.is_empty()
        and now.extras.blind_links.is_empty()
        and was.extras.unread_files.is_empty()
        and now.extras.unread_files.is_empty()
        and every verdict in compared.0 { verdict.passes() }
    }
}

fn run(options: Options) -> u8 {
  claim if succeeds and result == 0 { all_passed() }

  // Every array's tolerance comes from the user's lines and options, whatever its size.
  claim before Job.compare_named(job, _, _, _, _) {
    any read_policy(from) returned given {
      identical(from, options) and identical(given, job.policy)
    }
  }

  job = Job { policy: read_policy(options), is_tracing: options.trace }
  is_folder = runs.is_folder(options.was.path())
  if is_folder != runs.is_folder(options.now.path()) { fail FileAndFolder {} }
  if is_folder { run_on_folders(options, job) } else { run_on_files(options, job) }
}

fn run_on_files(options: Options, job: Job) -> u8 {
  (was, now) = (options.was.path(), options.now.path())
  name = runs.name_of_file(was)
  matched = job.policy.first_matched(runs.names_of_files(was, now))
  if options.tolerances is not none and matched is none {
    io.print_error("rundiff: no line of the tolerances applies to {name}")
  }

  entry = job.compare_files(was, now, job.policy.tolerance_for(matched else name))
  Console.print(entry.text(name))
  entry.verdict.exit_code
}

fn run_on_folders(options: Options, job: Job) -> u8 {
  (was, now) = runs.list_both(options.was.path(), options.now.path(), options.skip)
  extras = was.extras.followed_by(now.extras)
  for line in report.extra_lines(extras) { Console.print(line) }

  (verdicts, causes) = job.compare_runs(was, now)
  traced = if job.is_tracing { some(causes) } else { none }
  Console.print("\n{report.totals(verdicts, traced, extras)}")
  exit_code_for(verdicts, extras)
}

fn main() -> u8 {
  claim if result == 0 { run returned 0 or cli.report called }

  options = cli.read<Options>("rundiff") catch e { return cli.report(e) }
  if repeats_tolerances() {
    return cli.report(cli.invalid("rundiff", "--tolerances was given twice"))
  }

  run(options) catch e { io.report(2, "rundiff: {system.unquoted_line("{e}")}") }
}
