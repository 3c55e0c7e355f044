// Runs the real main on a simulated machine, for the tests in main_*.tests.
import file_details
import server/scenarios { CommandResult, run_command }

pub fn with_files(files: [(Str, [u8])], scene: fn()) {
  scenarios.run(main, autostart: false, files: files, scene)
}

pub fn with_pair(was: [u8], now: [u8], scene: fn()) {
  with_files([("a.npy", was), ("b.npy", now)], scene)
}

// For files that are only listed, and never read.
pub fn with_names(paths: [Str], scene: fn()) {
  with_files([], () => {
    for path in paths { scenarios.write_file(path, "x") }
    scene()
  })
}

pub fn write_both(name: Str, was: [u8], now: [u8]) {
  scenarios.write_file("old/{name}.npy", was)
  scenarios.write_file("new/{name}.npy", now)
}

pub fn link(path: Path, target: Path) {
  scenarios.main_host().edit_disk(disk => {
    with Fs, Disk, FileInfo, FileControl = edit disk { file_details.make_symlink(target, path) }
  })
}

pub fn printed(exit_code: u8, lines: Str) -> CommandResult {
  CommandResult { exit_code, stdout: "{lines}\n" }
}

pub fn refused(message: Str) -> CommandResult {
  CommandResult { exit_code: 2, stderr: "rundiff: {message}\n" }
}

// The lines that `--trace` adds for a.npy and b.npy, which have to come after all the others.
pub fn traced(options: Str) -> Text {
  (without, result) =
    (run_command("a.npy b.npy {options}"), run_command("a.npy b.npy {options} --trace"))
  expect (result.exit_code, result.stderr) == (without.exit_code, without.stderr)
  result.stdout.strip_prefix(without.stdout) else panic("tracing changed a line")
}
