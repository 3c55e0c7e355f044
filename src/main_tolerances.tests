// Which tolerance the command gives an array, and which ones it refuses.
import sim
import server/scenarios { CommandResult, run_command }
import ./fixtures { array }
import ./main { printed, refused, with_files, with_names, with_pair, write_both }

test "each array gets its own tolerance from a file" with scenarios {
  (was, now) = (array([1], [100.0]), array([1], [101.0]))
  files: List<(Str, [u8])> = [
    ("old/p.npy", was),
    ("new/p.npy", now),
    ("old/t.npy", was),
    ("new/t.npy", now),
    ("loose", "p abs=1\n* rel=0.01\n"),
    ("typo", "p abs=1\nT abs=1\n"),
    ("bad", "p abs=1\nt abs=x\n"),
  ]

  with_files(files, () => {
    expect run_command("old new -t loose").exit_code == 0
    expect run_command("old/p.npy new/p.npy -t typo").exit_code == 0

    result = run_command("old new -t typo")
    expect result.stdout.ends_with("2 arrays: 1 within tolerance, 1 CHANGED\n")
    expect result.stderr == "rundiff: line 2 of the tolerances, T, applies to no array\n"
    expect run_command("old new -t bad")
      == refused(`line 2 of the tolerances: "abs=x" needs a finite number, 0 or more`)
  })
}

const unmatched_arrays = """
  t: CHANGED, it's only in the old run
  u: CHANGED, it's only in the new run

  2 arrays: 2 CHANGED
  """

test "a line after a wider one gets a warning, whose number counts comments and blank lines"
    with scenarios {
  with_names(["old/t.npy", "new/u.npy"], () => {
    scenarios.write_file("lines", "# Site defaults\n\n* abs=1  # all of them\nt abs=0\n")
    expect run_command("old new -t lines") == CommandResult {
      ..printed(1, unmatched_arrays),
      stderr: "rundiff: line 4 of the tolerances, t, applies to no array\n",
    }
  })
}

test "a line of settings with no name is refused" with scenarios {
  with_names(["old/t.npy", "new/u.npy"], () => {
    scenarios.write_file("lines", "t abs=1\nrel=1e-9\n")
    expect run_command("old new -t lines")
      == refused(`line 2 of the tolerances: "rel=1e-9" needs an array's name before it`)
  })
}

test "a setting's option may be repeated, and the last one holds" with scenarios {
  with_names(["old/t.npy", "new/u.npy"], () => {
    expect run_command("old new --abs 1 --abs 0 --time 0 --time none")
      == printed(1, unmatched_arrays)
    write_both("t", array([1], [2.0]), array([1], [2.5]))
    expect run_command("old/t.npy new/t.npy --abs 1 --abs 0").exit_code == 1
    expect run_command("old/t.npy new/t.npy --abs 0 --abs 1").exit_code == 0
  })
}

test "a bound that would pass everything or nothing is refused" with scenarios {
  with_pair(array([1], [1.0]), array([1], [1.0]), () => {
    result = run_command("a.npy b.npy {each("--abs -1", "--rel nan", "--abs inf", "--ulps -1")}")
    expect (result.exit_code, result.stdout) == (2, "")
  })
}

test "a time axis is a whole number or none" with scenarios {
  with_names(["old/t.npy", "new/job.log"], () => {
    scenarios.write_file("lines", "t time=-2 missing=1e20\n")
    expect run_command("old new --time none -t lines") == printed(1, """
      t: CHANGED, it's only in the old run

      1 array: 1 CHANGED
      Skipped 1 file whose name doesn't end in .npy, such as job.log
      """)

    result = run_command("old new --time={each("1.5", "1.0", "last", "")}")
    expect (result.exit_code, result.stdout) == (2, "")
    expect result.stderr.contains("must be a whole number or none")
    scenarios.write_file("lines", "t time=0\nu time=1.5\n")
    expect run_command("old new -t lines")
      == refused(`line 2 of the tolerances: "time=1.5" needs a whole number or none`)
  })
}

test "a horizon is a whole number, 1 or more, or none" with scenarios {
  with_names(["old/t.npy", "new/u.npy"], () => {
    result = run_command("old new --time 0 --horizon {each("2.5", "0", "-1", "last")}")
    expect (result.exit_code, result.stdout) == (2, "")
    expect result.stderr.contains("--horizon") and result.stderr.contains("1 or more")
    scenarios.write_file("lines", "t time=0 horizon=1\nu time=0 horizon=0\n")
    expect run_command("old new -t lines")
      == refused(`line 2 of the tolerances: "horizon=0" needs a whole number, 1 or more, or none`)
    scenarios.write_file("lines", "t horizon=3 horizon=4\n")
    expect run_command("old new -t lines")
      == refused(`line 1 of the tolerances: "horizon=4" repeats a setting`)
  })
}

test "a second file of tolerances is refused" with scenarios {
  with_files([("strict", "t abs=0\n"), ("site", "* abs=1\n")], () => {
    write_both("t", array([1], [2.0]), array([1], [2.5]))
    result = run_command(
      each(
        "old new -t strict -t site",
        "--tolerances site old new -t site",
        "old/t.npy new/t.npy -t strict --tolerances site",
        "old new -tstrict --tolerances=site -t absent",
      )
    )
    expect (result.exit_code, result.stdout) == (2, "") and result.stderr.contains("--tolerances")
  })
}

test "however files of tolerances are named, each one is used or the command is refused" (
  _seed: u64,
) with scenarios {
  spellings: List<Text> = ["-t ", "-t", "--tolerances ", "--tolerances="]
  others: List<Text> = ["--time -1", "--trace", "--skip=-t", "--skip a", "--abs 0.25"]
  names: List<Text> = ["strict", "site"]
  given = List.filled_by(Sim.below(4), _ => sim.one_of(names))
  var words: List<Text> = ["old", "new"]
  for name in given {
    words.insert(Sim.below(words.size + 1), sim.one_of(spellings) + name)
  }

  for _ in 0..Sim.below(4) { words.insert(Sim.below(words.size + 1), sim.one_of(others)) }
  with_files([("strict", "t abs=0\n"), ("site", "* abs=1\n")], () => {
    write_both("t", array([1], [2.0]), array([1], [2.5]))
    expected = if given.size > 1 { 2 } else if given.has("site") { 0 } else { 1 }
    expect run_command(words.join(" ")).exit_code == expected
  })
}

test "a name or a pattern isn't taken for a second file of tolerances" with scenarios {
  one = array([1], [1.0])
  with_files([("-t.npy", one), ("-t", "* abs=1\n")], () => {
    expect run_command("--tolerances=-t --time 0 --trace --skip=-t -- -t.npy -t.npy")
      == printed(0, "-t: identical, float64 (1)")
  })
}

test "one file of tolerances goes with several patterns to skip" with scenarios {
  with_names(["old/t.npy", "new/u.npy", "old/a.nc", "new/b.h5"], () => {
    scenarios.write_file("site", "* abs=1\n")
    expect run_command("old new --skip *.nc -t site --skip *.h5") == printed(1, """
      t: CHANGED, it's only in the old run
      u: CHANGED, it's only in the new run

      2 arrays: 2 CHANGED
      Skipped 2 files whose names don't end in .npy, such as a.nc
      """)
  })
}

test "two files get the line that their folders would give them" with scenarios {
  files: List<(Str, [u8])> = [
    ("old/air/t.npy", array([2], [1.0, 2.0])),
    ("new/air/t.npy", array([2], [1.0, 2.5])),
    ("lines", "air/t abs=0.001\n* abs=1\n"),
  ]

  with_files(files, () => {
    result = run_command("old/air/t.npy {each("new/air/t.npy", "./new//air/./t.npy")} -t lines")
    expect (result.exit_code, result.stderr) == (1, "")
    expect result.stdout.starts_with("t: CHANGED") and result.stdout.contains("beyond abs=0.001\n")
  })
}

test "a folder that only one file's path has isn't part of its name" with scenarios {
  with_files([("old/air/t.npy", ""), ("new/sea/t.npy", ""), ("lines", "air/t abs=1\n")], () => {
    expect run_command("old/air/t.npy new/sea/t.npy -t lines") == CommandResult {
      ..printed(2, `t: NOT COMPARED, "old/air/t.npy": the file is cut short`),
      stderr: "rundiff: no line of the tolerances applies to t\n",
    }
  })
}

fn with_marked_runs(scene: fn()) {
  with_files(
    [("old/air/t.npy", array([1], [-998.5])), ("new/air/t.npy", array([1], [-999.0]))],
    scene,
  )
}

test "two files get a warning if no line of the tolerances is for them" with scenarios {
  with_marked_runs(() => {
    scenarios.write_file("lines", "sea/t abs=1 missing=-999\n")
    expect run_command("old/air/t.npy new/air/t.npy -t lines --abs 1").stderr
      == "rundiff: no line of the tolerances applies to t\n"
  })
}

test "however the runs are named, a lone line of tolerances applies or gets a warning"
    with scenarios {
  with_marked_runs(() => {
    scenarios.write_file("lines", "{each("air/t", "t", "t.npy", "air/*", "*")} missing=-999 abs=1")
    below = each("", "/air", "/air/t.npy")
    result = run_command("old{below} new{below} -t lines --abs 1")
    expect (result.exit_code, result.stderr.is_empty()) is (1, true) | (0, false)
  })
}

// The number of the line whose bound the report quotes, where line N says abs=N.
fn line_used(arguments: Str) -> Int? {
  result = run_command("{arguments} -t lines")
  expect result.exit_code == 1
  (try result.stdout.cut_text("beyond abs=").1).cut('\n').0.to_int()
}

fn any_folders() -> List<Text> {
  names: List<Text> = ["air", "air", "fair", "sea"]
  List.filled_by(Sim.below(4), _ => sim.one_of(names))
}

test "two files get the earliest line that they'd get as part of any two folders" (_seed: u64)
    with scenarios {
  patterns: List<Text> = [
    "t", "air/t", "sea/t", "air/air/t", "sea/air/t", "ir/t", "air/*", "*/t", "*", "old/*", "air",
  ]
  lines = List.filled_by(Sim.below(5), at => "{sim.one_of(patterns)} abs={at + 1}\n")
  common = any_folders()
  var was = any_folders() + common, now = any_folders() + common
  was.insert(0, "old")
  now.insert(0, "new")
  with_files([("lines", lines.join(""))], () => {
    (was_file, now_file) = ("{was.join("/")}/t.npy", "{now.join("/")}/t.npy")
    scenarios.write_file(was_file, array([1], [1.0]))
    scenarios.write_file(now_file, array([1], [100.0]))
    var used = List<Int>()
    loop {
      if line_used("{was.join("/")} {now.join("/")}") is some(line) { used.push(line) }
      if was.pop() != now.pop() { break }
    }

    expect line_used("{was_file} {now_file}") == used.min()
    expect run_command("{was_file} {now_file} -t lines").stderr.is_empty() == (used.size > 0)
  })
}
