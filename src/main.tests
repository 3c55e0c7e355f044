// These tests run the real main on a simulated machine.
import file_details
import glob
import sim
import server/scenarios { CommandResult, run_command }
import ./fixtures { array, encode, int32_array, int64_array, npy_file }

fn with_files(files: [(Str, [u8])], scene: fn()) {
  scenarios.run(main, autostart: false, files: files, scene)
}

fn with_pair(was: [u8], now: [u8], scene: fn()) {
  with_files([("a.npy", was), ("b.npy", now)], scene)
}

fn printed(exit_code: u8, lines: Str) -> CommandResult {
  CommandResult { exit_code, stdout: "{lines}\n" }
}

test "rounding passes by default, and not once a bound is given that it exceeds" with scenarios {
  with_pair(array([2], [0.3, 1.0]), array([2], [0.1 + 0.2, 1.0]), () => {
    expect run_command("a.npy a.npy") == printed(0, "a: identical, float64 (2)")
    expect run_command("a.npy b.npy") == printed(0, """
      a: within tolerance, float64 (2)
        differ      1 of 2
        largest     abs 5.55e-17, rel 1.85e-16, ulps 1
      """)
    expect run_command("a.npy b.npy --abs 0").exit_code == 1
    expect run_command("a.npy b.npy --abs 1e-16").exit_code == 0
    expect run_command("a.npy b.npy --rel 1e-16").exit_code == 1
    expect run_command("a.npy b.npy --rel 1e-16 --ulps 1").exit_code == 0
  })
}

test "the first real divergence comes after harmless ones, and invalid values are counted"
    with scenarios {
  was = array([2, 3], [1.0, 2.0, 0.1, 4.0, 5.0, F64.nan()], :float32)
  now = array([2, 3], [1.0000001, 2.0, 0.7, -9999.0, F64.infinity(), F64.nan()], :float32)
  with_pair(was, now, () => {
    expect run_command("a.npy b.npy --missing -9999") == printed(1, """
      a: CHANGED, float32 (2, 3)
        differ      4 of 6
        mismatches  3 beyond ulps=4
        first       at [0, 2]: 0.1 -> 0.7
        all within  [:, :]
        invalid     2 became NaN, infinite or missing, first at [1, 0]: 4 -> -9999
        largest     abs 0.6, rel 6, ulps 2.35e+07
        explained   no
      """)
    expect run_command("a.npy b.npy --missing -9999 --abs 1e308").stdout.contains("mismatches  2 ")
  })
}

test "integers are compared and shown exactly" with scenarios {
  was = npy_file("<u8", [], u64.max_value().le_bytes())
  now = npy_file("<u8", [], (u64.max_value() - 1).le_bytes())
  with_pair(was, now, () => {
    expect run_command("a.npy b.npy") == printed(1, """
      a: CHANGED, uint64 ()
        differ      1 of 1
        mismatches  1 beyond an exact match
        first       at [()]: 18446744073709551615 -> 18446744073709551614
        all within  [()]
        largest     abs 1, rel 5.42e-20, ulps 1
        explained   no
      """)
  })
}

test "a new shape or sort of number is a change" with scenarios {
  with_pair(array([1, 0], []), array([0], []), () => {
    expect run_command("a.npy a.npy") == printed(0, "a: identical, float64 (1, 0)")
    expect run_command("a.npy b.npy") == printed(1, "a: CHANGED, its shape went from (1, 0) to (0)")
    scenarios.write_file("b.npy", array([1, 0], [], :int64))
    expect run_command("a.npy b.npy")
      == printed(1, "a: CHANGED, its type went from float64 to int64")
  })
}

test "a file that can't be read is never the same, even as itself" with scenarios {
  with_pair(npy_file("<f8", [2], encode(:float64, [1.0])), npy_file("<c\n8", [0], []), () => {
    expect run_command("a.npy a.npy")
      == printed(2, `a: NOT COMPARED, "a.npy": the file is cut short`)
    expect run_command("b.npy b.npy") == printed(
      2,
      `b: NOT COMPARED, "b.npy": its type, <c�8, isn't float32, float64, an integer or bool`,
    )
  })
}

test "a file in another format, or with a second array appended, isn't compared" with scenarios {
  one = array([1], [1.0])
  with_pair(one, concat([one, one]), () => {
    expect run_command("a.npy b.npy")
      == printed(2, `a: NOT COMPARED, "b.npy": the file is longer than its header says`)
    scenarios.write_file("b.npy", "CDF, and then the rest")
    expect run_command("a.npy b.npy") == printed(2, `a: NOT COMPARED, "b.npy": not a .npy file`)
    scenarios.write_file("b.npy", npy_file("<f8", [-1], []))
    expect run_command("a.npy b.npy")
      == printed(2, `a: NOT COMPARED, "b.npy": its header is damaged`)
  })
}

test "a bound that would pass everything or nothing is refused" with scenarios {
  with_pair(array([1], [1.0]), array([1], [1.0]), () => {
    result = run_command("a.npy b.npy {each("--abs -1", "--rel nan", "--abs inf", "--ulps -1")}")
    expect (result.exit_code, result.stdout) == (2, "")
  })
}

test "folders are matched by name, and one bad file doesn't hide the rest" with scenarios {
  (one, other) = (array([1], [1.0]), array([1], [1.0 + F64.epsilon()]))
  files: List<(Str, [u8])> = [
    ("old/air/t.npy", one),
    ("new/air/t.npy", other),
    ("old/broken.npy", one),
    ("new/broken.npy", one[..30]),
    ("old/gone.npy", one),
    ("new/extra.npy", one),
    ("old/same.npy", one),
    ("new/same.npy", one),
    ("new/job.log", one),
  ]

  with_files(files, () => {
    expect run_command("old new") == printed(2, """
      air/t: within tolerance, float64 (1)
        differ      1 of 1
        largest     abs 2.22e-16, rel 2.22e-16, ulps 1
      broken: NOT COMPARED, "new/broken.npy": the file is cut short
      extra: CHANGED, it's only in the new run
      gone: CHANGED, it's only in the old run
      same: identical, float64 (1)

      5 arrays: 1 identical, 1 within tolerance, 2 CHANGED, 1 NOT COMPARED
      Skipped 1 file whose name doesn't end in .npy, such as job.log
      """)
    scenarios.write_file("new/broken.npy", one)
    expect run_command("old new").exit_code == 1
    expect run_command("old/air new/air").exit_code == 0
    expect run_command("old/air/t.npy new/same.npy") == printed(0, "t: identical, float64 (1)")
  })
}

// What may be wrong with one run's file for an array.
type FileState = whole | absent | cut_short | denied | with_nan

fn put_array(path: Str, state: FileState) {
  contents = array([2], [1.0, if state is :with_nan { F64.nan() } else { 2.0 }])
  match state {
    :absent => {}
    :cut_short => scenarios.write_file(path, contents[..contents.size - 8])
    :whole | :denied | :with_nan => scenarios.write_file(path, contents)
  }

  if state is :denied {
    scenarios.main_host().edit_disk(disk => disk.denied.push(path))
  }
}

test "a folder passes just when an array is whole and the same in both runs, wherever it comes"
    with scenarios {
  (was, now, name) = (each(FileState.all), each(FileState.all), each("a", "m/deep", "z"))
  one = array([1], [1.0])
  with_files(
    [("old/k.npy", one), ("new/k.npy", one), ("old/n.npy", one), ("new/n.npy", one)],
    () => {
      put_array("old/{name}.npy", was)
      put_array("new/{name}.npy", now)
      expected = match (was, now) {
        (:whole, :whole) | (:with_nan, :with_nan) | (:absent, :absent) => 0
        (:denied, _) | (_, :denied) => 2  // This disk won't even list the file.
        (:absent, _) | (_, :absent) => 1
        (:cut_short, _) | (_, :cut_short) => 2
        (:whole, :with_nan) | (:with_nan, :whole) => 1
      }

      expect run_command("old new --abs 1e308").exit_code == expected
    },
  )
}

test "a file that's written while it's compared isn't compared" with scenarios {
  (one, other) = (array([2], [1.0, 2.0]), array([2], [1.0, F64.nan()]))
  (path, command) = (each("old/a.npy", "new/a.npy"), each("old new", "old/a.npy new/a.npy"))
  with_files([("old/a.npy", one), ("new/a.npy", one)], () => {
    var codes = List<Int>(), operation = 1
    loop {
      scenarios.write_file(path, one)
      (result, written) = sim.pause_at_file_operation(
        operation,
        1m,
        () => run_command(command),
        _ => scenarios.write_file(path, other),
      )

      codes.push(result.exit_code)
      if written is none { break }
      operation += 1
    }

    // The write came before the file was opened, while it was open, or after its last check.
    codes.dedup()
    expect codes == [1, 2, 0]
  })
}

fn refused(message: Str) -> CommandResult {
  CommandResult { exit_code: 2, stderr: "rundiff: {message}\n" }
}

test "having nothing to compare isn't success" with scenarios {
  with_files([("old/out.nc", "CDF"), ("new/out.nc", "CDF")], () => {
    expect run_command("old new") == CommandResult {
      ..refused("neither folder has a .npy file"),
      stdout: """
        old/out.nc: NOT COMPARED, only .npy files can be read
        new/out.nc: NOT COMPARED, only .npy files can be read

        """,
    }

    expect run_command("old new/out.nc") == refused("OLD and NEW must be two folders or two files")
    expect run_command("old nowhere") == refused(`"nowhere": no such file or folder`)
  })
}

test "each array gets its own tolerance from a file" with scenarios {
  (was, now) = (array([1], [100.0]), array([1], [101.0]))
  files: List<(Str, [u8])> = [
    ("old/p.npy", was),
    ("new/p.npy", now),
    ("old/t.npy", was),
    ("new/t.npy", now),
    ("loose", "p abs=1\n* rel=0.01\n"),
    ("typo", "p abs=1\nT abs=1\n"),
    ("bad", "p abs=1\nt abs=x\n"),
  ]

  with_files(files, () => {
    expect run_command("old new -t loose").exit_code == 0
    expect run_command("old/p.npy new/p.npy -t typo").exit_code == 0

    result = run_command("old new -t typo")
    expect result.stdout.ends_with("2 arrays: 1 within tolerance, 1 CHANGED\n")
    expect result.stderr == "rundiff: line 2 of the tolerances, T, applies to no array\n"
    expect run_command("old new -t bad")
      == refused(`line 2 of the tolerances: "abs=x" needs a finite number, 0 or more`)
  })
}

test "a second file of tolerances is refused" with scenarios {
  with_files([("strict", "t abs=0\n"), ("site", "* abs=1\n")], () => {
    write_both("t", array([1], [2.0]), array([1], [2.5]))
    result = run_command(
      each(
        "old new -t strict -t site",
        "--tolerances site old new -t site",
        "old/t.npy new/t.npy -t strict --tolerances site",
        "old new -tstrict --tolerances=site -t absent",
      )
    )
    expect (result.exit_code, result.stdout) == (2, "") and result.stderr.contains("--tolerances")
  })
}

test "however files of tolerances are named, each one is used or the command is refused" (
  _seed: u64,
) with scenarios {
  spellings: List<Text> = ["-t ", "-t", "--tolerances ", "--tolerances="]
  others: List<Text> = ["--time -1", "--trace", "--skip=-t", "--skip a", "--abs 0.25"]
  names: List<Text> = ["strict", "site"]
  given = List.filled_by(Sim.below(4), _ => sim.one_of(names))
  var words: List<Text> = ["old", "new"]
  for name in given {
    words.insert(Sim.below(words.size + 1), sim.one_of(spellings) + name)
  }

  for _ in 0..Sim.below(4) { words.insert(Sim.below(words.size + 1), sim.one_of(others)) }
  with_files([("strict", "t abs=0\n"), ("site", "* abs=1\n")], () => {
    write_both("t", array([1], [2.0]), array([1], [2.5]))
    expected = if given.size > 1 { 2 } else if given.has("site") { 0 } else { 1 }
    expect run_command(words.join(" ")).exit_code == expected
  })
}

test "a name or a pattern isn't taken for a second file of tolerances" with scenarios {
  one = array([1], [1.0])
  with_files([("-t.npy", one), ("-t", "* abs=1\n")], () => {
    expect run_command("--tolerances=-t --time 0 --trace --skip=-t -- -t.npy -t.npy")
      == printed(0, "-t: identical, float64 (1)")
  })
}

test "one file of tolerances goes with several patterns to skip" with scenarios {
  with_names(["old/t.npy", "new/u.npy", "old/a.nc", "new/b.h5"], () => {
    scenarios.write_file("site", "* abs=1\n")
    expect run_command("old new --skip *.nc -t site --skip *.h5") == printed(1, """
      t: CHANGED, it's only in the old run
      u: CHANGED, it's only in the new run

      2 arrays: 2 CHANGED
      Skipped 2 files whose names don't end in .npy, such as a.nc
      """)
  })
}

test "a damaged boundary is explained, and is still a change" with scenarios {
  was = List.filled(64, 1.0)
  var now = List.filled_by(64, at => if at % 8 == 7 { F64.nan() } else { 1.0 })
  with_pair(array([8, 8], was), array([8, 8], now), () => {
    expect run_command("a.npy b.npy") == printed(1, """
      a: CHANGED, float64 (8, 8)
        differ      8 of 64
        mismatches  8 beyond ulps=4
        first       at [0, 7]: 1 -> NaN
        all within  [:, 7]
        invalid     8 became NaN, infinite or missing, first at [0, 7]: 1 -> NaN
        explained   completely: a damaged boundary, 1 cell deep
      """)

    now[28] = 2.0
    scenarios.write_file("b.npy", array([8, 8], now))
    expect run_command("a.npy b.npy").stdout.ends_with("""
        explained   partly: a damaged boundary, 1 cell deep
        left over   1 beyond tolerance, all within [3, 4]
        first left  at [3, 4]: 1 -> 2
        error left  abs 1, rel 1, ulps 4.5e+15

      """)
  })
}

// What the report of a change says after "explained".
fn explained(was: [u8], now: [u8], options: Str = "") -> Text {
  scenarios.write_file("a.npy", was)
  scenarios.write_file("b.npy", now)
  result = run_command("a.npy b.npy {options}")
  expect result.exit_code == 1
  result.stdout.cut_text("explained   ").1 else ""
}

// The values are in the file's order.
fn two_columns(values: [F64]) -> List<u8> {
  npy_file("<f8", [3, 2], encode(:float64, values), is_fortran_order: true)
}

test "each cause is put in words, with the axes of a Fortran array as its user numbers them"
    with scenarios {
  values = [1.0, 2.0, 4.0, 8.0, 16.0, 32.0]
  was = two_columns(values)
  with_files([], () => {
    expect explained(was, two_columns(values.map(x => x * 1000.0)))
      == "completely: a constant factor, new = old * 1000\n"
    expect explained(was, two_columns(values.map(x => x - 273.15)))
      == "completely: a constant offset, new = old - 273.15\n"
    expect explained(was, two_columns(values.map(x => x * 1.8 + 32.0)))
      == "completely: a factor and an offset, new = old * 1.8 + 32\n"
    expect explained(was, two_columns(values.map(_ => 0.0)))
      == "completely: overwritten with a constant, new = 0\n"
    expect explained(was, two_columns([4.0, 1.0, 2.0, 32.0, 8.0, 16.0]))
      == "completely: shifted by +1 along axis 0, wrapping around\n"
    expect explained(was, two_columns([1.0, 2.0, 5.0, 8.0, 16.0, 32.0]))
      == "completely: local damage in [2, 0]\n"
  })
}

test "integers that a float64 can't hold are explained exactly" with scenarios {
  times = List.filled_by(8, i => 1_700_000_000_000_000_001 + 123_456_789_012 * i * i)
  was = int64_array(times)
  with_files([], () => {
    // Times in nanoseconds that have been through a float64, and ones that are an hour late.
    expect explained(was, int64_array(times.map(time => (time + 128) / 256 * 256))) == "no\n"
    expect explained(was, int64_array(times.map(time => time + 3_600_000_000_000)))
      == "completely: a constant offset, new = old + 3600000000000\n"
    expect explained(was, int64_array(times.map(_ => Int.min_value())))
      == "completely: overwritten with a constant, new = -9223372036854775808\n"
  })
}

test "timestamps that all moved by one amount get that offset, with every digit" with scenarios {
  seconds = List.filled_by(1440, i => 1_800_000_000 + 60 * i)
  nanoseconds = List.filled_by(1000, i => 1_700_000_000_000_000_000 + 1_000_000_000 * i)
  (times, offset) = each((seconds, 3600), (nanoseconds, 1), (nanoseconds, 123_456_789))
  with_files([], () => {
    expect explained(int64_array(times), int64_array(times.map(time => time + offset)))
      == "completely: a constant offset, new = old + {offset}\n"
  })
}

test "an offset of integers comes ahead of a factor, unless they were all equal" with scenarios {
  years = List.filled_by(38, i => u32(1990 + i))
  (was, now, cause): (List<u32>, List<u32>, Text) = each(
    (years, years.map(year => year + 1), "a constant offset, new = old + 1"),
    ([1, 2, 3, 9], [2, 4, 6, 18], "a constant factor, new = old * 2"),
    (List.filled(8, u32(5)), List.filled(8, u32(10)), "overwritten with a constant, new = 10"),
  )
  with_files([], () => {
    expect explained(int32_array([was.size], was), int32_array([now.size], now))
      == "completely: {cause}\n"
  })
}

fn link(path: Path, target: Path) {
  scenarios.main_host().edit_disk(disk => {
    with Fs, Disk, FileInfo, FileControl = edit disk { file_details.make_symlink(target, path) }
  })
}

test "runs aren't called the same when a link hides a folder of their arrays" with scenarios {
  (one, other) = (array([1], [1.0]), array([1], [F64.nan()]))
  files: List<(Str, [u8])> = [
    ("old/a.npy", one),
    ("new/a.npy", one),
    ("scratch/1/t.npy", one),
    ("scratch/2/t.npy", other),
  ]

  with_files(files, () => {
    link("old/ocean", "../scratch/1")
    link("new/ocean", "../scratch/2")
    expect run_command("old new") == printed(2, """
      old/ocean: NOT COMPARED, a link that leads out of its run or nowhere
      new/ocean: NOT COMPARED, a link that leads out of its run or nowhere
      a: identical, float64 (1)

      1 array: 1 identical
      2 links couldn't be followed, and may hide arrays
      """)
    expect run_command("old/ocean new/ocean").exit_code == 1
  })
}

test "runs aren't called the same when a link leads to one of their own folders" with scenarios {
  with_files([], () => {
    write_both("a/u", array([1], [1.0]), array([1], [1.0]))
    write_both("b/u", array([1], [2.0]), array([1], [2.0]))
    link("old/latest", "a")
    link("new/latest", if each(true, false) { "b" } else { "a" })
    arrays = """
      a/u: identical, float64 (1)
      b/u: identical, float64 (1)

      2 arrays: 2 identical
      """
    expect run_command("old new") == printed(2, """
      old/latest: NOT COMPARED, a link to a folder
      new/latest: NOT COMPARED, a link to a folder
      {arrays}
      2 links couldn't be followed, and may hide arrays
      """)
    expect run_command("old new --skip latest")
      == printed(0, "{arrays}\nSkipped 2 files whose names don't end in .npy, such as latest")
  })
}

test "a link that leads nowhere isn't an array that only one run has" with scenarios {
  with_files([], () => {
    write_both("t", array([1], [1.0]), array([1], [1.0]))
    link("new/y.npy", "nowhere")
    expect run_command(each("old new", "old new --skip *")) == printed(2, """
      t: identical, float64 (1)
      y: NOT COMPARED, "new/y.npy": no such file or folder

      2 arrays: 1 identical, 1 NOT COMPARED
      """)
  })
}

// How the path RUN/sea/t.npy leads to its file, and whether its links are followed.
table Route      | is_followed: Bool {
  direct         | true
  file_inside    | true
  folder_inside  | false
  file_outside   | false
  folder_outside | false
  two_links      | false
  purged         | false
}

fn put_behind(route: Route, run: Str, scratch: Path, value: F64) {
  folder = match route {
    :direct => "{run}/sea"
    :file_inside | :folder_inside => "{run}/kept"
    else => scratch.display()
  }

  if route is not :purged { scenarios.write_file("{folder}/t.npy", array([1], [value])) }
  if route is :file_inside | :file_outside { scenarios.write_file("{run}/sea/log", "") }
  match route {
    :direct => {}
    :file_inside => link("./{run}/sea/t.npy", "../kept/t.npy")
    :folder_inside => link("./{run}/sea", "kept")
    :file_outside => link("./{run}/sea/t.npy", "{scratch}/t.npy")
    :folder_outside | :purged => link("./{run}/sea", scratch)
    :two_links => {
      link("./{run}/sea", "moved")
      link("./{run}/moved", scratch)
    }
  }
}

test "however a path in a run leads to an array, it's compared or said not to be" with scenarios {
  (route, has_changed) = (each(Route.all), each(false, true))
  (in_old, in_new) = each((true, true), (true, false), (false, true))
  one = array([1], [1.0])
  with_files([("old/a.npy", one), ("new/a.npy", one)], () => {
    if in_old { put_behind(route, "old", "/scratch/1", 1.0) }
    if in_new {
      put_behind(route, "new", "/scratch/2", if has_changed { 2.0 } else { 1.0 })
    }

    is_same = in_old and in_new and not has_changed
    expected = if not route.is_followed { 2 } else if is_same { 0 } else { 1 }
    expect run_command("old new").exit_code == expected
  })
}

test "a link that isn't followed is reported the same whether one run has it or both"
    with scenarios {
  target = each("nowhere", "/inputs/y.npy", "/inputs", "sea", ".", "y.npy")
  (run, other) = each(("old", "new"), ("new", "old"))
  one = array([1], [1.0])
  with_files([("/inputs/y.npy", one)], () => {
    write_both("sea/t", one, one)
    link("./{run}/y.npy", system.any_path(target))
    alone = run_command("old new --trace")
    expect alone.exit_code == 2 and alone.stdout.contains("y: NOT COMPARED, \"{run}/y.npy\": ")
    scenarios.write_file("{other}/y.npy", one)
    expect run_command("old new --trace").stdout == alone.stdout
  })
}

test "a marker that went through a float32 is still a marker in a float64 file" with scenarios {
  rounded = F64(F32(-999.9))
  with_pair(array([2], [1.0, -999.9], :float32), array([2], [1.0, rounded]), () => {
    expect run_command("a.npy b.npy --missing -999.9")
      == printed(0, "a: identical, float32 -> float64 (2)")

    scenarios.write_file("a.npy", array([2], [1.0, -999.5]))
    result = run_command("a.npy b.npy --missing -999.9 --abs 1")
    expect result.exit_code == 1 and result.stdout.contains("invalid     1 became")
  })
}

test "bools are called bools, and true is true however a compiler stores it" with scenarios {
  with_pair(npy_file("|b1", [3], [1, 0, 1]), npy_file("|b1", [3], [255, 0, 255]), () => {
    expect run_command("a.npy b.npy") == printed(0, "a: identical, bool (3)")
  })
}

fn with_marked_runs(scene: fn()) {
  with_files(
    [("old/air/t.npy", array([1], [-998.5])), ("new/air/t.npy", array([1], [-999.0]))],
    scene,
  )
}

test "two files get a warning if no line of the tolerances is for them" with scenarios {
  with_marked_runs(() => {
    scenarios.write_file("lines", "sea/t abs=1 missing=-999\n")
    expect run_command("old/air/t.npy new/air/t.npy -t lines --abs 1").stderr
      == "rundiff: no line of the tolerances applies to t\n"
  })
}

test "however the runs are named, a lone line of tolerances applies or gets a warning"
    with scenarios {
  with_marked_runs(() => {
    scenarios.write_file("lines", "{each("air/t", "t", "t.npy", "air/*", "*")} missing=-999 abs=1")
    below = each("", "/air", "/air/t.npy")
    result = run_command("old{below} new{below} -t lines --abs 1")
    expect (result.exit_code, result.stderr.is_empty()) is (1, true) | (0, false)
  })
}

test "runs aren't called the same when results in another format weren't read" with scenarios {
  grid = array([1], [1.0])
  files: List<(Str, [u8])> = [
    ("old/grid.npy", grid),
    ("new/grid.npy", grid),
    ("old/fields.npz", "PK, and a number"),
    ("new/fields.npz", "PK, and a NaN"),
  ]

  with_files(files, () => {
    expect run_command("old new") == printed(2, """
      old/fields.npz: NOT COMPARED, only .npy files can be read
      new/fields.npz: NOT COMPARED, only .npy files can be read
      grid: identical, float64 (1)

      1 array: 1 identical
      2 files may hold arrays that weren't compared
      """)
  })
}

// For files that are only listed, and never read.
fn with_names(paths: [Str], scene: fn()) {
  with_files([], () => {
    for path in paths { scenarios.write_file(path, "x") }
    scene()
  })
}

test "a file in another format outranks a change" with scenarios {
  with_names(["old/t.npy", "old/fields.npz", "new/fields.npz"], () => {
    expect run_command("old new") == printed(2, """
      old/fields.npz: NOT COMPARED, only .npy files can be read
      new/fields.npz: NOT COMPARED, only .npy files can be read
      t: CHANGED, it's only in the old run

      1 array: 1 CHANGED
      2 files may hold arrays that weren't compared
      """)
  })
}

test "another format is known by the very end of its name, in either case" with scenarios {
  with_names(["old/t.npy", "new/sea/OUT.NC", "new/out.nc.log"], () => {
    expect run_command("old new") == printed(2, """
      new/sea/OUT.NC: NOT COMPARED, only .npy files can be read
      t: CHANGED, it's only in the old run

      1 array: 1 CHANGED
      1 file may hold arrays that weren't compared
      Skipped 1 file whose name doesn't end in .npy, such as out.nc.log
      """)
  })
}

test "a folder isn't in another format, whatever it or a link to it is named" with scenarios {
  one = array([1], [1.0])
  with_files([("old/out.nc/t.npy", one), ("new/out.nc/t.npy", one)], () => {
    expect run_command("old new").exit_code == 0
    link("new/latest.nc", "out.nc")
    expect run_command("old new") == printed(2, """
      new/latest.nc: NOT COMPARED, a link to a folder
      out.nc/t: identical, float64 (1)

      1 array: 1 identical
      1 link couldn't be followed, and may hide arrays
      """)
  })
}

// Something in a run beside its arrays.
data Extra { run: Text, name: Text, is_other_format: Bool, form: Form }

type Form = file | link_inside | link_to_folder | link_outside | link_to_nowhere

fn Extra.is_blind(self) -> Bool { @form is :link_to_folder | :link_outside | :link_to_nowhere }

fn Extra.matches(self, patterns: [Text]) -> Bool {
  patterns.any(pattern => glob.matches_wildcard(pattern, @name))
}

// Returns the old run's first, and each run's in order of path.
fn any_extras() -> List<Extra> {
  formats: List<Text> = ["npz", "nc", "nc4", "h5", "hdf5", "grb", "grb2", "grib", "grib2"]
  others: List<Text> = ["", "nc", ".n", ".nc3", ".nc.log", ".npy.bak", ".NPY", ".TBL"]
  stems: List<Text> = ["a", "a-b", "sea/", "sea/a", "sea", "dir.nc/z", "t.npy."]
  var extras = List<Extra>()
  for run in ["old", "new"] {
    for stem in stems {
      if Sim.below(5) != 0 { continue }
      is_other_format = Sim.below(2) == 0
      ending = if is_other_format { any_case(".{sim.one_of(formats)}") } else { sim.one_of(others) }
      name = if is_other_format { stem + ending } else { "{stem}x{ending}" }
      extras.push(Extra { run, name, is_other_format, form: sim.one_of(Form.all) })
    }
  }

  extras.sorted_by(extra => (extra.run == "new", extra.name[..]))
}

fn any_case(text: Str) -> Text {
  text.chars.map(letter => sim.one_of(["{letter}", "{letter}".upper_ascii()])).join("")
}

// Both runs also hold the same array.
fn with_extras(extras: [Extra], scene: fn()) {
  one = array([1], [1.0])
  files: List<(Str, [u8])> = [("old/t.npy", one), ("new/t.npy", one), ("/inputs/table", "x")]
  with_files(files, () => {
    for extra in extras {
      path = system.any_path("{extra.run}/{extra.name}")
      up = "../".repeat(extra.name.count("/"))

      // Writing a file makes its folders, which a link needs too.
      scenarios.write_file(path.display(), "x")
      if extra.form is not :file { scenarios.remove_file(path.display()) }
      match extra.form {
        :file => {}
        :link_inside => link(path, system.any_path("{up}t.npy"))
        :link_to_folder => link(path, system.any_path("{up}."))
        :link_outside => link(path, "/inputs/table")
        :link_to_nowhere => link(path, "purged")
      }
    }

    scene()
  })
}

// What the README says is printed for them.
fn report_for(extras: [Extra], patterns: [Text]) -> (Int, Text) {
  kept = extras.filter(extra => not extra.matches(patterns))
  links = kept.filter(extra => extra.is_blind())
  unread = kept.filter(extra => not extra.is_blind() and extra.is_other_format)
  skipped = extras.filter(extra => not links.has(extra) and not unread.has(extra))
  var lines = links.map(extra => {
    is_to_folder = extra.form is :link_to_folder
    leads = if is_to_folder { "to a folder" } else { "that leads out of its run or nowhere" }
    "{extra.run}/{extra.name}: NOT COMPARED, a link {leads}"
  })

  for extra in unread {
    lines.push("{extra.run}/{extra.name}: NOT COMPARED, only .npy files can be read")
  }

  lines.push("t: identical, float64 (1)\n\n1 array: 1 identical")
  if links.size > 0 {
    lines.push("{links.size.with_noun("link", "links")} couldn't be followed, and may hide arrays")
  }

  if unread.size > 0 {
    lines.push("{unread.size.with_noun("file", "files")} may hold arrays that weren't compared")
  }

  if skipped.first() is some(first) {
    files = skipped.size.with_noun("file whose name doesn't", "files whose names don't")
    lines.push("Skipped {files} end in .npy, such as {first.name}")
  }

  (if skipped.size == extras.size { 0 } else { 2 }, "{lines.join("\n")}\n")
}

test "whatever else two runs hold, they pass only if none of it may hide results" (_seed: u64)
    with scenarios {
  extras = any_extras()
  with_extras(extras, () => {
    result = run_command("old new")
    expect (result.exit_code, result.stdout) == report_for(extras, [])
  })
}

test "just what matches a pattern is skipped, and in silence" (_seed: u64) with scenarios {
  extras = any_extras()
  wide: List<Text> = ["*", "*.npy", "t", "sea", "sea/*", "*.nc", "*.???", "a*", "old/*", "*x*"]
  choices = wide + extras.map(extra => extra.name)
  patterns = List.filled_by(1 + Sim.below(4), _ => sim.one_of(choices))
  with_extras(extras, () => {
    result = run_command("old new {patterns.map(pattern => "--skip {pattern}").join(" ")}")
    expect (result.exit_code, result.stdout) == report_for(extras, patterns)
    if extras.all(extra => extra.matches(patterns) or not extra.is_blind()) {
      expect result.stderr == ""
    }
  })
}

test "runs that link to their input files pass once those are skipped" with scenarios {
  one = array([1], [1.0])
  with_files([("old/t.npy", one), ("new/t.npy", one), ("/inputs/LANDUSE.TBL", "USGS")], () => {
    link("old/LANDUSE.TBL", "/inputs/LANDUSE.TBL")
    link("new/LANDUSE.TBL", "/inputs/LANDUSE.TBL")
    expect run_command("old new --skip *.TBL") == printed(0, """
      t: identical, float64 (1)

      1 array: 1 identical
      Skipped 2 files whose names don't end in .npy, such as LANDUSE.TBL
      """)
    expect run_command("old new").exit_code == 2
    expect run_command("old/t.npy new/t.npy --skip *") == printed(0, "t: identical, float64 (1)")
  })
}

test "a file in another format can be skipped" with scenarios {
  with_names(["old/t.npy", "old/fields.npz", "new/fields.npz"], () => {
    expect run_command("old new --skip *.npz") == printed(1, """
      t: CHANGED, it's only in the old run

      1 array: 1 CHANGED
      Skipped 2 files whose names don't end in .npy, such as fields.npz
      """)
  })
}

test "each pattern is matched against the whole path within a run" with scenarios {
  paths: List<Str> = [
    "old/t.npy", "old/z.grib2", "old/b.h5", "old/input/grid.nc", "new/a.h5", "new/sea/a.h5",
  ]
  with_names(paths, () => {
    expect run_command("old new --skip input/* --skip a.h5 --skip absent") == printed(2, """
      old/b.h5: NOT COMPARED, only .npy files can be read
      old/z.grib2: NOT COMPARED, only .npy files can be read
      new/sea/a.h5: NOT COMPARED, only .npy files can be read
      t: CHANGED, it's only in the old run

      1 array: 1 CHANGED
      3 files may hold arrays that weren't compared
      Skipped 2 files whose names don't end in .npy, such as input/grid.nc
      """)
  })
}

test "no pattern skips an array" with scenarios {
  with_names(["old/t.npy", "new/out.nc"], () => {
    expect run_command("old new --skip *") == printed(1, """
      t: CHANGED, it's only in the old run

      1 array: 1 CHANGED
      Skipped 1 file whose name doesn't end in .npy, such as out.nc
      """)
  })
}

test "skipping all that the runs hold isn't success" with scenarios {
  with_names(["old/out.nc", "new/out.nc"], () => {
    expect run_command("old new --skip *.nc") == refused("neither folder has a .npy file")
  })
}

test "two files get the line that their folders would give them" with scenarios {
  files: List<(Str, [u8])> = [
    ("old/air/t.npy", array([2], [1.0, 2.0])),
    ("new/air/t.npy", array([2], [1.0, 2.5])),
    ("lines", "air/t abs=0.001\n* abs=1\n"),
  ]

  with_files(files, () => {
    result = run_command("old/air/t.npy {each("new/air/t.npy", "./new//air/./t.npy")} -t lines")
    expect (result.exit_code, result.stderr) == (1, "")
    expect result.stdout.starts_with("t: CHANGED") and result.stdout.contains("beyond abs=0.001\n")
  })
}

test "a folder that only one file's path has isn't part of its name" with scenarios {
  with_files([("old/air/t.npy", ""), ("new/sea/t.npy", ""), ("lines", "air/t abs=1\n")], () => {
    expect run_command("old/air/t.npy new/sea/t.npy -t lines") == CommandResult {
      ..printed(2, `t: NOT COMPARED, "old/air/t.npy": the file is cut short`),
      stderr: "rundiff: no line of the tolerances applies to t\n",
    }
  })
}

// The number of the line whose bound the report quotes, where line N says abs=N.
fn line_used(arguments: Str) -> Int? {
  result = run_command("{arguments} -t lines")
  expect result.exit_code == 1
  (try result.stdout.cut_text("beyond abs=").1).cut('\n').0.to_int()
}

fn any_folders() -> List<Text> {
  names: List<Text> = ["air", "air", "fair", "sea"]
  List.filled_by(Sim.below(4), _ => sim.one_of(names))
}

test "two files get the earliest line that they'd get as part of any two folders" (_seed: u64)
    with scenarios {
  patterns: List<Text> = [
    "t", "air/t", "sea/t", "air/air/t", "sea/air/t", "ir/t", "air/*", "*/t", "*", "old/*", "air",
  ]
  lines = List.filled_by(Sim.below(5), at => "{sim.one_of(patterns)} abs={at + 1}\n")
  common = any_folders()
  var was = any_folders() + common, now = any_folders() + common
  was.insert(0, "old")
  now.insert(0, "new")
  with_files([("lines", lines.join(""))], () => {
    (was_file, now_file) = ("{was.join("/")}/t.npy", "{now.join("/")}/t.npy")
    scenarios.write_file(was_file, array([1], [1.0]))
    scenarios.write_file(now_file, array([1], [100.0]))
    var used = List<Int>()
    loop {
      if line_used("{was.join("/")} {now.join("/")}") is some(line) { used.push(line) }
      if was.pop() != now.pop() { break }
    }

    expect line_used("{was_file} {now_file}") == used.min()
    expect run_command("{was_file} {now_file} -t lines").stderr.is_empty() == (used.size > 0)
  })
}

test "a marker that's too tiny for a float32 doesn't make its zeros missing" with scenarios {
  with_pair(array([3], [0.0, 1.0, 2.0], :float32), array([3], [0.0, 1.0, 2.0]), () => {
    expect run_command("a.npy b.npy --missing 1e-60")
      == printed(0, "a: identical, float32 -> float64 (3)")

    scenarios.write_file("b.npy", array([3], [0.5, 1.0, 2.0], :float32))
    expect run_command("a.npy b.npy --missing 1e-60 --abs 1").exit_code == 0
  })
}

test "a scalar's position is an index that NumPy takes" with scenarios {
  with_pair(array([], [1.0]), array([], [2.0]), () => {
    expect run_command("a.npy b.npy") == printed(1, """
      a: CHANGED, float64 ()
        differ      1 of 1
        mismatches  1 beyond ulps=4
        first       at [()]: 1 -> 2
        all within  [()]
        largest     abs 1, rel 1, ulps 4.5e+15
        explained   no
      """)
  })
}

test "damage in the last steps isn't a boundary" with scenarios {
  now = List.filled_by(512, at => if at >= 6 * 64 { F64.nan() } else { 1.0 })
  with_pair(array([8, 8, 8], List.filled(512, 1.0)), array([8, 8, 8], now), () => {
    untimed = run_command("a.npy b.npy")
    expect untimed.stdout.ends_with("completely: a damaged boundary, 2 cells deep\n")
    expect run_command("a.npy b.npy --time {each("none", "-1", "3")}") == untimed
    expect run_command("a.npy b.npy --time {each(0, -3)}") == CommandResult {
      exit_code: 1,
      stdout: untimed.stdout.replace(
        "a damaged boundary, 2 cells deep",
        "local damage in [6:8, :, :]",
      ),
    }
  })
}

test "a time axis is a whole number or none" with scenarios {
  with_names(["old/t.npy", "new/job.log"], () => {
    scenarios.write_file("lines", "t time=-2 missing=1e20\n")
    expect run_command("old new --time none -t lines") == printed(1, """
      t: CHANGED, it's only in the old run

      1 array: 1 CHANGED
      Skipped 1 file whose name doesn't end in .npy, such as job.log
      """)

    result = run_command("old new --time={each("1.5", "1.0", "last", "")}")
    expect (result.exit_code, result.stdout) == (2, "")
    expect result.stderr.contains("must be a whole number or none")
    scenarios.write_file("lines", "t time=0\nu time=1.5\n")
    expect run_command("old new -t lines")
      == refused(`line 2 of the tolerances: "time=1.5" needs a whole number or none`)
  })
}

// The lines that `--trace` adds for a.npy and b.npy, which have to come after all the others.
fn traced(options: Str) -> Text {
  (without, result) =
    (run_command("a.npy b.npy {options}"), run_command("a.npy b.npy {options} --trace"))
  expect (result.exit_code, result.stderr) == (without.exit_code, without.stderr)
  result.stdout.strip_prefix(without.stdout) else panic("tracing changed a line")
}

fn rows_of_1000() -> List<u8> { array([3, 2], [1000.0, 0.0, 1000.0, 0.0, 1000.0, 0.0]) }

fn rounded_rows(last: F64) -> List<u8> {
  array([3, 2], [1000.0, 0.0, 1000.00000000005, 1e-11, 1000.0, last])
}

test "the first real mismatch comes after those that are rounding" with scenarios {
  with_pair(rows_of_1000(), rounded_rows(0.5), () => {
    expect run_command("a.npy b.npy --trace --time 0").stdout
      .contains("mismatches  3 beyond ulps=4\n  first       at [1, 0]: ")
    expect traced("--time 0") == """
        real        1 beyond rounding, all within [2, 1]
        first real  at [2, 1]: 0 -> 0.5
        growth      a jump at step 2

      """
  })
}

test "an array with only rounding is still a change, and gets bounds that pass it" with scenarios {
  with_pair(rows_of_1000(), rounded_rows(0.0), () => {
    expect run_command("a.npy b.npy --trace --time 0").exit_code == 1
    expect traced("--time 0") == "  real        none, passes with abs=1e-10 ulps=4\n"
    expect traced("--abs 1e-20") == "  real        none, passes with abs=1e-10\n"
    expect traced("--abs 1e-10 --ulps 4") == ""

    // The larger error passes already.
    expect traced("--rel 1e-13") == "  real        none, passes with abs=1e-11 rel=1e-13\n"

    // Along the other axis, the zero's step has no larger value.
    expect traced("--time 1").contains("first real  at [1, 1]: 0 -> 1e-11\n")
  })
}

test "only an array whose values were compared is traced" with scenarios {
  with_pair(
    array([0], []),
    each(array([0], []), array([1, 0], []), array([0], [], :int64), [0]),
    () => { expect traced("--time 0") == "" },
  )
}

test "a scalar is one step, and integers have no noise" with scenarios {
  was = npy_file("<u8", [], u64.max_value().le_bytes())
  now = npy_file("<u8", [], (u64.max_value() - 1).le_bytes())
  with_pair(was, now, () => {
    expect traced("--time 0") == """
        real        1 beyond rounding, all within [()]
        first real  at [()]: 18446744073709551615 -> 18446744073709551614

      """
  })
}

test "a Fortran array's time axis is its user's, and a step is in the old file's order"
    with scenarios {
  was = npy_file("<f8", [2, 2, 2], encode(:float64, List.filled(8, 1.0)), is_fortran_order: true)
  with_pair(was, array([2, 2, 2], [1.0, 2.0, 3.0, 1.0, 4.0, 1.0, 1.0, 1.0]), () => {
    expect traced("--time 0").contains("first real  at [0, 1, 0]: 1 -> 3\n")
    expect traced("--time none").contains("first real  at [1, 0, 0]: 1 -> 4\n")
  })
}

test "a file that's written while it's traced isn't compared" with scenarios {
  (one, other) = (array([2], [1.0, 2.0]), array([2], [1.0, F64.nan()]))
  with_pair(one, other, () => {
    var codes = List<Int>(), operation = 1
    loop {
      scenarios.write_file("b.npy", other)
      (result, written) = sim.pause_at_file_operation(
        operation,
        1m,
        () => run_command("a.npy b.npy --trace --time 0"),
        _ => scenarios.write_file("b.npy", one),
      )

      codes.push(result.exit_code)
      if written is none { break }
      operation += 1
    }

    codes.dedup()
    expect codes == [0, 2, 1]
  })
}

fn creeping() -> List<u8> {
  array([4], [1.0, 1.0000000000001, 1.000000000005, 1.0000000002])
}

test "errors that grow out of rounding are gradual" with scenarios {
  with_pair(array([4], List.filled(4, 1.0)), creeping(), () => {
    real = """
        real        2 beyond rounding, all within [2:4]
        first real  at [2]: 1 -> 1.000000000005

      """
    expect traced("--time 0") == "{real}  growth      gradual, from rounding at step 1\n"
    expect traced(each("", "--time none", "--time 1", "--time -2")) == real
  })
}

// Step 0 has a rounding error of 1, and each later one goes from 0 to one of these errors.
fn growth_after_rounding(errors: [F64], options: Str = "") -> Text {
  (was, now): (List<F64>, List<F64>) = ([1e15], [1e15 + 1.0])
  scenarios.write_file("a.npy", array([1 + errors.size], was + errors.map(_ => 0.0)))
  scenarios.write_file("b.npy", array([1 + errors.size], now + errors.list()))
  (traced("--time 0 {options}").cut_text("growth      ").1 else "").trim()
}

test "a jump is the first error that's over 100 times every earlier one" with scenarios {
  with_files([], () => {
    gradual = "gradual, from rounding at step 0"
    expect growth_after_rounding([100.0, 10_000.0]) == gradual
    expect growth_after_rounding([100.5, 1e9]) == "a jump at step 1"
    expect growth_after_rounding([50.0, 0.0, 1.0, 5000.0]) == gradual

    // It may come after the first real mismatch, or be within tolerance.
    expect growth_after_rounding([50.0, 5001.0]) == "a jump at step 2"
    expect growth_after_rounding([2.0, F64.nan()]) == "a jump at step 2"
    expect growth_after_rounding([101.0, 300.0], "--abs 200") == "a jump at step 1"
  })
}

fn write_both(name: Str, was: [u8], now: [u8]) {
  scenarios.write_file("old/{name}.npy", was)
  scenarios.write_file("new/{name}.npy", now)
}

test "folders say how many changes are real, and which came first" with scenarios {
  with_files([("lines", "c time=-1\n")], () => {
    write_both("r", rows_of_1000(), rounded_rows(0.0))
    write_both("t", rows_of_1000(), rounded_rows(0.5))
    write_both("w", array([4], List.filled(4, 1.0)), creeping())
    write_both(
      "c",
      array([2, 3], List.filled(6, 1.0), :float32),
      array([2, 3], [1.0, 1.0, 2.0, 1.0, F64.nan(), 1.0], :float32),
    )

    result = run_command("old new --trace --time 0 -t lines")
    expect result.exit_code == 1
    expect result.stdout.starts_with("""
      c: CHANGED, float32 (2, 3)
        differ      2 of 6
        mismatches  2 beyond ulps=4
        first       at [0, 2]: 1 -> 2

      """)
    expect result.stdout.contains("""
        real        2 beyond rounding, all within [:, 1:3]
        first real  at [1, 1]: 1 -> NaN
        growth      a jump at step 1
      r: CHANGED
      """)
    expect result.stdout.ends_with("""
      4 arrays: 4 CHANGED
      Of the CHANGED: 1 only rounding, 3 real
      Earliest at step 1: c

      """)

    expect run_command("old new --time 0 -t lines").stdout.ends_with("\n4 arrays: 4 CHANGED\n")
    expect run_command("old new --trace").stdout
      .ends_with("4 CHANGED\nOf the CHANGED: 1 only rounding, 3 real\n")
    expect run_command("old old --trace --time 0") == run_command("old old")
  })
}

test "up to five of the arrays that went wrong first are named, in order" with scenarios {
  with_files([("lines", "untimed time=none\n")], () => {
    ones = array([3], [1.0, 1.0, 1.0])
    for name in ["a", "z"] { write_both(name, ones, array([3], [1.0, 1.0, 2.0])) }
    write_both("untimed", ones, array([3], [2.0, 1.0, 1.0]))
    write_both("reshaped", ones, array([1], [2.0]))
    write_both("retyped", ones, int64_array([2, 1, 1]))
    write_both("unreadable", ones, "x")
    names: List<Text> = ["v", "u", "q", "p", "air/t", "w", "x"]
    (count, listed) = each(
      (2, "u, v"),
      (5, "air/t, p, q, u, v"),
      (6, "air/t, p, q, u, v and 1 more"),
      (7, "air/t, p, q, u, v and 2 more"),
    )
    for name in names[..count] { write_both(name, ones, array([3], [1.0, 2.0, 1.0])) }
    command = "old new --trace --time 0 -t lines"
    expect run_command(command).stdout.ends_with("""
      {count + 5} CHANGED, 1 NOT COMPARED
      Of the CHANGED: 0 only rounding, {count + 5} real
      Earliest at step 1: {listed}

      """)

    // A name can't add a line.
    write_both("x\ny", ones, array([3], [2.0, 1.0, 1.0]))
    expect run_command(command).stdout.ends_with("\nEarliest at step 0: x�y\n")
  })
}

test "an array that one run lacks is a real change, with no step" with scenarios {
  with_names(["old/t.npy", "new/u.npy"], () => {
    expect run_command("old new --trace --time 0") == printed(1, """
      t: CHANGED, it's only in the old run
      u: CHANGED, it's only in the new run

      2 arrays: 2 CHANGED
      Of the CHANGED: 0 only rounding, 2 real
      """)

    scenarios.write_file("lines", "t time=0\nu time=1.5\n")
    expect run_command("old new --trace -t lines")
      == refused(`line 2 of the tolerances: "time=1.5" needs a whole number or none`)
  })
}

test "the counts of causes come straight after the totals" with scenarios {
  with_names(["old/t.npy", "new/out.nc", "new/job.log"], () => {
    scenarios.write_file("lines", "t abs=1 time=none\n")
    expect run_command("old new --trace --time -1 -t lines") == printed(2, """
      new/out.nc: NOT COMPARED, only .npy files can be read
      t: CHANGED, it's only in the old run

      1 array: 1 CHANGED
      Of the CHANGED: 0 only rounding, 1 real
      1 file may hold arrays that weren't compared
      Skipped 1 file whose name doesn't end in .npy, such as job.log
      """)
  })
}

fn with_drifting_rows(last: F64, scene: fn()) {
  now = array([4, 2], [1.0, 1.0, 1.0, 1.0000000000000002, 1.5, 1.0, 1.0, last])
  with_pair(array([4, 2], List.filled(8, 1.0)), now, scene)
}

test "runs are free to drift from the horizon on" with scenarios {
  with_drifting_rows(9.0, () => {
    expect run_command("a.npy b.npy --time 0 --horizon 2") == printed(0, """
      a: within tolerance, float64 (4, 2)
        differ      3 of 8
        horizon     drift is allowed from step 2
        largest     abs 8, rel 8, ulps 1.41e+16
      """)
    expect run_command("a.npy b.npy --time 0 --horizon 3") == printed(1, """
      a: CHANGED, float64 (4, 2)
        differ      3 of 8
        horizon     drift is allowed from step 3
        mismatches  1 beyond ulps=4
        first       at [2, 0]: 1 -> 1.5
        all within  [2, 0]
        largest     abs 8, rel 8, ulps 1.41e+16
        explained   completely: local damage in [2, 0]
      """)
    expect run_command("a.npy a.npy --time 0 --horizon 2")
      == printed(0, "a: identical, float64 (4, 2)")
  })
}

test "a horizon doesn't apply to an array with no step from there on" with scenarios {
  with_drifting_rows(9.0, () => {
    (time, horizon) =
      each(("0", "4"), ("0", "none"), ("0", "9223372036854775807"), ("none", "2"), ("2", "1"))
    result = run_command("a.npy b.npy --trace --time {time} --horizon {horizon}")
    expect result == run_command("a.npy b.npy --trace --time {time}")
    expect result.stdout.contains("3 of 8\n  mismatches  2 beyond")
    expect run_command("a.npy b.npy --horizon 2") == run_command("a.npy b.npy")
  })

  shape: List<Int> = each([5, 0], [0, 5])
  with_pair(array(shape, []), array(shape, []), () => {
    expect run_command("a.npy b.npy --time 0 --horizon 1") == run_command("a.npy b.npy")
  })
}

test "a run that blows up after its horizon has changed" with scenarios {
  with_drifting_rows(F64.nan(), () => {
    expect run_command("a.npy b.npy --time 0 --horizon 2 --trace") == printed(1, """
      a: CHANGED, float64 (4, 2)
        differ      3 of 8
        horizon     drift is allowed from step 2
        mismatches  1 beyond ulps=4
        first       at [3, 1]: 1 -> NaN
        all within  [3, 1]
        invalid     1 became NaN, infinite or missing, first at [3, 1]: 1 -> NaN
        largest     abs 0.5, rel 0.5, ulps 2.25e+15
        explained   completely: local damage in [3, 1]
        real        1 beyond rounding, all within [3, 1]
        first real  at [3, 1]: 1 -> NaN
        growth      a jump at step 2
      """)
  })
}

test "a land mask that changes after the horizon is a real change" with scenarios {
  was = array([6], [1.0, 1.0, 1.0, 1e20, F64.nan(), F64.nan()])
  with_pair(was, array([6], [1.0, 1.0, 7.0, F64.nan(), 5.0, F64.nan()]), () => {
    result = run_command("a.npy b.npy --time 0 --horizon 2 --missing 1e20")
    expect result.exit_code == 1 and result.stdout.starts_with("""
      a: CHANGED, float64 (6)
        differ      3 of 6
        horizon     drift is allowed from step 2
        mismatches  2 beyond ulps=4
        first       at [3]: 100000000000000000000 -> NaN
        all within  [3:5]
        largest     abs 6, rel 6, ulps 1.24e+16
      """)
    expect traced("--time 0 --horizon 2 --missing 1e20") == """
        real        2 beyond rounding, all within [3:5]
        first real  at [3]: 100000000000000000000 -> NaN
        growth      a jump at step 2

      """
  })
}

test "integers drift too, and a line's horizon comes before the option's" with scenarios {
  with_files([], () => {
    write_both(
      "n",
      int32_array([2, 3], [1, 2, 3, 4, 5, 6]),
      int32_array([2, 3], [1, 2, 30, 4, 6, 60]),
    )
    (line, options, exit_code, expected) = each(
      (
        "horizon=2",
        "",
        1,
        "mismatches  1 beyond an exact match\n  first       at [1, 1]: 5 -> 6\n",
      ),
      ("", "--horizon 1", 0, "n: within tolerance"),
      ("horizon=none", "--horizon 1", 1, "3 of 6\n  mismatches  3 beyond"),
    )
    scenarios.write_file("lines", "n time=-1 {line}\n")
    result = run_command("{each("old new", "old/n.npy new/n.npy")} -t lines {options}")
    expect result.exit_code == exit_code and result.stdout.contains(expected)
  })
}

test "drift is neither real nor rounding" with scenarios {
  with_pair(array([4], List.filled(4, 1.0)), array([4], [1.0, 1.0000000000001, 1.5, 7.0]), () => {
    expect run_command("a.npy b.npy --time 0 --horizon 2").stdout.contains("mismatches  1 beyond")
    expect traced("--time 0 --horizon 2") == "  real        none, passes with abs=1e-13 ulps=4\n"
    expect run_command("a.npy b.npy --time 0 --horizon 2 --abs 1e-13 --ulps 4").exit_code == 0
    expect run_command("a.npy b.npy --time 0 --horizon 3").stdout.contains("mismatches  2 beyond")
    expect traced("--time 0 --horizon 3") == """
        real        1 beyond rounding, all within [2]
        first real  at [2]: 1 -> 1.5
        growth      a jump at step 2

      """
  })
}

test "a horizon passes no array that one run lacks" with scenarios {
  with_names(["old/t.npy", "new/u.npy"], () => {
    report = """
      t: CHANGED, it's only in the old run
      u: CHANGED, it's only in the new run

      2 arrays: 2 CHANGED
      """
    expect run_command("old new --time 0 --horizon 700") == printed(1, report)
    scenarios.write_file("lines", "t time=-1 rel=1e-9 horizon=24\nu horizon=none\n")
    expect run_command("old new --trace --horizon none -t lines")
      == printed(1, "{report}\nOf the CHANGED: 0 only rounding, 2 real")
  })
}

test "a horizon is a whole number, 1 or more, or none" with scenarios {
  with_names(["old/t.npy", "new/u.npy"], () => {
    result = run_command("old new --time 0 --horizon {each("2.5", "0", "-1", "last")}")
    expect (result.exit_code, result.stdout) == (2, "")
    expect result.stderr.contains("--horizon") and result.stderr.contains("1 or more")
    scenarios.write_file("lines", "t time=0 horizon=1\nu time=0 horizon=0\n")
    expect run_command("old new -t lines")
      == refused(`line 2 of the tolerances: "horizon=0" needs a whole number, 1 or more, or none`)
    scenarios.write_file("lines", "t horizon=3 horizon=4\n")
    expect run_command("old new -t lines")
      == refused(`line 1 of the tolerances: "horizon=4" repeats a setting`)
  })
}

// Every `gap`th value of a cube of ones gets some noise, and then its first face may be set.
fn explanation_of_cube(gap: Int, face: F64?) -> Text {
  now = List.filled_by(64 * 64 * 64, at => {
    noisy = if at % gap == 0 { 1.00000000000001 } else { 1.0 }
    if at < 64 * 64 { face else noisy } else { noisy }
  })

  explained(array([64, 64, 64], List.filled(now.size, 1.0)), array([64, 64, 64], now))
}

test "noise that's spread evenly isn't a damaged boundary, and doesn't hide one" with scenarios {
  boundary = "partly: a damaged boundary, 1 cell deep\n  left over   "
  with_files([], () => {
    expect explanation_of_cube(19, none) == "no\n"
    expect explanation_of_cube(19, 2.0).starts_with("{boundary}12,542 beyond")
    expect explanation_of_cube(997, 1.00000000000001).starts_with("{boundary}239 beyond")
  })
}

test "unrelated runs aren't local damage, however early their horizon is" with scenarios {
  was = List.filled_by(3000, at => F64(at * at).sin())
  now = List.filled_by(3000, at => F64(at * at * at).cos())
  with_files([], () => {
    expect explained(array([1000, 3], was), array([1000, 3], now), "--time 0 --horizon 200")
      == "no\n"
  })
}

test "a box of local damage is measured by its cells before the horizon" with scenarios {
  was = List.filled_by(16, at => F64(at + 1))
  start = [90.0, 31.0, 77.0, 42.0].list() + was[4..].list()
  second = was.map(value => if value == 2.0 { 31.0 } else { value })
  end = was.map(value => if value > 12.0 { F64.nan() } else { value })
  (now, horizon, expected) = each(
    (start, "4", "no"),
    (start, "15", "no"),
    (start, "none", "completely: local damage in [0:4]"),
    (second, "4", "completely: local damage in [1]"),
    (end, "4", "completely: local damage in [12:16]"),
  )
  with_files([], () => {
    expect explained(array([16], was), array([16], now), "--time 0 --horizon {horizon}")
      == "{expected}\n"
  })
}
