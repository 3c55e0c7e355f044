// How the command finds the arrays of two folders, and what it does with their other files.
import glob
import sim
import system
import server/scenarios { CommandResult, run_command }
import ./fixtures { array }
import ./main { link, printed, refused, with_files, with_names, write_both }

test "folders are matched by name, and one bad file doesn't hide the rest" with scenarios {
  (one, other) = (array([1], [1.0]), array([1], [1.0 + F64.epsilon()]))
  files: List<(Str, [u8])> = [
    ("old/air/t.npy", one),
    ("new/air/t.npy", other),
    ("old/broken.npy", one),
    ("new/broken.npy", one[..30]),
    ("old/gone.npy", one),
    ("new/extra.npy", one),
    ("old/same.npy", one),
    ("new/same.npy", one),
    ("new/job.log", one),
  ]

  with_files(files, () => {
    expect run_command("old new") == printed(2, """
      air/t: within tolerance, float64 (1)
        differ      1 of 1
        largest     abs 2.22e-16, rel 2.22e-16, ulps 1
      broken: NOT COMPARED, "new/broken.npy": the file is cut short
      extra: CHANGED, it's only in the new run
      gone: CHANGED, it's only in the old run
      same: identical, float64 (1)

      5 arrays: 1 identical, 1 within tolerance, 2 CHANGED, 1 NOT COMPARED
      Skipped 1 file whose name doesn't end in .npy, such as job.log
      """)
    scenarios.write_file("new/broken.npy", one)
    expect run_command("old new").exit_code == 1
    expect run_command("old/air new/air").exit_code == 0
    expect run_command("old/air/t.npy new/same.npy") == printed(0, "t: identical, float64 (1)")
  })
}

test "arrays come in the order of their names' bytes" with scenarios {
  with_names(["old/sea/t.npy", "old/b.npy", "new/Z.npy", "new/sea-ice.npy", "new/a.b.npy"], () => {
    expect run_command("old new") == printed(1, """
      Z: CHANGED, it's only in the new run
      a.b: CHANGED, it's only in the new run
      b: CHANGED, it's only in the old run
      sea-ice: CHANGED, it's only in the new run
      sea/t: CHANGED, it's only in the old run

      5 arrays: 5 CHANGED
      """)
  })
}

test "the old file's fault is the one reported, and a file that one run lacks isn't read"
    with scenarios {
  with_names(["new/c.npy"], () => {
    write_both("a", "plain text, and not an array", "plain text, and not an array")
    write_both("b", "", "")
    expect run_command("old new") == printed(2, """
      a: NOT COMPARED, "old/a.npy": not a .npy file
      b: NOT COMPARED, "old/b.npy": the file is cut short
      c: CHANGED, it's only in the new run

      3 arrays: 1 CHANGED, 2 NOT COMPARED
      """)
  })
}

test "a folder isn't compared with an array's file" with scenarios {
  with_names(["old/t.npy", "new/t.npy"], () => {
    expect run_command("old new/t.npy") == refused("OLD and NEW must be two folders or two files")
  })
}

// What may be wrong with one run's file for an array.
type FileState = whole | absent | cut_short | denied | with_nan

fn put_array(path: Str, state: FileState) {
  contents = array([2], [1.0, if state is :with_nan { F64.nan() } else { 2.0 }])
  match state {
    :absent => {}
    :cut_short => scenarios.write_file(path, contents[..contents.size - 8])
    :whole | :denied | :with_nan => scenarios.write_file(path, contents)
  }

  if state is :denied {
    scenarios.main_host().edit_disk(disk => disk.denied.push(path))
  }
}

test "a folder passes just when an array is whole and the same in both runs, wherever it comes"
    with scenarios {
  (was, now, name) = (each(FileState.all), each(FileState.all), each("a", "m/deep", "z"))
  one = array([1], [1.0])
  with_files(
    [("old/k.npy", one), ("new/k.npy", one), ("old/n.npy", one), ("new/n.npy", one)],
    () => {
      put_array("old/{name}.npy", was)
      put_array("new/{name}.npy", now)
      expected = match (was, now) {
        (:whole, :whole) | (:with_nan, :with_nan) | (:absent, :absent) => 0
        (:denied, _) | (_, :denied) => 2  // This disk won't even list the file.
        (:absent, _) | (_, :absent) => 1
        (:cut_short, _) | (_, :cut_short) => 2
        (:whole, :with_nan) | (:with_nan, :whole) => 1
      }

      expect run_command("old new --abs 1e308").exit_code == expected
    },
  )
}

test "having nothing to compare isn't success" with scenarios {
  with_files([("old/out.nc", "CDF"), ("new/out.nc", "CDF")], () => {
    expect run_command("old new") == CommandResult {
      ..refused("neither folder has a .npy file"),
      stdout: """
        old/out.nc: NOT COMPARED, only .npy files can be read
        new/out.nc: NOT COMPARED, only .npy files can be read

        """,
    }

    expect run_command("old new/out.nc") == refused("OLD and NEW must be two folders or two files")
    expect run_command("old nowhere") == refused(`"nowhere": no such file or folder`)
  })
}

test "runs aren't called the same when results in another format weren't read" with scenarios {
  grid = array([1], [1.0])
  files: List<(Str, [u8])> = [
    ("old/grid.npy", grid),
    ("new/grid.npy", grid),
    ("old/fields.npz", "PK, and a number"),
    ("new/fields.npz", "PK, and a NaN"),
  ]

  with_files(files, () => {
    expect run_command("old new") == printed(2, """
      old/fields.npz: NOT COMPARED, only .npy files can be read
      new/fields.npz: NOT COMPARED, only .npy files can be read
      grid: identical, float64 (1)

      1 array: 1 identical
      2 files may hold arrays that weren't compared
      """)
  })
}

test "a file in another format outranks a change" with scenarios {
  with_names(["old/t.npy", "old/fields.npz", "new/fields.npz"], () => {
    expect run_command("old new") == printed(2, """
      old/fields.npz: NOT COMPARED, only .npy files can be read
      new/fields.npz: NOT COMPARED, only .npy files can be read
      t: CHANGED, it's only in the old run

      1 array: 1 CHANGED
      2 files may hold arrays that weren't compared
      """)
  })
}

test "another format is known by the very end of its name, in either case" with scenarios {
  with_names(["old/t.npy", "new/sea/OUT.NC", "new/out.nc.log"], () => {
    expect run_command("old new") == printed(2, """
      new/sea/OUT.NC: NOT COMPARED, only .npy files can be read
      t: CHANGED, it's only in the old run

      1 array: 1 CHANGED
      1 file may hold arrays that weren't compared
      Skipped 1 file whose name doesn't end in .npy, such as out.nc.log
      """)
  })
}

test "a folder isn't in another format, whatever it or a link to it is named" with scenarios {
  one = array([1], [1.0])
  with_files([("old/out.nc/t.npy", one), ("new/out.nc/t.npy", one)], () => {
    expect run_command("old new").exit_code == 0
    link("new/latest.nc", "out.nc")
    expect run_command("old new") == printed(2, """
      new/latest.nc: NOT COMPARED, a link to a folder
      out.nc/t: identical, float64 (1)

      1 array: 1 identical
      1 link couldn't be followed, and may hide arrays
      """)
  })
}

test "a file in another format can be skipped" with scenarios {
  with_names(["old/t.npy", "old/fields.npz", "new/fields.npz"], () => {
    expect run_command("old new --skip *.npz") == printed(1, """
      t: CHANGED, it's only in the old run

      1 array: 1 CHANGED
      Skipped 2 files whose names don't end in .npy, such as fields.npz
      """)
  })
}

test "each pattern is matched against the whole path within a run" with scenarios {
  paths: List<Str> = [
    "old/t.npy", "old/z.grib2", "old/b.h5", "old/input/grid.nc", "new/a.h5", "new/sea/a.h5",
  ]
  with_names(paths, () => {
    expect run_command("old new --skip input/* --skip a.h5 --skip absent") == printed(2, """
      old/b.h5: NOT COMPARED, only .npy files can be read
      old/z.grib2: NOT COMPARED, only .npy files can be read
      new/sea/a.h5: NOT COMPARED, only .npy files can be read
      t: CHANGED, it's only in the old run

      1 array: 1 CHANGED
      3 files may hold arrays that weren't compared
      Skipped 2 files whose names don't end in .npy, such as input/grid.nc
      """)
  })
}

test "no pattern skips an array" with scenarios {
  with_names(["old/t.npy", "new/out.nc"], () => {
    expect run_command("old new --skip *") == printed(1, """
      t: CHANGED, it's only in the old run

      1 array: 1 CHANGED
      Skipped 1 file whose name doesn't end in .npy, such as out.nc
      """)
  })
}

test "two single files are read as .npy files, whatever their names and the patterns are"
    with scenarios {
  text = "plain text, and not an array"
  with_files([("old/out.nc", text), ("new/out.nc", text)], () => {
    expect run_command("old/out.nc new/out.nc --skip *.nc")
      == printed(2, `out.nc: NOT COMPARED, "old/out.nc": not a .npy file`)
  })
}

test "skipping all that the runs hold isn't success" with scenarios {
  with_names(["old/out.nc", "new/out.nc"], () => {
    expect run_command("old new --skip *.nc") == refused("neither folder has a .npy file")
  })
}

// Something in a run beside its arrays.
data Extra { run: Text, name: Text, is_other_format: Bool, form: Form }

type Form = file | link_inside | link_to_folder | link_outside | link_to_nowhere

fn Extra.is_blind(self) -> Bool { @form is :link_to_folder | :link_outside | :link_to_nowhere }

fn Extra.matches(self, patterns: [Text]) -> Bool {
  patterns.any(pattern => glob.matches_wildcard(pattern, @name))
}

// Returns the old run's first, and each run's in order of path.
fn any_extras() -> List<Extra> {
  formats: List<Text> = ["npz", "nc", "nc4", "h5", "hdf5", "grb", "grb2", "grib", "grib2"]
  others: List<Text> = ["", "nc", ".n", ".nc3", ".nc.log", ".npy.bak", ".NPY", ".TBL"]
  stems: List<Text> = ["a", "a-b", "sea/", "sea/a", "sea", "dir.nc/z", "t.npy."]
  var extras = List<Extra>()
  for run in ["old", "new"] {
    for stem in stems {
      if Sim.below(5) != 0 { continue }
      is_other_format = Sim.below(2) == 0
      ending = if is_other_format { any_case(".{sim.one_of(formats)}") } else { sim.one_of(others) }
      name = if is_other_format { stem + ending } else { "{stem}x{ending}" }
      extras.push(Extra { run, name, is_other_format, form: sim.one_of(Form.all) })
    }
  }

  extras.sorted_by(extra => (extra.run == "new", extra.name[..]))
}

fn any_case(text: Str) -> Text {
  text.chars.map(letter => sim.one_of(["{letter}", "{letter}".upper_ascii()])).join("")
}

// Both runs also hold the same array.
fn with_extras(extras: [Extra], scene: fn()) {
  one = array([1], [1.0])
  files: List<(Str, [u8])> = [("old/t.npy", one), ("new/t.npy", one), ("/inputs/table", "x")]
  with_files(files, () => {
    for extra in extras {
      path = system.any_path("{extra.run}/{extra.name}")
      up = "../".repeat(extra.name.count("/"))

      // Writing a file makes its folders, which a link needs too.
      scenarios.write_file(path.display(), "x")
      if extra.form is not :file { scenarios.remove_file(path.display()) }
      match extra.form {
        :file => {}
        :link_inside => link(path, system.any_path("{up}t.npy"))
        :link_to_folder => link(path, system.any_path("{up}."))
        :link_outside => link(path, "/inputs/table")
        :link_to_nowhere => link(path, "purged")
      }
    }

    scene()
  })
}

// What the README says is printed for them.
fn report_for(extras: [Extra], patterns: [Text]) -> (Int, Text) {
  kept = extras.filter(extra => not extra.matches(patterns))
  links = kept.filter(extra => extra.is_blind())
  unread = kept.filter(extra => not extra.is_blind() and extra.is_other_format)
  skipped = extras.filter(extra => not links.has(extra) and not unread.has(extra))
  var lines = links.map(extra => {
    is_to_folder = extra.form is :link_to_folder
    leads = if is_to_folder { "to a folder" } else { "that leads out of its run or nowhere" }
    "{extra.run}/{extra.name}: NOT COMPARED, a link {leads}"
  })

  for extra in unread {
    lines.push("{extra.run}/{extra.name}: NOT COMPARED, only .npy files can be read")
  }

  lines.push("t: identical, float64 (1)\n\n1 array: 1 identical")
  if links.size > 0 {
    lines.push("{links.size.with_noun("link", "links")} couldn't be followed, and may hide arrays")
  }

  if unread.size > 0 {
    lines.push("{unread.size.with_noun("file", "files")} may hold arrays that weren't compared")
  }

  if skipped.first() is some(first) {
    files = skipped.size.with_noun("file whose name doesn't", "files whose names don't")
    lines.push("Skipped {files} end in .npy, such as {first.name}")
  }

  (if skipped.size == extras.size { 0 } else { 2 }, "{lines.join("\n")}\n")
}

test "whatever else two runs hold, they pass only if none of it may hide results" (_seed: u64)
    with scenarios {
  extras = any_extras()
  with_extras(extras, () => {
    result = run_command("old new")
    expect (result.exit_code, result.stdout) == report_for(extras, [])
  })
}

test "just what matches a pattern is skipped, and in silence" (_seed: u64) with scenarios {
  extras = any_extras()
  wide: List<Text> = ["*", "*.npy", "t", "sea", "sea/*", "*.nc", "*.???", "a*", "old/*", "*x*"]
  choices = wide + extras.map(extra => extra.name)
  patterns = List.filled_by(1 + Sim.below(4), _ => sim.one_of(choices))
  with_extras(extras, () => {
    result = run_command("old new {patterns.map(pattern => "--skip {pattern}").join(" ")}")
    expect (result.exit_code, result.stdout) == report_for(extras, patterns)
    if extras.all(extra => extra.matches(patterns) or not extra.is_blind()) {
      expect result.stderr == ""
    }
  })
}
