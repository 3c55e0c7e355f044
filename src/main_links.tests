// Which links the command follows, and how it reports the others.
import system
import server/scenarios { run_command }
import ./fixtures { array }
import ./main { link, printed, with_files, write_both }

test "runs aren't called the same when a link hides a folder of their arrays" with scenarios {
  (one, other) = (array([1], [1.0]), array([1], [F64.nan()]))
  files: List<(Str, [u8])> = [
    ("old/a.npy", one),
    ("new/a.npy", one),
    ("scratch/1/t.npy", one),
    ("scratch/2/t.npy", other),
  ]

  with_files(files, () => {
    link("old/ocean", "../scratch/1")
    link("new/ocean", "../scratch/2")
    expect run_command("old new") == printed(2, """
      old/ocean: NOT COMPARED, a link that leads out of its run or nowhere
      new/ocean: NOT COMPARED, a link that leads out of its run or nowhere
      a: identical, float64 (1)

      1 array: 1 identical
      2 links couldn't be followed, and may hide arrays
      """)
    expect run_command("old/ocean new/ocean").exit_code == 1
  })
}

test "runs aren't called the same when a link leads to one of their own folders" with scenarios {
  with_files([], () => {
    write_both("a/u", array([1], [1.0]), array([1], [1.0]))
    write_both("b/u", array([1], [2.0]), array([1], [2.0]))
    link("old/latest", "a")
    link("new/latest", if each(true, false) { "b" } else { "a" })
    arrays = """
      a/u: identical, float64 (1)
      b/u: identical, float64 (1)

      2 arrays: 2 identical
      """
    expect run_command("old new") == printed(2, """
      old/latest: NOT COMPARED, a link to a folder
      new/latest: NOT COMPARED, a link to a folder
      {arrays}
      2 links couldn't be followed, and may hide arrays
      """)
    expect run_command("old new --skip latest")
      == printed(0, "{arrays}\nSkipped 2 files whose names don't end in .npy, such as latest")
  })
}

test "a link that leads nowhere isn't an array that only one run has" with scenarios {
  with_files([], () => {
    write_both("t", array([1], [1.0]), array([1], [1.0]))
    link("new/y.npy", "nowhere")
    expect run_command(each("old new", "old new --skip *")) == printed(2, """
      t: identical, float64 (1)
      y: NOT COMPARED, "new/y.npy": no such file or folder

      2 arrays: 1 identical, 1 NOT COMPARED
      """)
  })
}

test "a link that's named .npy and isn't followed says why" with scenarios {
  (target, reason) = each(
    ("sea", "it's a pipe, a socket or a device that can't be used here"),
    ("sea/t.npy/below", "it isn't a folder"),
    ("y.npy", "the path or the operation is invalid"),
    ("/inputs/y.npy", "access is denied"),
  )
  one = array([1], [1.0])
  with_files([("/inputs/y.npy", one)], () => {
    write_both("sea/t", one, one)
    link("new/y.npy", system.any_path(target))
    expect run_command("old new").stdout.contains("y: NOT COMPARED, \"new/y.npy\": {reason}\n")
  })
}

test "a link to a file in its own run counts as a file under the link's name" with scenarios {
  with_files([], () => {
    write_both("a/u", array([1], [1.0]), array([1], [1.0]))
    write_both("b/u", array([1], [2.0]), array([1], [2.0]))
    link("old/latest", "a/u.npy")
    link("new/latest", "b/u.npy")
    skipped = run_command("old new")
    expect skipped.exit_code == 0 and skipped.stdout.ends_with("such as latest\n")

    link("old/latest.npy", "a/u.npy")
    link("new/latest.npy", "b/u.npy")
    compared = run_command("old new")
    expect compared.exit_code == 1 and compared.stdout.contains("latest: CHANGED, float64 (1)\n")
  })
}

test "a link that isn't followed is reported the same whether one run has it or both"
    with scenarios {
  target = each("nowhere", "/inputs/y.npy", "/inputs", "sea", ".", "y.npy")
  (run, other) = each(("old", "new"), ("new", "old"))
  one = array([1], [1.0])
  with_files([("/inputs/y.npy", one)], () => {
    write_both("sea/t", one, one)
    link("./{run}/y.npy", system.any_path(target))
    alone = run_command("old new --trace")
    expect alone.exit_code == 2 and alone.stdout.contains("y: NOT COMPARED, \"{run}/y.npy\": ")
    scenarios.write_file("{other}/y.npy", one)
    expect run_command("old new --trace").stdout == alone.stdout
  })
}

test "runs that link to their input files pass once those are skipped" with scenarios {
  one = array([1], [1.0])
  with_files([("old/t.npy", one), ("new/t.npy", one), ("/inputs/LANDUSE.TBL", "USGS")], () => {
    link("old/LANDUSE.TBL", "/inputs/LANDUSE.TBL")
    link("new/LANDUSE.TBL", "/inputs/LANDUSE.TBL")
    expect run_command("old new --skip *.TBL") == printed(0, """
      t: identical, float64 (1)

      1 array: 1 identical
      Skipped 2 files whose names don't end in .npy, such as LANDUSE.TBL
      """)
    expect run_command("old new").exit_code == 2
    expect run_command("old/t.npy new/t.npy --skip *") == printed(0, "t: identical, float64 (1)")
  })
}

// How the path RUN/sea/t.npy leads to its file, and whether its links are followed.
table Route      | is_followed: Bool {
  direct         | true
  file_inside    | true
  folder_inside  | false
  file_outside   | false
  folder_outside | false
  two_links      | false
  purged         | false
}

fn put_behind(route: Route, run: Str, scratch: Path, value: F64) {
  folder = match route {
    :direct => "{run}/sea"
    :file_inside | :folder_inside => "{run}/kept"
    else => scratch.display()
  }

  if route is not :purged { scenarios.write_file("{folder}/t.npy", array([1], [value])) }
  if route is :file_inside | :file_outside { scenarios.write_file("{run}/sea/log", "") }
  match route {
    :direct => {}
    :file_inside => link("./{run}/sea/t.npy", "../kept/t.npy")
    :folder_inside => link("./{run}/sea", "kept")
    :file_outside => link("./{run}/sea/t.npy", "{scratch}/t.npy")
    :folder_outside | :purged => link("./{run}/sea", scratch)
    :two_links => {
      link("./{run}/sea", "moved")
      link("./{run}/moved", scratch)
    }
  }
}

test "however a path in a run leads to an array, it's compared or said not to be" with scenarios {
  (route, has_changed) = (each(Route.all), each(false, true))
  (in_old, in_new) = each((true, true), (true, false), (false, true))
  one = array([1], [1.0])
  with_files([("old/a.npy", one), ("new/a.npy", one)], () => {
    if in_old { put_behind(route, "old", "/scratch/1", 1.0) }
    if in_new {
      put_behind(route, "new", "/scratch/2", if has_changed { 2.0 } else { 1.0 })
    }

    is_same = in_old and in_new and not has_changed
    expected = if not route.is_followed { 2 } else if is_same { 0 } else { 1 }
    expect run_command("old new").exit_code == expected
  })
}
