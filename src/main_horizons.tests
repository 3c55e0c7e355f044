// What the command lets drift after a horizon.
import server/scenarios { run_command }
import ./fixtures { array, int32_array }
import ./main { printed, traced, with_files, with_names, with_pair, write_both }

fn with_drifting_rows(last: F64, scene: fn()) {
  now = array([4, 2], [1.0, 1.0, 1.0, 1.0000000000000002, 1.5, 1.0, 1.0, last])
  with_pair(array([4, 2], List.filled(8, 1.0)), now, scene)
}

test "runs are free to drift from the horizon on" with scenarios {
  with_drifting_rows(9.0, () => {
    expect run_command("a.npy b.npy --time 0 --horizon 2") == printed(0, """
      a: within tolerance, float64 (4, 2)
        differ      3 of 8
        horizon     drift is allowed from step 2
        largest     abs 8, rel 8, ulps 1.41e+16
      """)
    expect run_command("a.npy b.npy --time 0 --horizon 3") == printed(1, """
      a: CHANGED, float64 (4, 2)
        differ      3 of 8
        horizon     drift is allowed from step 3
        mismatches  1 beyond ulps=4
        first       at [2, 0]: 1 -> 1.5
        all within  [2, 0]
        largest     abs 8, rel 8, ulps 1.41e+16
        explained   completely: local damage in [2, 0]
      """)
    expect run_command("a.npy a.npy --time 0 --horizon 2")
      == printed(0, "a: identical, float64 (4, 2)")
  })
}

test "a horizon doesn't apply to an array with no step from there on" with scenarios {
  with_drifting_rows(9.0, () => {
    (time, horizon) =
      each(("0", "4"), ("0", "none"), ("0", "9223372036854775807"), ("none", "2"), ("2", "1"))
    result = run_command("a.npy b.npy --trace --time {time} --horizon {horizon}")
    expect result == run_command("a.npy b.npy --trace --time {time}")
    expect result.stdout.contains("3 of 8\n  mismatches  2 beyond")
    expect run_command("a.npy b.npy --horizon 2") == run_command("a.npy b.npy")
  })

  shape: List<Int> = each([5, 0], [0, 5])
  with_pair(array(shape, []), array(shape, []), () => {
    expect run_command("a.npy b.npy --time 0 --horizon 1") == run_command("a.npy b.npy")
  })
}

test "a run that blows up after its horizon has changed" with scenarios {
  with_drifting_rows(F64.nan(), () => {
    expect run_command("a.npy b.npy --time 0 --horizon 2 --trace") == printed(1, """
      a: CHANGED, float64 (4, 2)
        differ      3 of 8
        horizon     drift is allowed from step 2
        mismatches  1 beyond ulps=4
        first       at [3, 1]: 1 -> NaN
        all within  [3, 1]
        invalid     1 became NaN, infinite or missing, first at [3, 1]: 1 -> NaN
        largest     abs 0.5, rel 0.5, ulps 2.25e+15
        explained   completely: local damage in [3, 1]
        real        1 beyond rounding, all within [3, 1]
        first real  at [3, 1]: 1 -> NaN
        growth      a jump at step 2
      """)
  })
}

test "a land mask that changes after the horizon is a real change" with scenarios {
  was = array([6], [1.0, 1.0, 1.0, 1e20, F64.nan(), F64.nan()])
  with_pair(was, array([6], [1.0, 1.0, 7.0, F64.nan(), 5.0, F64.nan()]), () => {
    result = run_command("a.npy b.npy --time 0 --horizon 2 --missing 1e20")
    expect result.exit_code == 1 and result.stdout.starts_with("""
      a: CHANGED, float64 (6)
        differ      3 of 6
        horizon     drift is allowed from step 2
        mismatches  2 beyond ulps=4
        first       at [3]: 100000000000000000000 -> NaN
        all within  [3:5]
        largest     abs 6, rel 6, ulps 1.24e+16
      """)
    expect traced("--time 0 --horizon 2 --missing 1e20") == """
        real        2 beyond rounding, all within [3:5]
        first real  at [3]: 100000000000000000000 -> NaN
        growth      a jump at step 2

      """
  })
}

test "integers are free to drift, and a line's horizon comes before the option's" with scenarios {
  with_files([], () => {
    write_both(
      "n",
      int32_array([2, 3], [1, 2, 3, 4, 5, 6]),
      int32_array([2, 3], [1, 2, 30, 4, 6, 60]),
    )
    (line, options, exit_code, expected) = each(
      (
        "horizon=2",
        "",
        1,
        "mismatches  1 beyond an exact match\n  first       at [1, 1]: 5 -> 6\n",
      ),
      ("", "--horizon 1", 0, "n: within tolerance"),
      ("horizon=none", "--horizon 1", 1, "3 of 6\n  mismatches  3 beyond"),
    )
    scenarios.write_file("lines", "n time=-1 {line}\n")
    result = run_command("{each("old new", "old/n.npy new/n.npy")} -t lines {options}")
    expect result.exit_code == exit_code and result.stdout.contains(expected)
  })
}

test "drift is neither real nor rounding" with scenarios {
  with_pair(array([4], List.filled(4, 1.0)), array([4], [1.0, 1.0000000000001, 1.5, 7.0]), () => {
    expect run_command("a.npy b.npy --time 0 --horizon 2").stdout.contains("mismatches  1 beyond")
    expect traced("--time 0 --horizon 2") == "  real        none, passes with abs=1e-13 ulps=4\n"
    expect run_command("a.npy b.npy --time 0 --horizon 2 --abs 1e-13 --ulps 4").exit_code == 0
    expect run_command("a.npy b.npy --time 0 --horizon 3").stdout.contains("mismatches  2 beyond")
    expect traced("--time 0 --horizon 3") == """
        real        1 beyond rounding, all within [2]
        first real  at [2]: 1 -> 1.5
        growth      a jump at step 2

      """
  })
}

test "a horizon passes no array that one run lacks" with scenarios {
  with_names(["old/t.npy", "new/u.npy"], () => {
    report = """
      t: CHANGED, it's only in the old run
      u: CHANGED, it's only in the new run

      2 arrays: 2 CHANGED
      """
    expect run_command("old new --time 0 --horizon 700") == printed(1, report)
    scenarios.write_file("lines", "t time=-1 rel=1e-9 horizon=24\nu horizon=none\n")
    expect run_command("old new --trace --horizon none -t lines")
      == printed(1, "{report}\nOf the CHANGED: 0 only rounding, 2 real")
  })
}
