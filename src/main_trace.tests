// The lines that `--trace` adds.
import sim
import server/scenarios { run_command }
import ./fixtures { array, encode, int64_array, npy_file }
import ./main { printed, refused, traced, with_files, with_names, with_pair, write_both }

fn rows_of_1000() -> List<u8> { array([3, 2], [1000.0, 0.0, 1000.0, 0.0, 1000.0, 0.0]) }

fn rounded_rows(last: F64) -> List<u8> {
  array([3, 2], [1000.0, 0.0, 1000.00000000005, 1e-11, 1000.0, last])
}

test "the first real mismatch comes after those that are rounding" with scenarios {
  with_pair(rows_of_1000(), rounded_rows(0.5), () => {
    expect run_command("a.npy b.npy --trace --time 0").stdout
      .contains("mismatches  3 beyond ulps=4\n  first       at [1, 0]: ")
    expect traced("--time 0") == """
        real        1 beyond rounding, all within [2, 1]
        first real  at [2, 1]: 0 -> 0.5
        growth      a jump at step 2

      """
  })
}

test "an array with only rounding is still a change, and gets bounds that pass it" with scenarios {
  with_pair(rows_of_1000(), rounded_rows(0.0), () => {
    expect run_command("a.npy b.npy --trace --time 0").exit_code == 1
    expect traced("--time 0") == "  real        none, passes with abs=1e-10 ulps=4\n"
    expect traced("--abs 1e-20") == "  real        none, passes with abs=1e-10\n"
    expect traced("--abs 1e-10 --ulps 4") == ""

    // The larger error passes already.
    expect traced("--rel 1e-13") == "  real        none, passes with abs=1e-11 rel=1e-13\n"

    // Along the other axis, the zero's step has no larger value.
    expect traced("--time 1").contains("first real  at [1, 1]: 0 -> 1e-11\n")
  })
}

test "only an array whose values were compared is traced" with scenarios {
  with_pair(
    array([0], []),
    each(array([0], []), array([1, 0], []), array([0], [], :int64), [0]),
    () => { expect traced("--time 0") == "" },
  )
}

test "a scalar is one step, and integers have no noise" with scenarios {
  was = npy_file("<u8", [], u64.max_value().le_bytes())
  now = npy_file("<u8", [], (u64.max_value() - 1).le_bytes())
  with_pair(was, now, () => {
    expect traced("--time 0") == """
        real        1 beyond rounding, all within [()]
        first real  at [()]: 18446744073709551615 -> 18446744073709551614

      """
  })
}

test "a Fortran array's time axis is its user's, and a step is in the old file's order"
    with scenarios {
  was = npy_file("<f8", [2, 2, 2], encode(:float64, List.filled(8, 1.0)), is_fortran_order: true)
  with_pair(was, array([2, 2, 2], [1.0, 2.0, 3.0, 1.0, 4.0, 1.0, 1.0, 1.0]), () => {
    expect traced("--time 0").contains("first real  at [0, 1, 0]: 1 -> 3\n")
    expect traced("--time none").contains("first real  at [1, 0, 0]: 1 -> 4\n")
  })
}

test "a file that's written while it's traced isn't compared" with scenarios {
  (one, other) = (array([2], [1.0, 2.0]), array([2], [1.0, F64.nan()]))
  with_pair(one, other, () => {
    var codes = List<Int>(), operation = 1
    loop {
      scenarios.write_file("b.npy", other)
      (result, written) = sim.pause_at_file_operation(
        operation,
        1m,
        () => run_command("a.npy b.npy --trace --time 0"),
        _ => scenarios.write_file("b.npy", one),
      )

      codes.push(result.exit_code)
      if written is none { break }
      operation += 1
    }

    codes.dedup()
    expect codes == [0, 2, 1]
  })
}

fn creeping() -> List<u8> {
  array([4], [1.0, 1.0000000000001, 1.000000000005, 1.0000000002])
}

test "errors that grow out of rounding are gradual" with scenarios {
  with_pair(array([4], List.filled(4, 1.0)), creeping(), () => {
    real = """
        real        2 beyond rounding, all within [2:4]
        first real  at [2]: 1 -> 1.000000000005

      """
    expect traced("--time 0") == "{real}  growth      gradual, from rounding at step 1\n"
    expect traced(each("", "--time none", "--time 1", "--time -2")) == real
  })
}

// Step 0 has a rounding error of 1, and each later one goes from 0 to one of these errors.
fn growth_after_rounding(errors: [F64], options: Str = "") -> Text {
  (was, now): (List<F64>, List<F64>) = ([1e15], [1e15 + 1.0])
  scenarios.write_file("a.npy", array([1 + errors.size], was + errors.map(_ => 0.0)))
  scenarios.write_file("b.npy", array([1 + errors.size], now + errors.list()))
  (traced("--time 0 {options}").cut_text("growth      ").1 else "").trim()
}

test "a jump is the first error that's over 100 times every earlier one" with scenarios {
  with_files([], () => {
    gradual = "gradual, from rounding at step 0"
    expect growth_after_rounding([100.0, 10_000.0]) == gradual
    expect growth_after_rounding([100.5, 1e9]) == "a jump at step 1"
    expect growth_after_rounding([50.0, 0.0, 1.0, 5000.0]) == gradual

    // It may come after the first real mismatch, or be within tolerance.
    expect growth_after_rounding([50.0, 5001.0]) == "a jump at step 2"
    expect growth_after_rounding([2.0, F64.nan()]) == "a jump at step 2"
    expect growth_after_rounding([101.0, 300.0], "--abs 200") == "a jump at step 1"
  })
}

test "folders say how many changes are real, and which came first" with scenarios {
  with_files([("lines", "c time=-1\n")], () => {
    write_both("r", rows_of_1000(), rounded_rows(0.0))
    write_both("t", rows_of_1000(), rounded_rows(0.5))
    write_both("w", array([4], List.filled(4, 1.0)), creeping())
    write_both(
      "c",
      array([2, 3], List.filled(6, 1.0), :float32),
      array([2, 3], [1.0, 1.0, 2.0, 1.0, F64.nan(), 1.0], :float32),
    )

    result = run_command("old new --trace --time 0 -t lines")
    expect result.exit_code == 1
    expect result.stdout.starts_with("""
      c: CHANGED, float32 (2, 3)
        differ      2 of 6
        mismatches  2 beyond ulps=4
        first       at [0, 2]: 1 -> 2

      """)
    expect result.stdout.contains("""
        real        2 beyond rounding, all within [:, 1:3]
        first real  at [1, 1]: 1 -> NaN
        growth      a jump at step 1
      r: CHANGED
      """)
    expect result.stdout.ends_with("""
      4 arrays: 4 CHANGED
      Of the CHANGED: 1 only rounding, 3 real
      Earliest at step 1: c

      """)

    expect run_command("old new --time 0 -t lines").stdout.ends_with("\n4 arrays: 4 CHANGED\n")
    expect run_command("old new --trace").stdout
      .ends_with("4 CHANGED\nOf the CHANGED: 1 only rounding, 3 real\n")
    expect run_command("old old --trace --time 0") == run_command("old old")
  })
}

test "up to five of the arrays that went wrong first are named, in order" with scenarios {
  with_files([("lines", "untimed time=none\n")], () => {
    ones = array([3], [1.0, 1.0, 1.0])
    for name in ["a", "z"] { write_both(name, ones, array([3], [1.0, 1.0, 2.0])) }
    write_both("untimed", ones, array([3], [2.0, 1.0, 1.0]))
    write_both("reshaped", ones, array([1], [2.0]))
    write_both("retyped", ones, int64_array([2, 1, 1]))
    write_both("unreadable", ones, "x")
    names: List<Text> = ["v", "u", "q", "p", "air/t", "w", "x"]
    (count, listed) = each(
      (2, "u, v"),
      (5, "air/t, p, q, u, v"),
      (6, "air/t, p, q, u, v and 1 more"),
      (7, "air/t, p, q, u, v and 2 more"),
    )
    for name in names[..count] { write_both(name, ones, array([3], [1.0, 2.0, 1.0])) }
    command = "old new --trace --time 0 -t lines"
    expect run_command(command).stdout.ends_with("""
      {count + 5} CHANGED, 1 NOT COMPARED
      Of the CHANGED: 0 only rounding, {count + 5} real
      Earliest at step 1: {listed}

      """)

    // A name can't add a line.
    write_both("x\ny", ones, array([3], [2.0, 1.0, 1.0]))
    expect run_command(command).stdout.ends_with("\nEarliest at step 0: x�y\n")
  })
}

test "an array that one run lacks is a real change, with no step" with scenarios {
  with_names(["old/t.npy", "new/u.npy"], () => {
    expect run_command("old new --trace --time 0") == printed(1, """
      t: CHANGED, it's only in the old run
      u: CHANGED, it's only in the new run

      2 arrays: 2 CHANGED
      Of the CHANGED: 0 only rounding, 2 real
      """)

    scenarios.write_file("lines", "t time=0\nu time=1.5\n")
    expect run_command("old new --trace -t lines")
      == refused(`line 2 of the tolerances: "time=1.5" needs a whole number or none`)
  })
}

test "the counts of causes come straight after the totals" with scenarios {
  with_names(["old/t.npy", "new/out.nc", "new/job.log"], () => {
    scenarios.write_file("lines", "t abs=1 time=none\n")
    expect run_command("old new --trace --time -1 -t lines") == printed(2, """
      new/out.nc: NOT COMPARED, only .npy files can be read
      t: CHANGED, it's only in the old run

      1 array: 1 CHANGED
      Of the CHANGED: 0 only rounding, 1 real
      1 file may hold arrays that weren't compared
      Skipped 1 file whose name doesn't end in .npy, such as job.log
      """)
  })
}
