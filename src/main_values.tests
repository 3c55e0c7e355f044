// What the command says of two files' values, and of files that it can't read.
import sim
import server/scenarios { run_command }
import ./fixtures { array, encode, npy_file }
import ./main { printed, with_files, with_pair }

test "rounding passes by default, and not once a bound is given that it exceeds" with scenarios {
  with_pair(array([2], [0.3, 1.0]), array([2], [0.1 + 0.2, 1.0]), () => {
    expect run_command("a.npy a.npy") == printed(0, "a: identical, float64 (2)")
    expect run_command("a.npy b.npy") == printed(0, """
      a: within tolerance, float64 (2)
        differ      1 of 2
        largest     abs 5.55e-17, rel 1.85e-16, ulps 1
      """)
    expect run_command("a.npy b.npy --abs 0").exit_code == 1
    expect run_command("a.npy b.npy --abs 1e-16").exit_code == 0
    expect run_command("a.npy b.npy --rel 1e-16").exit_code == 1
    expect run_command("a.npy b.npy --rel 1e-16 --ulps 1").exit_code == 0
  })
}

test "the first real divergence comes after harmless ones, and invalid values are counted"
    with scenarios {
  was = array([2, 3], [1.0, 2.0, 0.1, 4.0, 5.0, F64.nan()], :float32)
  now = array([2, 3], [1.0000001, 2.0, 0.7, -9999.0, F64.infinity(), F64.nan()], :float32)
  with_pair(was, now, () => {
    expect run_command("a.npy b.npy --missing -9999") == printed(1, """
      a: CHANGED, float32 (2, 3)
        differ      4 of 6
        mismatches  3 beyond ulps=4
        first       at [0, 2]: 0.1 -> 0.7
        all within  [:, :]
        invalid     2 became NaN, infinite or missing, first at [1, 0]: 4 -> -9999
        largest     abs 0.6, rel 6, ulps 2.35e+07
        explained   no
      """)
    expect run_command("a.npy b.npy --missing -9999 --abs 1e308").stdout.contains("mismatches  2 ")
  })
}

test "integers are compared and shown exactly" with scenarios {
  was = npy_file("<u8", [], u64.max_value().le_bytes())
  now = npy_file("<u8", [], (u64.max_value() - 1).le_bytes())
  with_pair(was, now, () => {
    expect run_command("a.npy b.npy") == printed(1, """
      a: CHANGED, uint64 ()
        differ      1 of 1
        mismatches  1 beyond an exact match
        first       at [()]: 18446744073709551615 -> 18446744073709551614
        all within  [()]
        largest     abs 1, rel 5.42e-20, ulps 1
        explained   no
      """)
  })
}

test "bools are called bools, and true is true however a compiler stores it" with scenarios {
  with_pair(npy_file("|b1", [3], [1, 0, 1]), npy_file("|b1", [3], [255, 0, 255]), () => {
    expect run_command("a.npy b.npy") == printed(0, "a: identical, bool (3)")
  })
}

test "a scalar's position is an index that NumPy takes" with scenarios {
  with_pair(array([], [1.0]), array([], [2.0]), () => {
    expect run_command("a.npy b.npy") == printed(1, """
      a: CHANGED, float64 ()
        differ      1 of 1
        mismatches  1 beyond ulps=4
        first       at [()]: 1 -> 2
        all within  [()]
        largest     abs 1, rel 1, ulps 4.5e+15
        explained   no
      """)
  })
}

test "a marker that went through a float32 is still a marker in a float64 file" with scenarios {
  rounded = F64(F32(-999.9))
  with_pair(array([2], [1.0, -999.9], :float32), array([2], [1.0, rounded]), () => {
    expect run_command("a.npy b.npy --missing -999.9")
      == printed(0, "a: identical, float32 -> float64 (2)")

    scenarios.write_file("a.npy", array([2], [1.0, -999.5]))
    result = run_command("a.npy b.npy --missing -999.9 --abs 1")
    expect result.exit_code == 1 and result.stdout.contains("invalid     1 became")
  })
}

test "a marker that's too tiny for a float32 doesn't make its zeros missing" with scenarios {
  with_pair(array([3], [0.0, 1.0, 2.0], :float32), array([3], [0.0, 1.0, 2.0]), () => {
    expect run_command("a.npy b.npy --missing 1e-60")
      == printed(0, "a: identical, float32 -> float64 (3)")

    scenarios.write_file("b.npy", array([3], [0.5, 1.0, 2.0], :float32))
    expect run_command("a.npy b.npy --missing 1e-60 --abs 1").exit_code == 0
  })
}

test "a new shape or sort of number is a change" with scenarios {
  with_pair(array([1, 0], []), array([0], []), () => {
    expect run_command("a.npy a.npy") == printed(0, "a: identical, float64 (1, 0)")
    expect run_command("a.npy b.npy") == printed(1, "a: CHANGED, its shape went from (1, 0) to (0)")
    scenarios.write_file("b.npy", array([1, 0], [], :int64))
    expect run_command("a.npy b.npy")
      == printed(1, "a: CHANGED, its type went from float64 to int64")
  })
}

test "a file that can't be read is never the same, even as itself" with scenarios {
  with_pair(npy_file("<f8", [2], encode(:float64, [1.0])), npy_file("<c\n8", [0], []), () => {
    expect run_command("a.npy a.npy")
      == printed(2, `a: NOT COMPARED, "a.npy": the file is cut short`)
    expect run_command("b.npy b.npy") == printed(
      2,
      `b: NOT COMPARED, "b.npy": its type, <c�8, isn't float32, float64, an integer or bool`,
    )
  })
}

test "a file in another format, or with a second array appended, isn't compared" with scenarios {
  one = array([1], [1.0])
  with_pair(one, concat([one, one]), () => {
    expect run_command("a.npy b.npy")
      == printed(2, `a: NOT COMPARED, "b.npy": the file is longer than its header says`)
    scenarios.write_file("b.npy", "CDF, and then the rest")
    expect run_command("a.npy b.npy") == printed(2, `a: NOT COMPARED, "b.npy": not a .npy file`)
    scenarios.write_file("b.npy", npy_file("<f8", [-1], []))
    expect run_command("a.npy b.npy")
      == printed(2, `a: NOT COMPARED, "b.npy": its header is damaged`)
  })
}

test "a file that's written while it's compared isn't compared" with scenarios {
  (one, other) = (array([2], [1.0, 2.0]), array([2], [1.0, F64.nan()]))
  (path, command) = (each("old/a.npy", "new/a.npy"), each("old new", "old/a.npy new/a.npy"))
  with_files([("old/a.npy", one), ("new/a.npy", one)], () => {
    var codes = List<Int>(), operation = 1
    loop {
      scenarios.write_file(path, one)
      (result, written) = sim.pause_at_file_operation(
        operation,
        1m,
        () => run_command(command),
        _ => scenarios.write_file(path, other),
      )

      codes.push(result.exit_code)
      if written is none { break }
      operation += 1
    }

    // The write came before the file was opened, while it was open, or after its last check.
    codes.dedup()
    expect codes == [1, 2, 0]
  })
}
