// These tests run the real main on a simulated machine.
import server/scenarios { CommandResult, run_command }
import ./fixtures { array, encode, npy_file }

fn with_files(files: [(Str, [u8])], scene: fn()) {
  scenarios.run(main, autostart: false, files: files, scene)
}

fn with_pair(was: [u8], now: [u8], scene: fn()) {
  with_files([("a.npy", was), ("b.npy", now)], scene)
}

fn printed(exit_code: u8, lines: Str) -> CommandResult {
  CommandResult { exit_code, stdout: "{lines}\n" }
}

test "rounding passes by default, and not once a bound is given that it exceeds" with scenarios {
  with_pair(array([2], [0.3, 1.0]), array([2], [0.1 + 0.2, 1.0]), () => {
    expect run_command("a.npy a.npy") == printed(0, "a.npy: identical, float64 (2)")
    expect run_command("a.npy b.npy") == printed(0, """
      a.npy: within tolerance, float64 (2)
        differ      1 of 2
        largest     abs 5.55e-17, rel 1.85e-16, ulps 1
      """)
    expect run_command("a.npy b.npy --abs 0").exit_code == 1
    expect run_command("a.npy b.npy --abs 1e-16").exit_code == 0
    expect run_command("a.npy b.npy --rel 1e-16").exit_code == 1
    expect run_command("a.npy b.npy --rel 1e-16 --ulps 1").exit_code == 0
  })
}

test "the first real divergence comes after harmless ones, and invalid values are counted"
    with scenarios {
  was = array([2, 3], [1.0, 2.0, 0.1, 4.0, 5.0, F64.nan()], :float32)
  now = array([2, 3], [1.0000001, 2.0, 0.7, -9999.0, F64.infinity(), F64.nan()], :float32)
  with_pair(was, now, () => {
    expect run_command("a.npy b.npy --missing -9999") == printed(1, """
      a.npy: CHANGED, float32 (2, 3)
        differ      4 of 6
        mismatches  3 beyond ulps=4
        first       at [0, 2]: 0.1 -> 0.7
        all within  [:, :]
        invalid     2 became NaN, infinite or missing, first at [1, 0]: 4 -> -9999
        largest     abs 0.6, rel 6, ulps 2.35e+07
      """)
    expect run_command("a.npy b.npy --missing -9999 --abs 1e308").stdout.contains("mismatches  2 ")
  })
}

test "integers are compared and shown exactly" with scenarios {
  was = npy_file("<u8", [], u64.max_value().le_bytes())
  now = npy_file("<u8", [], (u64.max_value() - 1).le_bytes())
  with_pair(was, now, () => {
    expect run_command("a.npy b.npy") == printed(1, """
      a.npy: CHANGED, uint64 ()
        differ      1 of 1
        mismatches  1 beyond an exact match
        first       at [0]: 18446744073709551615 -> 18446744073709551614
        all within  [0]
        largest     abs 1, rel 5.42e-20, ulps 1
      """)
  })
}

test "a new shape or sort of number is a change" with scenarios {
  with_pair(array([1, 0], []), array([0], []), () => {
    expect run_command("a.npy a.npy") == printed(0, "a.npy: identical, float64 (1, 0)")
    expect run_command("a.npy b.npy")
      == printed(1, "a.npy: CHANGED, its shape went from (1, 0) to (0)")
    scenarios.write_file("b.npy", array([1, 0], [], :int64))
    expect run_command("a.npy b.npy")
      == printed(1, "a.npy: CHANGED, its type went from float64 to int64")
  })
}

test "a file that can't be read is never the same, even as itself" with scenarios {
  with_pair(npy_file("<f8", [2], encode(:float64, [1.0])), npy_file("<c\n8", [0], []), () => {
    expect run_command("a.npy a.npy")
      == printed(2, `a.npy: NOT COMPARED, "a.npy": the file is cut short`)
    expect run_command("b.npy b.npy") == printed(
      2,
      `b.npy: NOT COMPARED, "b.npy": its type, <c�8, isn't float32, float64, an integer or bool`,
    )
  })
}

test "a bound that would pass everything or nothing is refused" with scenarios {
  with_pair(array([1], [1.0]), array([1], [1.0]), () => {
    result = run_command("a.npy b.npy {each("--abs -1", "--rel nan", "--abs inf", "--ulps -1")}")
    expect (result.exit_code, result.stdout) == (2, "")
  })
}
