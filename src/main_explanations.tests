// The causes that the command names, and how it words them.
import server/scenarios { CommandResult, run_command }
import ./fixtures { array, encode, int32_array, int64_array, npy_file }
import ./main { printed, with_files, with_pair }

// What the report of a change says after "explained".
fn explained(was: [u8], now: [u8], options: Str = "") -> Text {
  scenarios.write_file("a.npy", was)
  scenarios.write_file("b.npy", now)
  result = run_command("a.npy b.npy {options}")
  expect result.exit_code == 1
  result.stdout.cut_text("explained   ").1 else ""
}

// The values are in the file's order.
fn two_columns(values: [F64]) -> List<u8> {
  npy_file("<f8", [3, 2], encode(:float64, values), is_fortran_order: true)
}

test "each cause is put in words, with the axes of a Fortran array as its user numbers them"
    with scenarios {
  values = [1.0, 2.0, 4.0, 8.0, 16.0, 32.0]
  was = two_columns(values)
  with_files([], () => {
    expect explained(was, two_columns(values.map(x => x * 1000.0)))
      == "completely: a constant factor, new = old * 1000\n"
    expect explained(was, two_columns(values.map(x => x - 273.15)))
      == "completely: a constant offset, new = old - 273.15\n"
    expect explained(was, two_columns(values.map(x => x * 1.8 + 32.0)))
      == "completely: a factor and an offset, new = old * 1.8 + 32\n"
    expect explained(was, two_columns(values.map(_ => 0.0)))
      == "completely: overwritten with a constant, new = 0\n"
    expect explained(was, two_columns([4.0, 1.0, 2.0, 32.0, 8.0, 16.0]))
      == "completely: shifted by +1 along axis 0, wrapping around\n"
    expect explained(was, two_columns([1.0, 2.0, 5.0, 8.0, 16.0, 32.0]))
      == "completely: local damage in [2, 0]\n"
  })
}

test "integers that a float64 can't hold are explained exactly" with scenarios {
  times = List.filled_by(8, i => 1_700_000_000_000_000_001 + 123_456_789_012 * i * i)
  was = int64_array(times)
  with_files([], () => {
    // Times in nanoseconds that have been through a float64, and ones that are an hour late.
    expect explained(was, int64_array(times.map(time => (time + 128) / 256 * 256))) == "no\n"
    expect explained(was, int64_array(times.map(time => time + 3_600_000_000_000)))
      == "completely: a constant offset, new = old + 3600000000000\n"
    expect explained(was, int64_array(times.map(_ => Int.min_value())))
      == "completely: overwritten with a constant, new = -9223372036854775808\n"
  })
}

test "timestamps that all moved by one amount get that offset, with every digit" with scenarios {
  seconds = List.filled_by(1440, i => 1_800_000_000 + 60 * i)
  nanoseconds = List.filled_by(1000, i => 1_700_000_000_000_000_000 + 1_000_000_000 * i)
  (times, offset) = each((seconds, 3600), (nanoseconds, 1), (nanoseconds, 123_456_789))
  with_files([], () => {
    expect explained(int64_array(times), int64_array(times.map(time => time + offset)))
      == "completely: a constant offset, new = old + {offset}\n"
  })
}

test "an offset of integers comes ahead of a factor, unless they were all equal" with scenarios {
  years = List.filled_by(38, i => u32(1990 + i))
  (was, now, cause): (List<u32>, List<u32>, Text) = each(
    (years, years.map(year => year + 1), "a constant offset, new = old + 1"),
    ([1, 2, 3, 9], [2, 4, 6, 18], "a constant factor, new = old * 2"),
    (List.filled(8, u32(5)), List.filled(8, u32(10)), "overwritten with a constant, new = 10"),
  )
  with_files([], () => {
    expect explained(int32_array([was.size], was), int32_array([now.size], now))
      == "completely: {cause}\n"
  })
}

test "a damaged boundary is explained, and is still a change" with scenarios {
  was = List.filled(64, 1.0)
  var now = List.filled_by(64, at => if at % 8 == 7 { F64.nan() } else { 1.0 })
  with_pair(array([8, 8], was), array([8, 8], now), () => {
    expect run_command("a.npy b.npy") == printed(1, """
      a: CHANGED, float64 (8, 8)
        differ      8 of 64
        mismatches  8 beyond ulps=4
        first       at [0, 7]: 1 -> NaN
        all within  [:, 7]
        invalid     8 became NaN, infinite or missing, first at [0, 7]: 1 -> NaN
        explained   completely: a damaged boundary, 1 cell deep
      """)

    now[28] = 2.0
    scenarios.write_file("b.npy", array([8, 8], now))
    expect run_command("a.npy b.npy").stdout.ends_with("""
        explained   partly: a damaged boundary, 1 cell deep
        left over   1 beyond tolerance, all within [3, 4]
        first left  at [3, 4]: 1 -> 2
        error left  abs 1, rel 1, ulps 4.5e+15

      """)
  })
}

test "damage in the last steps isn't a boundary" with scenarios {
  now = List.filled_by(512, at => if at >= 6 * 64 { F64.nan() } else { 1.0 })
  with_pair(array([8, 8, 8], List.filled(512, 1.0)), array([8, 8, 8], now), () => {
    untimed = run_command("a.npy b.npy")
    expect untimed.stdout.ends_with("completely: a damaged boundary, 2 cells deep\n")
    expect run_command("a.npy b.npy --time {each("none", "-1", "3")}") == untimed
    expect run_command("a.npy b.npy --time {each(0, -3)}") == CommandResult {
      exit_code: 1,
      stdout: untimed.stdout.replace(
        "a damaged boundary, 2 cells deep",
        "local damage in [6:8, :, :]",
      ),
    }
  })
}

// Every `gap`th value of a cube of ones gets some noise, and then its first face may be set.
fn explanation_of_cube(gap: Int, face: F64?) -> Text {
  now = List.filled_by(64 * 64 * 64, at => {
    noisy = if at % gap == 0 { 1.00000000000001 } else { 1.0 }
    if at < 64 * 64 { face else noisy } else { noisy }
  })

  explained(array([64, 64, 64], List.filled(now.size, 1.0)), array([64, 64, 64], now))
}

test "noise that's spread evenly isn't a damaged boundary, and doesn't hide one" with scenarios {
  boundary = "partly: a damaged boundary, 1 cell deep\n  left over   "
  with_files([], () => {
    expect explanation_of_cube(19, none) == "no\n"
    expect explanation_of_cube(19, 2.0).starts_with("{boundary}12,542 beyond")
    expect explanation_of_cube(997, 1.00000000000001).starts_with("{boundary}239 beyond")
  })
}

test "unrelated runs aren't local damage, however early their horizon is" with scenarios {
  was = List.filled_by(3000, at => F64(at * at).sin())
  now = List.filled_by(3000, at => F64(at * at * at).cos())
  with_files([], () => {
    expect explained(array([1000, 3], was), array([1000, 3], now), "--time 0 --horizon 200")
      == "no\n"
  })
}

test "a box of local damage is measured by its cells before the horizon" with scenarios {
  was = List.filled_by(16, at => F64(at + 1))
  start = [90.0, 31.0, 77.0, 42.0].list() + was[4..].list()
  second = was.map(value => if value == 2.0 { 31.0 } else { value })
  end = was.map(value => if value > 12.0 { F64.nan() } else { value })
  (now, horizon, expected) = each(
    (start, "4", "no"),
    (start, "15", "no"),
    (start, "none", "completely: local damage in [0:4]"),
    (second, "4", "completely: local damage in [1]"),
    (end, "4", "completely: local damage in [12:16]"),
  )
  with_files([], () => {
    expect explained(array([16], was), array([16], now), "--time 0 --horizon {horizon}")
      == "{expected}\n"
  })
}
