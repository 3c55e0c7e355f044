import sim

fn bounds(policy: Policy, name: Str) -> (F64, F64, u64) {
  tolerance = policy.tolerance_for(name)
  (tolerance.absolute, tolerance.relative, tolerance.ulps)
}

test "the first line that matches gives an array its tolerance" {
  rules = parse_rules("""
    # A comment
    wind_u  abs=0   # exact
    wind_*  rel=1e-6 ulps=9

    depth   missing=1e20
    wind_v  abs=5
    """)
  policy = Policy(rules, Settings { abs: 0.5, missing: -1.0 })
  expect bounds(policy, "wind_u") == (0.0, 0.0, 0)
  expect bounds(policy, "wind_v") == (0.0, 1e-6, 9)
  expect bounds(policy, "depth") == (0.0, 0.0, 4)
  expect bounds(policy, "depth2") == (0.5, 0.0, 0)
  expect policy.tolerance_for("depth").missing == 1e20
  expect policy.tolerance_for("wind_u").missing == -1.0
  expect policy.unused_rules(["wind_u", "wind_v"]).map(rule => rule.line_number) == [5, 6]
}

test "looking a name up finds the line that trying each in turn would" (lines: u8) {
  words: List<Text> = ["a", "b", "ab", "a*", "?", "*b", `\a`, `a\*`, `a\`]
  rules = parse_rules(List.filled_by(lines % 8, _ => sim.one_of(words)).join("\n"))
  for name in words {
    expect Policy(rules, Settings {}).rule_for(name)
      == rules.find_where(rule => glob.matches_wildcard(rule.pattern, name))
  }
}

test "the option's time axis holds unless an array's line has its own" {
  rules = parse_rules("a time=-1\nb time=none\nc abs=1")
  names: List<Text> = ["a", "b", "c", "d"]
  policy = Policy(rules, Settings { time: TimeSetting { axis: 2 } })
  expect names.map(name => policy.tolerance_for(name).time) == [-1, none, 2, 2]
  expect names.map(name => Policy(rules, Settings {}).tolerance_for(name).time)
    == [-1, none, none, none]
}

test "the option's horizon holds unless an array's line has its own" {
  rules = parse_rules("a horizon=7\nb horizon=none\nc abs=1\nd horizon=99999999999999999999")
  names: List<Text> = ["a", "b", "c", "d", "e"]
  policy = Policy(rules, Settings { abs: 0.5, horizon: HorizonSetting { step: 2 } })
  expect names.map(name => policy.tolerance_for(name).horizon) == [7, none, 2, none, 2]
  expect names.map(name => Policy(rules, Settings {}).tolerance_for(name).horizon)
    == [7, none, none, none, none]
}

test "a line with only a horizon has the default bounds" {
  policy =
    Policy(parse_rules("a horizon=7"), Settings { abs: 0.5, horizon: HorizonSetting { step: 2 } })
  expect bounds(policy, "a") == (0.0, 0.0, 4)
}

fn problem_in(line: Str) -> Problem? {
  _ = parse_rules(line) catch e { return e.problem }
  none
}

test problem_in {
  "t abs=1 rel=0"                   => none
  "t 1e-6"                          => :unknown
  "t atol=1"                        => :unknown
  "t abs=1 abs=2"                   => :repeated
  "t abs=-1"                        => :bad_bound
  "t rel=nan"                       => :bad_bound
  "t abs=1e999"                     => :bad_bound
  "t ulps=1.5"                      => :bad_count
  "t missing="                      => :bad_marker
  "abs=1 rel=2"                     => :no_name
  "t time=-1"                       => none
  "t time=99999999999999999999"     => none
  "t time=1.5"                      => :bad_axis
  "t time="                         => :bad_axis
  "t time=99999999999999999999x"    => :bad_axis
  "t time=none time=0"              => :repeated
  "time=0"                          => :no_name
  "t horizon=1"                     => none
  "t horizon=0"                     => :bad_horizon
  "t horizon=-1"                    => :bad_horizon
  "t horizon=1e3"                   => :bad_horizon
  "t horizon="                      => :bad_horizon
  "t horizon=-99999999999999999999" => :bad_horizon
  "t horizon=none horizon=1"        => :repeated
  "horizon=1"                       => :no_name
}
