// The tolerances that a user gives, as options or in a file.
import glob
import ./tolerance { Bound, StepCount, Tolerance }

// Enough for a reordered sum of a few terms, or another library's sine.
const default_ulps = 4

// The value of `time`: an axis as NumPy counts them, or "none".
pub data TimeSetting { axis: Int? }

pub TimeSetting is Shown {
  fn text(self) -> Text { "{@axis else return "none"}" }
}

pub TimeSetting is FromText {
  misfit = "must be a whole number or none"

  fn read(text: Str) -> TimeSetting? {
    if text == "none" { return TimeSetting { axis: none } }
    axis = text.parse_int() catch problem {
      // No array has an axis whose number is too large for an Int.
      return if problem is :malformed { none } else { TimeSetting { axis: none } }
    }

    TimeSetting { axis }
  }
}

// The value of `horizon`: the first step that's free to drift, or "none".
pub data HorizonSetting { step: StepCount? }

pub HorizonSetting is Shown {
  fn text(self) -> Text { "{@step else return "none"}" }
}

pub HorizonSetting is FromText {
  misfit = "must be a whole number, 1 or more, or none"

  fn read(text: Str) -> HorizonSetting? {
    if text == "none" { return HorizonSetting { step: none } }
    step = text.parse_int() catch problem {
      // No array has more steps than an Int can count.
      is_huge = problem is not :malformed and not text.starts_with("-")
      return if is_huge { HorizonSetting { step: none } } else { none }
    }

    HorizonSetting { step: try StepCount.of(step) }
  }
}

pub data Settings {
  abs: Bound? = none,
  rel: Bound? = none,
  ulps: u64? = none,
  missing: F64? = none,
  time: TimeSetting? = none,
  horizon: HorizonSetting? = none,
}

// Giving any bound replaces the default, so `abs=0` asks for an exact match.
pub fn Settings.tolerance(self) -> Tolerance {
  has_bound = @abs is not none or @rel is not none
  Tolerance {
    absolute: @abs else 0.0,
    relative: @rel else 0.0,
    ulps: @ulps else if has_bound { 0 } else { default_ulps },
    missing: @missing else F64.nan(),
    time: @time?.axis,
    horizon: @horizon?.step,
  }
}

// One line of a tolerance file, such as "wind_* abs=1e-9 rel=1e-6".
pub data Rule { line_number: Int, pattern: Text, settings: Settings }

pub data BadLine { line_number: Int, word: Text, problem: Problem }

pub table Problem | message: Str {
  unknown         | "isn't abs=X, rel=X, ulps=N, missing=X, time=N or horizon=N"
  repeated        | "repeats a setting"
  bad_bound       | "needs a finite number, 0 or more"
  bad_count       | "needs a whole number, 0 or more"
  bad_marker      | "needs a finite number"
  bad_axis        | "needs a whole number or none"
  bad_horizon     | "needs a whole number, 1 or more, or none"
  no_name         | "needs an array's name before it"
}

BadLine is Shown {
  fn text(self) -> Text {
    "line {@line_number} of the tolerances: \"{@word}\" {@problem.message}"
  }
}

pub fn parse_rules(text: Str) -> List<Rule> {
  var rules = List<Rule>()
  for index, line in text.lines() {
    line_number = index + 1
    words = line.cut('#').0.words().list()
    pattern = words.first() else continue
    if pattern.cut('=') is ("abs" | "rel" | "ulps" | "missing" | "time" | "horizon", some(_)) {
      fail BadLine { line_number, word: pattern, problem: :no_name }
    }

    var settings = Settings {}
    for word in words[1..] {
      settings.add(word) catch problem { fail BadLine { line_number, word, problem } }
    }

    rules.push(Rule { line_number, pattern, settings })
  }

  rules
}

fn Settings.add(edit self, word: Str) {
  (key, some(value)) = word.cut('=') else fail Problem.unknown
  match key {
    "abs" => set_once(edit @abs, parse_bound(value))
    "rel" => set_once(edit @rel, parse_bound(value))
    "ulps" => set_once(edit @ulps, value.to_u64() else fail Problem.bad_count)
    "missing" => set_once(edit @missing, value.to_float() else fail Problem.bad_marker)
    "time" => set_once(edit @time, TimeSetting.read(value) else fail Problem.bad_axis)
    "horizon" => set_once(edit @horizon, HorizonSetting.read(value) else fail Problem.bad_horizon)
    else => fail Problem.unknown
  }
}

fn parse_bound(text: Str) -> Bound {
  Bound.of(text.to_float() else fail Problem.bad_bound) else fail Problem.bad_bound
}

fn set_once<T: Plain>(edit setting: T?, value: T) {
  if setting is not none { fail Problem.repeated }
  setting = value
}

// The user's options apply to an array that no rule matches.
pub type Policy {
  rules: List<Rule>,
  options: Settings,
  // A file may have a line for each of thousands of arrays, so plain names are looked up.
  first_by_name: Map<Text, Size>,
  with_wildcards: List<Size>,
}

const wildcard_syntax = ascii_set(`*?\`)

pub fn Policy.new(take rules: List<Rule>, options: Settings) -> Policy {
  var first_by_name = Map<Text, Size>(), with_wildcards = List<Size>()
  for index, rule in rules {
    if rule.pattern.find_in(wildcard_syntax) is not none {
      with_wildcards.push(index)
    } else if not first_by_name.has(rule.pattern) {
      first_by_name[rule.pattern] = index
    }
  }

  Policy { rules, options, first_by_name, with_wildcards }
}

// The first rule that matches.
fn Policy.rule_for(self, name: Str) -> Size? {
  named = @first_by_name.get(name)
  for index in @with_wildcards {
    if named is some(earlier) and earlier < index { break }
    if glob.matches_wildcard(@rules[index].pattern, name) { return index }
  }

  named
}

// Of the names that one array may go by, returns one that the earliest rule matches.
pub fn Policy.first_matched(self, names: [Text]) -> Text? {
  earliest = try names.filter_map(name => @rule_for(name)).min()
  names.first_where(name => @rule_for(name) == earliest)
}

// A rule's bounds stand alone, but the options' other settings hold unless it has its own.
pub fn Policy.tolerance_for(self, name: Str) -> Tolerance {
  settings = @rules[@rule_for(name) else return @options.tolerance()].settings
  Settings {
    ..settings,
    missing: settings.missing else @options.missing,
    time: settings.time else @options.time,
    horizon: settings.horizon else @options.horizon,
  }.tolerance()
}

// A rule that applies to no array is likely to be misspelled, or to come after a wider one.
pub fn Policy.unused_rules(self, names: [Text]) -> List<Rule> {
  used = Set.of(names.filter_map(name => @rule_for(name)))
  var unused = List<Rule>()
  for index, rule in @rules {
    if not used.has(index) { unused.push(rule) }
  }

  unused
}
