// What became of an array, and what that makes the exit code.
import ./findings { Findings }

pub table Verdict  | label: Str         | exit_code: u8 {
  unchanged        | "identical"        | 0
  within_tolerance | "within tolerance" | 0
  changed          | "CHANGED"          | 1
  not_compared     | "NOT COMPARED"     | 2
}

pub spec fn Verdict.passes(self) -> Bool { self is :unchanged | :within_tolerance }

pub fn verdict_for(found: Findings) -> Verdict {
  claim (result.exit_code == 0) == (found.mismatches is none)

  if found.mismatches is not none { return :changed }
  if found.differing > 0 { :within_tolerance } else { :unchanged }
}

pub fn exit_code_for(verdicts: [Verdict]) -> u8 {
  claim (result == 0) == every verdict in verdicts { verdict.passes() }

  if verdicts.has(:not_compared) { 2 } else if verdicts.has(:changed) { 1 } else { 0 }
}
