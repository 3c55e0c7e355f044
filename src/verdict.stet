// What became of an array, and what that makes the exit code.
import ./findings { Findings }
import ./runs { Extras }

pub table Verdict  | label: Str         | exit_code: u8 {
  unchanged        | "identical"        | 0
  within_tolerance | "within tolerance" | 0
  changed          | "CHANGED"          | 1
  not_compared     | "NOT COMPARED"     | 2
}

pub spec fn Verdict.passes(self) -> Bool { self is :unchanged | :within_tolerance }

pub fn verdict_for(found: Findings) -> Verdict {
  claim (result.exit_code == 0) == (found.mismatches is none)

  if found.mismatches is not none { return :changed }
  if found.differing > 0 { :within_tolerance } else { :unchanged }
}

// The exit code for two folders, which may hide arrays behind links or in files that weren't read.
pub fn exit_code_for(verdicts: [Verdict], extras: Extras) -> u8 {
  claim (result == 0)
    == (extras.blind_links.is_empty()
      and extras.unread_files.is_empty()
      and every verdict in verdicts { verdict.passes() })

  may_hide_arrays = not extras.blind_links.is_empty() or not extras.unread_files.is_empty()
  if may_hide_arrays or verdicts.has(:not_compared) { return 2 }
  if verdicts.has(:changed) { 1 } else { 0 }
}
