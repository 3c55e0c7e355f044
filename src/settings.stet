// The tolerances that a user gives.
import ./tolerance { Bound, Tolerance }

// Enough for a reordered sum of a few terms, or another library's sine.
const default_steps = 4

pub data Settings {
  abs: Bound? = none,
  rel: Bound? = none,
  ulps: u64? = none,
  missing: F64? = none,
}

// Giving any bound replaces the default, so `abs=0` asks for an exact match.
pub fn Settings.tolerance(self) -> Tolerance {
  has_bound = @abs is not none or @rel is not none
  Tolerance {
    absolute: @abs else 0.0,
    relative: @rel else 0.0,
    steps: @ulps else if has_bound { 0 } else { default_steps },
    missing: @missing else F64.nan(),
  }
}
