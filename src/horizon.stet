// The step from which two runs are free to drift apart.
import ./grid { Grid, orders_by_coordinate }
import ./model
import ./scan { Scan }
import ./tolerance { Tolerance }

// In the old file, the steps come round again every `period` values, and the first `before` of
// those are in steps before the horizon's `step`.
pub data Horizon { step: Size, before: Size, period: Size } where 0 < before < period

// Whether the positions that are past it are just those that the plain version lets drift.
pub spec fn is_horizon_of(found: Horizon?, grid: Grid, tolerance: Tolerance) -> Bool {
  every position: Int {
    position < 0
      or model.is_drifting(grid, position, tolerance)
        == (found is some(horizon) and horizon.is_past_at(position))
  }
}

// Returns none unless the array has a step that's free to drift.
pub fn horizon_of(grid: Grid, tolerance: Tolerance) -> Horizon? {
  require grid.size() > 0

  claim is_horizon_of(result, grid, tolerance)

  (step, axis) = (try tolerance.horizon, try grid.time_axis)
  (length, stride) = (grid.lengths[axis], grid.stride(axis))
  prove every position: Int {
    if position >= 0 {
      length * stride > 0
        and (position % (length * stride) < step * stride)
          == (grid.coordinate(position, axis) < step)
    }
  } by {
    orders_by_coordinate(grid, position, axis, step)
  }

  if length <= step { return none }
  Horizon { step, before: step * stride, period: length * stride }
}

pub fn Horizon.is_past(self, position: Size) -> Bool { position % @period >= @before }

pub spec fn Horizon.is_past_at(self, position: Int) -> Bool { position % @period >= @before }

// Takes the drift out of the mismatches among `count` values from position `start`. Only two
// numbers can drift, so the flaws are the mismatches that are left after the horizon.
pub fn Horizon.allow_drift(self, edit found: Scan, start: Size, count: Size) {
  claim found.has_drifted(old found, at => at < count and @is_past_at(start + at))

  var origin = -(start % @period)
  while origin + @before < count {
    invariant (start + origin) % @period == 0, origin > -@period
    invariant found.has_drifted(
      old found,
      at => at < min(origin, count) and @is_past_at(start + at),
    )

    (from, to) = (max(origin + @before, 0), min(origin + @period, count))
    found.mismatches.copy_in(found.flaws, from, to)
    origin += @period
  }
}
