import sim
import ./plain

fn positions(mask: Mask) -> List<Int> {
  List.filled_by(64 * mask.words.size, at => at).filter(at => mask.has(at))
}

fn Scan.listed(self) -> plain.Comparison {
  plain.Comparison {
    differing: @differing,
    largest: @largest,
    mismatches: positions(@mismatches),
    became_invalid: positions(@became_invalid),
  }
}

test "the vector loop finds what the plain version does" (kind: Kind, _seed: u64) {
  was = List.filled_by(Sim.below(300), _ => plain.any_value(kind))
  now = plain.any_change(kind, was, sim.one_of([1, 10, 100]))
  tolerance = plain.any_tolerance()
  expect scan(kind, plain.bytes_of(kind, was), plain.bytes_of(kind, now), tolerance).listed()
    == plain.compare(kind, was, now, tolerance)
}

test "one invalid value is found in every lane, and after the last whole block" {
  kind = each(Kind.float32, Kind.float64)
  was = List.filled(131, plain.bits_of(kind, 1.0))
  for at in 0..was.size {
    var now = copy was
    now[at] = plain.bits_of(kind, F64.infinity())
    tolerance = Tolerance { steps: u64.max_value() }
    expect scan(kind, plain.bytes_of(kind, was), plain.bytes_of(kind, now), tolerance).listed()
      == plain.Comparison { differing: 1, mismatches: [at], became_invalid: [at] }
  }
}
