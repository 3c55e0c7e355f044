import sim
import ./fixtures { has_bit }
import ./plain

fn positions(mask: Mask) -> List<Int> {
  List.filled_by(64 * mask.words.size, at => at).filter(at => has_bit(mask, at))
}

fn Scan.listed(self) -> plain.Comparison {
  plain.Comparison {
    differing: @differing,
    largest: @largest,
    mismatches: positions(@mismatches),
    became_invalid: positions(@became_invalid),
  }
}

test "the vector loop finds what the plain version does" (kind: Kind, _seed: u64) {
  was = List.filled_by(Sim.below(300), _ => plain.any_value(kind))
  now = plain.any_change(kind, was, sim.one_of([1, 10, 100]))
  tolerance = plain.any_tolerance()
  expect scan(kind, plain.bytes_of(kind, was), plain.bytes_of(kind, now), tolerance).listed()
    == plain.compare(kind, was, now, tolerance)
}

test "one invalid value is found in every lane, and after the last whole block" {
  kind = each(Kind.float32, Kind.float64)
  was = List.filled(131, plain.bits_of(kind, 1.0))
  for at in 0..was.size {
    var now = copy was
    now[at] = plain.bits_of(kind, F64.infinity())
    tolerance = Tolerance { ulps: u64.max_value() }
    expect scan(kind, plain.bytes_of(kind, was), plain.bytes_of(kind, now), tolerance).listed()
      == plain.Comparison { differing: 1, mismatches: [at], became_invalid: [at] }
  }
}

// Unlike `plain.any_value`, these are never so large that the float loop has to give up.
fn ordinary_value(kind: Kind) -> u64 {
  if Sim.below(8) != 0 {
    return plain.bits_of(kind, F64(Sim.below(2001) - 1000) / 8.0)
  }

  plain.bits_of(kind, sim.one_of([
    0.0,
    -0.0,
    1e-42,
    1e-320,
    -9999.0,
    1e20,
    F64.nan(),
    F64.infinity(),
  ]))
}

fn ordinary_change(kind: Kind, bits: u64) -> u64 {
  match Sim.below(4) {
    0 => bits + u64(Sim.below(7))
    1 => plain.bits_of(kind, plain.value_of(kind, bits) * sim.one_of([1.25, 0.75, 3.0, -1.0]))
    2 => plain.bits_of(kind, plain.value_of(kind, bits) + sim.one_of([0.5, -1.0, 1e-3]))
    else => ordinary_value(kind)
  }
}

test "the float loops find what the plain version does, with errors right on a bound" (_seed: u64) {
  kind = sim.one_of([Kind.float32, Kind.float64])
  rarity = sim.one_of([1, 10, 100])
  was = List.filled_by(64 + Sim.below(400), _ => ordinary_value(kind))
  now = was.map(bits => if Sim.below(rarity) == 0 { ordinary_change(kind, bits) } else { bits })
  tolerance = plain.any_tolerance()
  expect scan(kind, plain.bytes_of(kind, was), plain.bytes_of(kind, now), tolerance).listed()
    == plain.compare(kind, was, now, tolerance)
}
