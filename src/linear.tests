// Each equation is a, b and c in ax + by = c.
fn system_of(equations: [(Int, Int, Int)]) -> System {
  var system = System.new()
  for (a, b, c) in equations {
    system.add([term(a, :amount(0)), term(b, :amount(1)), term(-c, :one)])
  }

  system
}

fn over(numerator: Int, denominator: Int) -> Fraction {
  Fraction.from_int(numerator).div(Fraction.from_int(denominator))
}

test "two equations agree with Cramer's rule" (a: i8, b: i8, c: i8, d: i8, e: i8, f: i8) {
  system = system_of([(a, b, c), (d, e, f)])
  determinant = Int(a) * e - Int(b) * d
  if determinant == 0 { return }
  expect system.fixed_value(0) == over(Int(c) * e - Int(b) * f, determinant)
  expect system.fixed_value(1) == over(Int(a) * f - Int(c) * d, determinant)
  expect not system.is_contradictory()
}

test "an equation that repeats another fixes nothing" {
  system = system_of([(1, 2, 3), (2, 4, 6)])
  expect system.fixed_value(0) is none and system.fixed_value(1) is none
  expect not system.is_contradictory()
}

test "equations can disagree" { expect system_of([(1, 2, 3), (2, 4, 7)]).is_contradictory() }

test "one unknown can be fixed while another is free" {
  system = system_of([(2, 0, 0)])
  expect system.fixed_value(0) == over(0, 1) and system.fixed_value(1) is none
}
