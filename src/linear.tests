import ./helpers { over }

// Each equation is a, b and c in ax + by = c.
fn system_of(equations: [(Int, Int, Int)]) -> System {
  var system = System.new()
  for (a, b, c) in equations {
    system.add([term(a, :amount(0)), term(b, :amount(1)), term(-c, :one)])
  }

  system
}

test "two equations agree with Cramer's rule" (a: i8, b: i8, c: i8, d: i8, e: i8, f: i8) {
  system = system_of([(a, b, c), (d, e, f)])
  determinant = Int(a) * e - Int(b) * d
  if determinant == 0 { return }
  expect system.fixed_value(0) == over(Int(c) * e - Int(b) * f, determinant)
  expect system.fixed_value(1) == over(Int(a) * f - Int(c) * d, determinant)
  expect not system.is_contradictory()
}

test "an equation that repeats another fixes nothing" {
  system = system_of([(1, 2, 3), (2, 4, 6)])
  expect system.fixed_value(0) is none and system.fixed_value(1) is none
  expect not system.is_contradictory()
}

test "equations can disagree" { expect system_of([(1, 2, 3), (2, 4, 7)]).is_contradictory() }

test "one unknown can be fixed while another is free" {
  system = system_of([(2, 0, 0)])
  expect system.fixed_value(0) == over(0, 1) and system.fixed_value(1) is none
}

test "finds a positive solution of one equation exactly when there is one" {
  (a, b, c) = (each(-2..=2), each(-2..=2), each(-2..=2))
  var system = system_of([(a, b, c)])
  floor = Integer.from_int(3)
  signs = [a, b, -c]
  is_possible = signs.any(n => n > 0) == signs.any(n => n < 0)
  expect (system.make_positive(floor) is none) == is_possible
  if not is_possible { return }

  values = system.solution(2, 0, unknown => floor_of(unknown, floor))
  expect values.one.sign() > 0 and values.amounts.all(amount => amount.sign() > 0)
  expect values.amounts[0].mul_int(a).add(values.amounts[1].mul_int(b)) == values.one.mul_int(c)
}

test "names amounts that can't all be positive, though neither is fixed" {
  var system = system_of([(1, 1, 0)])
  expect system.make_positive(Integer.from_int(1)) == [0, 1]
}

test "the least cost is the least at any corner" {
  // x + 2y is at least c, and 3x + y is at least d. The other two amounts are what is to spare.
  (c, d, x_cost, y_cost) = (each(0, 5, 30), each(0, 15), each(1..5), each(1..5))
  var system = System.new()
  system.add([term(1, :amount(0)), term(2, :amount(1)), term(-1, :amount(2)), term(-c, :one)])
  system.add([term(3, :amount(0)), term(1, :amount(1)), term(-1, :amount(3)), term(-d, :one)])
  floor = Integer.from_int(0)
  expect system.make_positive(floor) is none
  system.minimize([term(x_cost, :amount(0)), term(y_cost, :amount(1))])

  // Each corner is at a whole number of halves.
  var least = Int.max_value()
  for x in 0..=60 {
    for y in 0..=60 {
      if x + 2 * y >= 2 * c and 3 * x + y >= 2 * d { least = min(least, x_cost * x + y_cost * y) }
    }
  }

  values = system.solution(4, 0, unknown => floor_of(unknown, floor))
  cost = values.amounts[0].mul_int(x_cost).add(values.amounts[1].mul_int(y_cost))
  expect values.amounts.all(it => it.sign() >= 0)
    and Fraction.of(cost, values.one) == over(least, 2)
}
