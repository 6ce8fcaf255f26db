import ./helpers { over }

test "fractions are kept in their lowest terms" {
  expect over(6, -4).ratio_text() == "-3/2"
  expect over(0, -4).ratio_text() == "0"
  expect over(1, 6).add(over(1, 3)) == over(1, 2)
  expect over(2, 3).mul(over(9, 2)).ratio_text() == "3"
}

test "arithmetic can be undone" (a: Int, b: Int, c: Int, d: Int) {
  if b == 0 or c == 0 or d == 0 { return }
  expect over(a, b).add(over(c, d)).add(over(c, d).neg()) == over(a, b)
  expect over(a, b).mul(over(c, d)).div(over(c, d)) == over(a, b)
}

test "a decimal is exact, or there is none" {
  expect over(7, 2).decimal_text(0) == "3.5"
  expect over(7, 2).decimal_text(2) == "3.50"
  expect over(-1, 80).decimal_text(2) == "-0.0125"
  expect over(70, 1).decimal_text(2) == "70"
  expect over(10, 3).decimal_text(0) is none
}
