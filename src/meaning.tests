import ./reader

fn values(one: Int, amounts: [Int], edges: [Int]) -> Values {
  Values {
    one: Integer.from_int(one),
    amounts: amounts.map(n => Integer.from_int(n)),
    edges: edges.map(n => Integer.from_int(n)),
  }
}

test "the check accepts what fits, and rejects each way of not fitting" {
  drawn = reader.read("[##|##| ? ] } 10")
  expect check_fit(drawn, values(1, [3, 3, 4, 10], [0, 3, 6, 10]))
  expect check_fit(drawn, values(2, [7, 7, 6, 20], [5, 12, 19, 25]))

  expect not check_fit(drawn, values(1, [3, 4, 3, 10], [0, 3, 7, 10]))   // fills that differ
  expect not check_fit(drawn, values(1, [3, 3, 5, 11], [0, 3, 6, 11]))   // a wrong total
  expect not check_fit(drawn, values(1, [3, 3, 5, 10], [0, 3, 6, 10]))   // a part that overlaps
  expect not check_fit(drawn, values(1, [5, 5, 0, 10], [0, 5, 10, 10]))  // an empty part
  expect not check_fit(drawn, values(1, [3, 3, 4], [0, 3, 6, 10]))       // an amount left out
}
