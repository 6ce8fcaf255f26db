fn found_in(text: Str) -> List<Text> {
  all_in(text).map(it => "{text[it.from..it.to]} = {it.value.ratio_text()}")
}

test "the pieces of a number are found too, in the order that they begin" {
  expect found_in("$1 200 030 1/2") == [
    "1 = 1",
    "1 200 030 = 1200030",
    "1 200 030 1/2 = 2400061/2",
    "200 = 200",
    "030 = 30",
    "1/2 = 1/2",
  ]

  expect found_in("小½, 2¾") == ["½ = 1/2", "2 = 2", "2¾ = 11/4", "¾ = 3/4"]
}

test "digits after a leading point begin no longer number" {
  expect found_in(".5 200 ½") == [".5 = 1/2", "5 = 5", "200 = 200", "200 ½ = 401/2", "½ = 1/2"]
  expect found_in(".1/2") == ["1/2 = 1/2"]
}

test "a run that isn't a number is passed over whole" {
  expect found_in("12,30 400 1/2/3") == ["400 = 400"]
}
