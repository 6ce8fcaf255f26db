import ./reader
import ./sketches { sketch }

fn verdict_on(lines: [Str]) -> Text {
  drawn = reader.read(lines.join("\n"))
  match solve(drawn) {
    :one_answer(solution) => solution.answer.ratio_text()
    :too_little(doubt) => {
      first = value_of(doubt.first, drawn.question).ratio_text()
      second = value_of(doubt.second, drawn.question).ratio_text()
      "{first} or {second}, unless one of {doubt.would_settle} is known"
    }
    :contradictory => "contradictory"
    :forced_too_low(amount, value) => "amount {amount} is {value.ratio_text()}"
    :not_all_positive(amounts) => "{amounts} aren't all positive"
  }
}

test "parts and wholes" {
  expect verdict_on(["[ 30 | ? ] } 100"]) == "70"
  expect verdict_on(["[##|##|# ? #] } 10"]) == "10/3"
  expect verdict_on(["[# 2.5 #|##|##] } ?"]) == "15/2"
  expect verdict_on(["[##|# ? #] } 200000000000000000000000002"]) == "100000000000000000000000001"
}

test "aligned edges make amounts equal" {
  expect verdict_on(["[###|###|###] } 36", "[==|==|==|==]", "<-?>"]) == "9"
  expect verdict_on(["[ 7 |  5  ]", "    [# ? #]"]) == "5"
}

test "equal widths don't" {
  expect verdict_on(["[ 12 |  ? ]"]) == "12 or 13, unless one of [] is known"
  expect verdict_on(["[ 12 ]", " [  ? ]"]) == "12 or 13, unless one of [] is known"
  expect verdict_on(["[    |  ? ] } 10"]) == "5 or 6, unless one of [0] is known"
}

test "an edge further right needn't be more" {
  expect verdict_on(["[    5    ] }", "[ ? ]       } 50"]) == "45"
}

test "three bars that are only known in pairs" {
  expect verdict_on([
    "[ ? ]    } 30        } 40",
    "[    ]   }     } 50  :",
    "[     ]        }     }",
  ]) == "10"
}

test "the answer can be known when some parts aren't" {
  expect verdict_on(["[    | 7 | 5 ]", "[    ]<--?--->"]) == "12"
}

test "a brace between bars that share no edge says nothing" {
  expect verdict_on(["[ 5 ]", "        [ 5 ]", "    <-?->"]).starts_with("5 or 6")
}

test "a narrow doubt is still a doubt" {
  expect verdict_on(["[  | ? ] } 0.001"]) == "1/2000 or 3/5000, unless one of [0] is known"
}

test "a picture that nothing positive fits" {
  expect verdict_on(["[ 3 | 4 | ? ]", "<-- 8 -->"]) == "contradictory"
  expect verdict_on(["[ 30 | ? ] } 20"]) == "amount 1 is -10"
  expect verdict_on(["[ 20 | ? ] } 20"]) == "amount 1 is 0"
  expect verdict_on(["[ 30 |  |  ] } 20", "[ 4 ]", "<-?->"]) == "[1, 2] aren't all positive"
  expect verdict_on(["[##| ? ]", "[######]"]) == "amount 1 is 0"
}

test "a number settles a doubt just where the advice says that it would" (seed: Int) {
  drawn = reader.read(sketch(seed).typed(0))
  :too_little(doubt) = solve(drawn) else return
  for amount in 0..drawn.amounts.size {
    if amount == drawn.question { continue }
    var labeled = copy drawn
    labeled.amounts[amount].number = value_of(doubt.first, amount)
    expect (solve(labeled) is :one_answer(_)) == doubt.would_settle.has(amount)
  }
}
