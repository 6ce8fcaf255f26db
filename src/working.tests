import ./equations
import ./reader
import ./solver

fn worked(lines: [Str]) -> Text {
  drawn = reader.read(lines.join("\n"))
  found = equations.of(drawn)
  steps = if solver.solve(drawn) is :one_answer(solution) {
    to_answer(found, solution.answer, drawn.notation)
  } else {
    to_contradiction(found, drawn.notation)
  }

  steps.join("\n")
}

test "one equation is put into another, and the result is put back" {
  expect worked(["[###|###|###] }", "[  ?  |  12 ] } 120"]) == """
    From (1):
      b = 3a - 12
    Put b = 3a - 12 into (2):
      3a + (3a - 12) + 12 = 120
      6a = 120
      a = 20
    Put a = 20 into b = 3a - 12:
      b = 3 × 20 - 12
      b = 48
    So ? = b = 48.
    """
}

test "what the answer doesn't need is left out" {
  expect worked(["[== 5 ==|##|##]", "        <-?>", "        <--9-->"]) == """
    From (2):
      b = 4.5
    So ? = b = 4.5.
    """
}

test "letters can cancel without being known" {
  expect worked(["[##|====] } 30", "[====|##|====|##] } ?"]) == """
    From (1):
      b = 30 - a
    So ? = b + a + b + a = (30 - a) + a + (30 - a) + a = 60.
    """
}

test "a sum of labels needs no steps" { expect worked(["[ 7 | 5 ] } ?"]) == "So ? = 7 + 5 = 12." }

test "a contradiction is worked through" {
  expect worked(["[ 3 |##|##| ? ]", "<--- 8 --->", "    <-4>"]) == """
    From (1):
      2a = 5
      a = 2.5
    Put a = 2.5 into (2):
      2.5 = 4
    That can't be true.
    """
}
