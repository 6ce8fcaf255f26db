import ./equations
import ./helpers { solution_of, solved_sketch }
import ./meaning
import ./reader

fn worked(lines: [Str]) -> Text {
  drawn = reader.read(lines.join("\n"))
  found = equations.of(drawn)
  steps = if solution_of(drawn) is some(solution) {
    to_answer(found, solution.answer, drawn.notation)
  } else {
    to_contradiction(found, drawn.notation)
  }

  steps.join("\n")
}

test "one equation is put into another, and the result is put back" {
  expect worked(["[###|###|###] }", "[  ?  |  12 ] } 120"]) == """
    From (1):
      b = 3a - 12
    Put b = 3a - 12 into (2):
      3a + (3a - 12) + 12 = 120
      6a = 120
      a = 20
    Put a = 20 into b = 3a - 12:
      b = 3 × 20 - 12
      b = 48
    So ? = b = 48.
    """
}

test "what the answer doesn't need is left out" {
  expect worked(["[== 5 ==|##|##]", "        <-?>", "        <--9-->"]) == """
    From (2):
      b = 4.5
    So ? = b = 4.5.
    """
}

test "letters can cancel without being known" {
  expect worked(["[##|====] } 30", "[====|##|====|##] } ?"]) == """
    From (1):
      b = 30 - a
    So ? = b + a + b + a = (30 - a) + a + (30 - a) + a = 60.
    """
}

test "a sum of labels needs no steps" { expect worked(["[ 7 | 5 ] } ?"]) == "So ? = 7 + 5 = 12." }

test "a contradiction is worked through" {
  expect worked(["[ 3 |##|##| ? ]", "<--- 8 --->", "    <-4>"]) == """
    From (1):
      2a = 5
      a = 2.5
    Put a = 2.5 into (2):
      2.5 = 4
    That can't be true.
    """
}

// Works out one side of a printed equation, such as 3 × 27 + 2(b - 12)/3, with none of the code
// that wrote it.
type Calculator { rest: Str, letters: Map<Text, Fraction> }

fn Calculator.skip(edit self, mark: Str) -> Bool {
  @rest = @rest.strip_prefix(mark) else return false
  true
}

fn Calculator.sum(edit self) -> Fraction {
  var sum = if @skip("-") { @product().neg() } else { @product() }
  loop {
    is_added = @skip(" + ")
    if not is_added and not @skip(" - ") { return sum }
    sum = sum.add(if is_added { @product() } else { @product().neg() })
  }
}

fn Calculator.product(edit self) -> Fraction {
  var product = @factor()
  loop {
    if @skip("/") {
      product = product.div(@factor())
    } else if @skip(" × ") or @rest.get(0) is some('(' | 'a'..='z') {
      product = product.mul(@factor())
    } else {
      return product
    }
  }
}

fn Calculator.factor(edit self) -> Fraction {
  if @skip("(") {
    inner = @sum()
    expect @skip(")")
    return inner
  }

  length = max(@rest.skip(0, digits_and_point), 1)
  word = @rest[..length]
  @rest = @rest[length..]
  if @letters.get(word) is some(value) { return value }
  places = (word.cut('.').1 else "").size
  Fraction.from_int(word.replace(".", "").to_int() else panic("a number"))
    .div(Fraction.from_int(10.pow(places)))
}

const digits_and_point = ascii_set("0123456789.")

fn expect_true(equation: Str, letters: Map<Text, Fraction>) {
  sides = equation.split_text(" = ").map(side => {
    var calculator = Calculator { rest: side, letters }
    value = calculator.sum()
    expect calculator.rest == ""
    value
  })

  expect sides.size > 1 and sides.all(side => side == sides[0])
}

test "every equation and every line of the working is true" (seed: Int, has_errors: Bool) {
  (drawn, solution) = solved_sketch(seed, has_errors) else return
  found = equations.of(drawn)
  var letters =
    Map.of(found.letters, it => (it.name, meaning.value_of(solution.example, it.amount)))
  letters["?"] = solution.answer
  for it in found.list {
    expect_true(equation_text(it.left, it.right, drawn.notation), letters)
  }

  for line in to_answer(found, solution.answer, drawn.notation) {
    if line.strip_prefix("So ").map(rest => rest.trim_suffix(".")) is some(last) {
      expect_true(last, letters)
    } else if line.strip_prefix("Put ") is some(rest) {
      for known in rest.cut_text(" into ").0.replace(" and ", ", ").split_text(", ") {
        expect_true(known, letters)
      }
    } else if not line.starts_with("From ") {
      expect_true(line.trim(), letters)
    }
  }
}
