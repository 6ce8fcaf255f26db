import ./algebra
import ./reader

fn written(lines: [Str]) -> Text {
  drawn = reader.read(lines.join("\n"))
  found = of(drawn)
  texts = found.list.map(
    it => "{algebra.write(it.left, drawn.notation)} = {algebra.write(it.right, drawn.notation)}"
  )
  question = if found.question is some(terms) {
    algebra.write(terms, drawn.notation)
  } else {
    "unconnected"
  }

  (texts + ["? = {question}"]).join("; ")
}

test "a total adds up each bar" {
  expect written(["[##|##|##]    }", "[##| ? | 12 ] } 120"]) == "3a + a + b + 12 = 120; ? = b"
}

test "aligned edges give an equation, unless it says nothing" {
  expect written(["[###|###|###]", "[ ? ]", "[     |  12 ]"]) == "a = b; 3a = c + 12; ? = b"
  expect written(["[##|##]", "[##|##]", "<--?-->"]) == "? = 2a"
}

test "a brace is read along the nearest bar, or else across bars" {
  expect written(["[###|###]", "[   ?   ]", "<---8--->"]) == "2a = b; b = 8; ? = b"
  expect written(["[###|###|###]", "[ ?   ]<-12->"]) == "3a - b = 12; ? = b"
}

test "a numbered brace can be what connects two bars" {
  expect written(["[ 5 ]<-3->", "         [ 4 ]", "<-----?------>"]) == "? = 5 + 3 + 4"
  expect written(["[ 5 ]<-?->", "         [ 4 ]"]) == "? = unconnected"
}

test "a fill that is a letter goes by it" {
  expect written(["[##|aa 3 aa|xx|oo] } ?"]) == "a = 3; ? = b + a + x + c"
}

test "letters don't run out" { expect written(["[{" |".repeat(24)} ? ]"]) == "? = b_2" }
