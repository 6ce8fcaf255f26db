import random
import tasks
import ./fraction { Fraction }
import ./reader
import ./sketches { sketch }
import ./solver

fn report_on(text: Str) -> Text {
  drawn = reader.read(text)
  verdict = solver.solve(drawn)
  made = variants.for_verdict(drawn, verdict, 2, 1)
  sections(drawn, story.read(text, drawn), verdict, made).join("\n\n")
}

test "widths change nothing in the report" (seed: Int, has_errors: Bool, a: Int, b: Int) {
  drawn = sketch(seed, has_errors)
  expect report_on(drawn.typed(a)) == report_on(drawn.typed(b))
}

// Holds each label of a sketch that has room for the mark, with a chance of one in three.
fn with_holds(typed: Str, seed: Int) -> Text {
  var rng = random.new(seed), marked = copy typed.bytes
  for at in 5..typed.size - 1 {
    is_label_end = typed[at - 1].is_digit() and typed[at - 2] != 'r' and typed[at] is ' ' | '-'
    if is_label_end and rng.below(3) == 0 { marked[at] = '!' }
  }

  marked.into_text() else panic("only ASCII was replaced")
}

test "a story and held labels change only the variants" (seed: Int, has_errors: Bool) {
  typed = sketch(seed, has_errors).typed(0)
  plain = report_on("//\n{typed}")
  told = report_on("> A story\n{with_holds(typed, seed)}")
  expect told.cut_text("\n\nVariant ").0 == plain.cut_text("\n\nVariant ").0
}

test "a true picture gets its hidden answer, or none for lack of information" {
  var answered = 0
  for seed in 0..1000 {
    drawn = sketch(seed)
    match solver.solve(reader.read(drawn.typed(seed))) {
      :one_answer(solution) => {
        expect solution.answer == Fraction.from_int(drawn.answer)
        answered += 1
      }
      verdict => expect verdict is :too_little(_)
    }
  }

  expect 300 < answered < 900
}

test "the scale drawing says so just when it had to pick some sizes" {
  expect report_on("[    | 7 | 5 ]\n[    ]<--?--->").contains("leaves some sizes open")
  expect not report_on("[ 3  | 7 | 5 ]\n[    ]<--?--->").contains("leaves some sizes open")
}

table Mark | text: Str {
  space    | " "
  open     | "["
  close    | "]"
  edge     | "|"
  fill     | "#"
  question | "?"
  digit    | "7"
  left     | "<"
  right    | ">"
  brace    | "\{"
  total    | "}"
  skip     | ":"
  dash     | "-"
  point    | "."
  hold     | "!"
  slash    | "/"
  wide     | "🍎"
  accent   | "\u{301}"
  new_line | "\n"
  nothing  | ""
}

test "a mistyped picture is reported on or refused" (typos: List<(u8, Mark)>) {
  lines = ["A [###|#####|###] }", "B [=====]<--36--> } 108", "  \{-?-|--24-}"]
  var typed = lines.join("\n").char_list().map(c => "{c}")
  for (at, mark) in typos.first_items(4) { typed[Int(at) % typed.size] = mark.text }
  _ = tasks.isolated(limits: tasks.Limits { cpu: :total(5s), memory: 1 << 28 }, () => {
    report_on(typed.join("")) catch _ { "" }
  })
}
