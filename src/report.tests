import tasks
import ./fraction { Fraction }
import ./reader
import ./sketches { sketch }
import ./solver

fn report_on(text: Str) -> Text {
  drawn = reader.read(text)
  verdict = solver.solve(drawn)
  made = variants.for_verdict(drawn, verdict, 2, 1)
  sections(drawn, story.read(text, drawn), verdict, made).join("\n\n")
}

test "widths change nothing in the report" (seed: Int, has_errors: Bool, a: Int, b: Int) {
  drawn = sketch(seed, has_errors)
  expect report_on(drawn.typed(a)) == report_on(drawn.typed(b))
}

test "a true picture gets its hidden answer, or none for lack of information" {
  var answered = 0
  for seed in 0..1000 {
    drawn = sketch(seed)
    match solver.solve(reader.read(drawn.typed(seed))) {
      :one_answer(solution) => {
        expect solution.answer == Fraction.from_int(drawn.answer)
        answered += 1
      }
      verdict => expect verdict is :too_little(_)
    }
  }

  expect 300 < answered < 900
}

test "the scale drawing says so just when it had to pick some sizes" {
  expect report_on("[    | 7 | 5 ]\n[    ]<--?--->").contains("leaves some sizes open")
  expect not report_on("[ 3  | 7 | 5 ]\n[    ]<--?--->").contains("leaves some sizes open")
}

table Mark | text: Str {
  space    | " "
  open     | "["
  close    | "]"
  edge     | "|"
  fill     | "#"
  question | "?"
  digit    | "7"
  left     | "<"
  right    | ">"
  brace    | "\{"
  total    | "}"
  skip     | ":"
  dash     | "-"
  point    | "."
  slash    | "/"
  wide     | "🍎"
  accent   | "\u{301}"
  new_line | "\n"
  nothing  | ""
}

test "a mistyped picture is reported on or refused" (typos: List<(u8, Mark)>) {
  lines = ["A [###|#####|###] }", "B [=====]<--36--> } 108", "  \{-?-|--24-}"]
  var typed = lines.join("\n").char_list().map(c => "{c}")
  for (at, mark) in typos.first_items(4) { typed[Int(at) % typed.size] = mark.text }
  _ = tasks.isolated(limits: tasks.Limits { cpu: :total(5s), memory: 1 << 28 }, () => {
    report_on(typed.join("")) catch _ { "" }
  })
}
