import ./helpers { equal_parts, solution_of, solved, solved_sketch }
import ./sketches { sketch }
import ./solver

fn redrawn(lines: [Str]) -> Text {
  (drawn, solution) = solved(lines.join("\n"))
  draw_lines(drawn, scale_columns(drawn, solution.example)).join("\n")
}

test "parts get widths in proportion" {
  expect redrawn(["Ann [#|#|#]   }", "              } 120", "Bo  [# ? #  ] }"])
    == [
      `Ann [#########|#########|#########]  }`,
      `                                     } 120`,
      `Bo  [### ? ###]                      }`,
    ].join("\n")
}

test "edges that meet only because of the numbers are kept apart" {
  expect redrawn(["[#|#|#|#]", "[60  | ?]", "<--120-->"])
    == [
      `[##############|##############|##############|##############]`,
      `[              60              |             ?              ]`,
      `{--------------------------- 120 ---------------------------}`,
    ].join("\n")
}

test "edges that the fills make equal are lined up, and braces share a line if they fit" {
  expect redrawn(["[#####|#####|#####]", "[####]", "[  20 ]<-20-|--?-->", `{-20--}     {-20--}`])
    == [
      `[#########|#########|#########]`,
      `[#########]`,
      `[   20    ]<-- 20 --|--- ? --->`,
      `{-- 20 ---}         {-- 20 ---}`,
    ].join("\n")
}

test "an edge isn't drawn under an arrow's tip, even if it was typed there" {
  [top, bottom] = redrawn(["[ 20 ]<--?-->", "[ 5|15| 12  ]"]).lines() else panic("two lines")
  tip = top.find('<') else panic("there's an arrow")
  expect top[tip - 1] == ']' and bottom[tip] == ' '
}

test "totals pass bars by, and share a column if they're apart" {
  lines = ["A [##]   } 10  }", "               }", "B [===]  } 20  :", "C [ ?  ]       } 40"]
  expect redrawn(lines)
    == [
      `A [#########]                      } 10  }`,
      `                                         } 40`,
      `B [===================]            } 20  :`,
      `C [              ?              ]        }`,
    ].join("\n")
}

test "a part that is far too thin still has room for its label" {
  huge = "1" + "0".repeat(400)
  expect redrawn(["[# 1 #|##| ? ] } {huge}"]).starts_with("[# 1 #|#####|  ")
}

test "a label that widens some parts doesn't leave an equal amount far thinner" {
  drawn = redrawn([
    "Cost [# $1.50 #|#|#|#|#|#|#|#|#|#]<------------- ? ------------>",
    "Paid [                           $30                           ]",
  ])

  // Both are $15.
  (cost, some(change)) = drawn.lines()[0].cut(']') else panic("there's a bar")
  expect change.size * 3 >= (cost.size - "Cost ".size) * 2
}

type PartCount = Int where 1 <= it <= 12
type PartSize = Int where 1 <= it <= 5000

// Some parts of one size, side by side.
data Run { count: PartCount, size: PartSize }

test "every edge is drawn within a tenth of the width of its true place" (
  known: List<Run>,
  asked: Run,
  is_gap: Bool,
) {
  unit = each("", " stickers")
  var parts = List<Text>(), places: List<Int> = [0]
  for at, run in known.first_items(4) + [asked] {
    parts.push(equal_parts(["#", "=", "x", "o", "+"][at], "{run.size}{unit}", run.count))
    for _ in 0..run.count { places.push(places[places.size - 1] + run.size) }
  }

  // What is asked for is the last run's parts, or else a brace across the gap where they would be.
  total = places[places.size - 1]
  _ = parts.pop()
  var top = "[{(parts + [equal_parts("*", "?".pad_end(12), asked.count)]).join("|")}]"
  if is_gap and not parts.is_empty() {
    top = "[{parts.join("|")}]<----- ? ----->"
    places.remove_range(places.size - asked.count, places.size - 1)
  }

  bottom = "[" + "{total}{unit}".pad_end(top.size - 2) + "]"
  line = redrawn([top, bottom]).lines()[0]
  columns = List.filled_by(line.size, at => at).filter(at => line[at] is '[' | '|' | ']' | '>')
  expect columns.size == places.size
  width = line.size - 1
  for at, column in columns {
    expect 10 * (column * total - places[at] * width).abs() <= width * total
  }
}

test "the drawing that is read back is the indented one" {
  (drawn, solution) = solved("[ 5 ]\n\n[ ? ]")
  [top, gap, bottom] = draw(drawn, solution.example).text.lines() else panic("three lines")
  expect top.starts_with("  [ ") and gap == "" and bottom.starts_with("  [ ")
}

// Says what the picture gives for each of its amounts, if that one is asked for.
fn findings(drawn: Picture) -> List<Text> {
  List.filled_by(drawn.amounts.size, question => match solver.solve(Picture { ..drawn, question }) {
    :one_answer(solution) => solution.answer.ratio_text()
    :too_little(_) => "open"
    else => "impossible"
  })
}

// Totals are read in the order that they're drawn, which a redrawing may change.
fn read_in_order(text: Str) -> Picture {
  drawn = reader.read(text)
  order = List.filled_by(drawn.amounts.size, at => Size(at)).sorted_by(at => {
    :total(bars) = drawn.amounts[at].place else return ("", false)
    (bars.map(bar => bar.name).join(""), at == drawn.question)
  })

  question = order.find(drawn.question) else panic("it's in the list")
  Picture { ..drawn, amounts: order.map(at => drawn.amounts[at]), question }
}

test "a redrawn picture says what the original said" (seed: Int, erased: u8) {
  var original = read_in_order(sketch(seed).typed(0))
  solution = solution_of(original) else return
  is_even = each(false, true)
  drawing = if is_even { draw_evenly(original, original) } else { draw(original, solution.example) }
  var again = read_in_order(drawing.text)
  expect again.question == original.question
  expect again.bars.map(bar => bar.name) == original.bars.map(bar => bar.name)
  expect again.amounts.map(it => (it.fill, it.number))
    == original.amounts.map(it => (it.fill, it.number))
  expect findings(again) == findings(original)

  // An edge that was lined up by mistake would make up for a missing label.
  at = Int(erased) % original.amounts.size
  if original.amounts.count(it => it.number == original.amounts[at].number) > 1 { return }
  original.amounts[at].number = none
  again.amounts[at].number = none
  expect findings(again) == findings(original)
}

test "even parts with one fill differ by a column at most" (seed: Int) {
  (typed, _) = solved_sketch(seed) else return
  expect looks.fills_are_even(reader.read_rows(draw_evenly(typed, typed).text))
}

// Characters that join up, take two columns, change under NFC or are also part of the notation.
const awkward = [
  "",
  " ",
  "#",
  "-",
  "$",
  "m",
  "/",
  "//",
  ":",
  ">",
  "\u{a0}",
  "\u{301}",
  "\u{338}",
  "\u{600}",
  "\u{93e}",
  "\u{d4e}",
  "\u{e33}",
  "\u{1100}",
  "\u{1161}",
  "\u{212b}",
  "\u{200d}",
  "\u{fe0f}",
  "\u{1f3fb}",
  "小",
  "🍎",
  "🇫🇷",
]

test "an awkward name, fill or unit is refused, or else is redrawn" {
  var redrawn_count = 0
  for first in awkward {
    for second in awkward {
      odd = "{first}{second}"
      for text in ["{odd} [ 5 | ? ] } 9", "[{odd}|{odd} ? {odd}] } 9", "[ 5{odd} | ? ] } 9{odd}"] {
        drawn = reader.read(text) catch _ { continue }
        solution = solution_of(drawn) else continue
        expect findings(draw(drawn, solution.example).picture) == findings(drawn)
        expect findings(draw_evenly(drawn, drawn).picture) == findings(drawn)
        redrawn_count += 1
      }
    }
  }

  expect redrawn_count > 400
}
