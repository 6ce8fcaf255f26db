import ./solver

fn complaint(text: Str) -> Text {
  _ = read(text, reader.read(text)) catch e { return "{e}" }
  "no complaint"
}

// The first variant of this picture has $57 and $1069.
const sam = "[ $50 |###|## ? ##] } $1200"

fn first_retelling(text: Str) -> List<Text> {
  drawn = reader.read(text)
  :one_answer(solution) = solver.solve(drawn) else panic("it has an answer")
  read(text, drawn).retold(drawn, variants.make(drawn, solution, 1, 4)[0])
}

test "a number in braces stands for the labels of that value, however it's spelled" {
  spelling = each("1200", "1,200", "1200.00", "2400/2")
  expect first_retelling("> $\{{spelling}}, less \{50}\{50}\n{sam}") == ["$1069, less 5757"]
}

test "a line loses its > and outer spaces, and nothing else" {
  lines = ["\u{feff}>One  \t[ 2 | ? ] // 小明! ", sam, "// 50", " \u{3000}>", "\t> > 7.5.\u{a0}"]
  expect first_retelling(lines.join("\r\n")) == ["One  \t[ 2 | ? ] // 小明!", "", "> 7.5."]
}

test "an unmatched brace is pointed to" {
  expect complaint("{sam}\n  > He had \{50") == "line 2, column 12: this \{ has no }"
  expect complaint("> \{50}} left\n{sam}") == "line 1, column 7: this } has no \{"
  expect complaint(">\t小明 \{\n> 50}\n{sam}") == "line 1, column 8: this \{ has no }"
}

test "braces hold only a label's number" {
  inside = each("?", "", "575", "$50", "50 kg", " 50 ", "50!", "fifty", "\{50}", "-50", "12,00")
  expect complaint("> A \{{inside}}\n{sam}") == "line 1, column 5: {brace_advice}"
}

test "a label's number outside braces is refused" {
  (before, run, after) = each(
    (" ", "50", ""),
    ("$", "1,200", "."),
    ("x", "50.00", "th"),
    ("-", "100/2", ", 3"),
    (".", "50", "...3"),
  )

  expect complaint(">3 {before}{run}{after}\n{sam}")
    .starts_with("line 1, column 5: {run} is a label")
}

test "a run of digits is taken whole" {
  run = each("150", "500", "50.5", "2.50", "50/3", "1,200,000", "1/50/2027", "50,1200", "50/0")
  expect first_retelling("> {run}.\n{sam}") == ["{run}."]
}

test "for the picture, a line of the story is a comment" {
  expect reader.read("A [ 5 ]\n > B [ ? ] } \{\nC [ ? ]") == reader.read("A [ 5 ]\n//\nC [ ? ]")
}

test "the story can't swallow what an editor shows as the next line" {
  line_break = each("\r", "\u{b}", "\u{c}", "\u{85}", "\u{2028}", "\u{2029}")
  expect complaint("> Two bars{line_break}A [ 5 ]\nB [ ? ]")
    == "line 1, column 11: there's an invisible character here"
}

test "a name may still begin with a character that is built on >" {
  expect reader.read(">\u{338} [ ? ]").bars[0].name == "≯"
}

test "a held number needs no braces, but may have them" {
  expect first_retelling("> 1,200 or \{1,200}\n{sam}!") == ["1,200 or 1200"]
  expect complaint("> 1,200 less 50\n{sam}!").starts_with("line 1, column 14: 50 is a label")
}
