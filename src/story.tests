import ./helpers { solved }

fn complaint(text: Str) -> Text {
  _ = read(text, reader.read(text)) catch e { return "{e}" }
  "no complaint"
}

// The first variant of this picture has $57 and $1069.
const sam = "[ $50 |###|## ? ##] } $1200"

fn first_retelling(text: Str) -> List<Text> {
  (drawn, solution) = solved(text)
  read(text, drawn).retold(drawn, variants.make(drawn, solution, 1, 4)[0])
}

test "a number in braces stands for the labels of that value, however it's spelled" {
  spelling = each("1200", "1,200", "1200.00", "2400/2")
  expect first_retelling("> $\{{spelling}}, less \{50}\{50}\n{sam}") == ["$1069, less 5757"]
}

test "a line loses its > and outer spaces, and nothing else" {
  lines = ["\u{feff}>One  \t[ 2 | ? ] // 小明! ", sam, "// 50", " \u{3000}>", "\t> > 7.5.\u{a0}"]
  expect first_retelling(lines.join("\r\n")) == ["One  \t[ 2 | ? ] // 小明!", "", "> 7.5."]
}

test "an unmatched brace is pointed to" {
  expect complaint("{sam}\n  > He had \{50") == "line 2, column 12: this \{ has no }"
  expect complaint("> \{50}} left\n{sam}") == "line 1, column 7: this } has no \{"
  expect complaint(">\t小明 \{\n> 50}\n{sam}") == "line 1, column 8: this \{ has no }"
}

test "braces hold only a label's number" {
  inside = each("?", "", "575", "$50", "50 kg", " 50 ", "50!", "fifty", "\{50}", "-50", "12,00")
  expect complaint("> A \{{inside}}\n{sam}") == "line 1, column 5: {brace_advice}"
}

test "a label's number outside braces is refused" {
  (before, run, after) = each(
    (" ", "50", ""),
    ("$", "1,200", "."),
    ("x", "50.00", "th"),
    ("-", "100/2", ", 3"),
    (".", "50", "...3"),
  )

  expect complaint(">3 {before}{run}{after}\n{sam}")
    .starts_with("line 1, column 5: {run} is a label")
}

test "a run of digits is taken whole" {
  run = each("150", "500", "50.5", "2.50", "50/3", "1,200,000", "1/50/2027", "50,1200", "50/0")
  expect first_retelling("> {run}.\n{sam}") == ["{run}."]
}

test "for the picture, a line of the story is a comment" {
  expect reader.read("A [ 5 ]\n > B [ ? ] } \{\nC [ ? ]") == reader.read("A [ 5 ]\n//\nC [ ? ]")
}

test "the story can't swallow what an editor shows as the next line" {
  line_break = each("\r", "\u{b}", "\u{c}", "\u{85}", "\u{2028}", "\u{2029}")
  expect complaint("> Two bars{line_break}A [ 5 ]\nB [ ? ]")
    == "line 1, column 11: there's an invisible character here"
}

test "a name may still begin with a character that is built on >" {
  expect reader.read(">\u{338} [ ? ]").bars[0].name == "≯"
}

test "a held number needs no braces, but may have them" {
  expect first_retelling("> 1,200 or \{1,200}\n{sam}!") == ["1,200 or 1200"]
  expect complaint("> 1,200 less 50\n{sam}!").starts_with("line 1, column 14: 50 is a label")
}

type Whole = Int where 1 <= it <= 99_999_999

// Returns each way that a teacher might spell a number in the story but not in a label, with a
// label of that value.
fn spellings(whole: Int, space: Str) -> List<(Text, Text)> {
  spaced = whole.with_commas().replace(",", space)
  var found: List<(Text, Text)> = [(".{whole}", "0.{whole}")]
  if whole >= 1000 {
    found.append([(spaced, "{whole}"), ("{spaced}.25", "{whole}.25")])
  }

  for (fraction_char, above, below) in [
    ("½", 1, 2),
    ("¾", 3, 4),
    ("⅔", 2, 3),
    ("⅒", 1, 10),
    ("⅞", 7, 8),
  ] {
    found.push((fraction_char, "{above}/{below}"))
    for before in ["{whole}", whole.with_commas(), spaced] {
      for after in ["{fraction_char}", "{space}{fraction_char}", "{space}{above}/{below}"] {
        found.push(("{before}{after}", "{whole * below + above}/{below}"))
      }
    }
  }

  found
}

test "however a label's number is spelled, it's refused, and no other number is" (whole: Whole) {
  space = each(" ", "\u{a0}", "\u{202f}", "\u{2009}")
  for (spelled, label) in spellings(whole, space) {
    for (before, after) in [("", ""), ("It's $", "."), ("小 (", " m), 7/0")] {
      line = "> {before}{spelled}{after}"
      column = unicode.display_width("> {before}") + 1
      expect complaint("{line}\n[ {label} | ? ]")
        .starts_with("line 1, column {column}: {spelled} is a label")
      expect complaint("{line}\n[ 1/7 | ? ]") == "no complaint"
      expect complaint("> \{{spelled}}\n[ {label} | ? ]") == "line 1, column 3: {brace_advice}"
    }
  }
}

test "the digits in such a spelling are still checked, and so are its whole and its fraction" {
  (spelled, label, column) = each(
    ("1 1/2", "1", 3),
    ("1 1/2", "0.5", 5),
    ("1½", "1", 3),
    ("1½", "0.5", 4),
    (".5", "5", 4),
    ("1 200", "200", 5),
    ("1 200 ½", "1200", 3),
    ("2027 1 200", "1200", 8),
    ("1 200 5000", "1200", 3),
    ("end.1 200", "1200", 7),
  )

  expect complaint("> {spelled}\n[ {label} | ? ]").starts_with("line 1, column {column}: ")
}

test "what only looks like such a spelling is left alone" {
  (label, texts) = each(
    (
      "0.5",
      ["a.5", "é.5", "e\u{301}.5", "小.5", "है.5", "7.5", "...5", ". 5", ".5.3", ".5/2", "⅟"][..],
    ),
    (
      "1200",
      ["1  200", "1\t200", "1 20 0", "12 00", "01 200", "1 200 000", "3 001 200", ".1 200"][..],
    ),
    ("1200", ["1 200.5", "1 200,300", "0.1 200", "1 2000"][..]),
    ("1.5", ["1  1/2", "1, 1/2", "1 1/2/2027", "1.0 1/2", "2/2 ½", "1 0.5", ".1 ½", "11½"][..]),
  )

  for text in texts {
    expect complaint("> {text}\n[ {label} | ? ]") == "no complaint"
  }
}

test "the first mistake in a line is the one that is pointed to" {
  expect complaint("> or .5 }\n[ 0.5 | ? ]").starts_with("line 1, column 6: .5 is a label")
  expect complaint("> or } .5\n[ 0.5 | ? ]").starts_with("line 1, column 6: this }")
}
