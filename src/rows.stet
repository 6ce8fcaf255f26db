// Reads what is drawn on one line of a picture.
import unicode
import ./cells { Cell, find, mistake, text_of, trim }
import ./labels { Label }

// What lies between two edges, which are given as columns.
pub data Piece { from: Int, to: Int, fill: Text? = none, label: Label? = none }

// This line's share of a brace at the side. It's a }, or a : where the brace passes a bar by.
pub data SideMark { column: Int, is_counted: Bool, label: Label? }

// A line with no bar has no parts.
pub data Row {
  line: Int,
  name: Text = "",
  parts: List<Piece> = [],
  braces: List<Piece> = [],
  side_marks: List<SideMark> = [],
}

pub fn read(line: Int, text: Str) -> Row {
  var row = Row { line }

  // Any kind of space may come first, or a name could begin with // and be redrawn as a comment.
  if unicode.trim(text).starts_with("//") { return row }

  drawn = cells.split(line, text)
  var at = 0
  if find(drawn, 0, ["["]) is some(open) {
    if find(drawn[..open], 0, ["]", "|", "\{", "}", "<", ">", "?"]) is some(mark) {
      fail mistake(line, drawn[mark], "only a name can come before a bar")
    }

    close = find(drawn, open, ["]"]) else fail mistake(line, drawn[open], "this bar has no ]")
    row.name = text_of(drawn[..open])
    row.parts = divide(line, drawn[open..close + 1]).map(piece => read_part(line, piece))
    at = close + 1
  }

  while at < drawn.size {
    at = match drawn[at].text {
      " " => at + 1
      "\{" => row.read_braces(drawn, at, "}")
      "<" => row.read_braces(drawn, at, ">")
      "}" | ":" => row.read_side_mark(drawn, at)
      "[" => fail mistake(line, drawn[at], "a line can hold only one bar, so divide it with |")
      else => fail mistake(line, drawn[at], stray_advice)
    }
  }

  row
}

const stray_advice = "expected a bar [###|###], a brace \{-- 12 --} or a total } 12. A comment needs its own line, after //"

// Reads a brace, which | may divide into several, and returns the index of the cell after it.
fn Row.read_braces(edit self, drawn: [Cell], open: Size, closer: Str) -> Int {
  close =
    find(drawn, open, [closer]) else fail mistake(@line, drawn[open], "this brace has no {closer}")

  for piece in divide(@line, drawn[open..close + 1]) {
    written = trim(piece[1..piece.size - 1], "-")
    if text_of(written).is_empty() { fail mistake(@line, piece[0], "this brace has no label") }
    label = read_label(@line, written, brace_advice)
    @braces.push(Piece { from: piece[0].column, to: piece[piece.size - 1].column, label })
  }

  // A brace that touches the end of its line's bar starts from that edge.
  if open > 0 and drawn[open - 1].text == "]" { @braces[0].from = drawn[open - 1].column }
  close + 1
}

const brace_advice = "a brace's label is a number or a ?"

// Returns the index of the cell after the mark and its label.
fn Row.read_side_mark(edit self, drawn: [Cell], at: Size) -> Int {
  var mark = SideMark { column: drawn[at].column, is_counted: drawn[at].text == "}", label: none }
  end = find(drawn, at + 1, ["}", ":"]) else drawn.size
  written = drawn[at + 1..end]
  if not text_of(written).is_empty() {
    if not mark.is_counted {
      fail mistake(@line, drawn[at], "a total's label goes after a }")
    }

    mark.label = read_label(@line, written, brace_advice)
  }

  @side_marks.push(mark)
  end
}

// Splits at each |. A piece includes the edges on both of its sides.
fn divide(line: Int, whole: [Cell]) -> List<[Cell]> {
  var pieces = List<[Cell]>(), start = 0
  while start < whole.size - 1 {
    end = find(whole, start + 1, ["|"]) else whole.size - 1
    if end == start + 1 {
      fail mistake(line, whole[end], "two edges need room between them")
    }

    pieces.push(whole[start..end + 1])
    start = end
  }

  pieces
}

fn read_part(line: Int, piece: [Cell]) -> Piece {
  var part = Piece { from: piece[0].column, to: piece[piece.size - 1].column }
  inside = trim(piece[1..piece.size - 1], " ")
  first = inside.first() else return part

  // A fill has to be on both sides of a label, so that neither "-5" nor "5 m" is read as filled.
  if can_fill(first.text) and inside[inside.size - 1].text == first.text {
    part.fill = first.text
    if inside.any(cell => cell.text != first.text and cell.text != " ") {
      part.label = read_label(line, trim(inside, first.text), part_advice)
    }
  } else {
    part.label = read_label(line, inside, part_advice)
  }

  part
}

const part_advice = "a part holds a fill, a label or both, as in [####], [ 12 ] and [## ? ##]"

// A few characters, such as half of a flag, join up when they're repeated, and couldn't be redrawn.
fn can_fill(text: Str) -> Bool {
  if unicode.grapheme_count(text.repeat(2)) != 2 { return false }
  first = text.char_list()[0]
  first is not '?' | '['
    and unicode.category(first) is not :decimal_number | :letter_number | :other_number
}

// `written` has something other than spaces.
fn read_label(line: Int, written: [Cell], advice: Str) -> Label {
  start = trim(written, " ")[0]
  text = text_of(written)
  label = labels.read(text) else fail mistake(line, start, "can't read \"{text}\": {advice}")
  if label.number is some(number) and number.sign() == 0 {
    fail mistake(line, start, "an amount has to be more than 0")
  }

  label
}
