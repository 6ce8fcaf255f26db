// Reads what is drawn on one line of a picture.
import unicode
import ./cells { Cell, find, mistake, text_of, trim }
import ./labels { Label }

// What lies between two edges, which are given as columns.
pub data Piece { from: Int, to: Int, fill: Text? = none, label: Label? = none }

// A line with no bar has no parts.
pub data Row { line: Int, name: Text = "", parts: List<Piece> = [] }

pub fn read(line: Int, text: Str) -> Row {
  var row = Row { line }
  if text.trim().starts_with("//") { return row }

  drawn = cells.split(line, text)
  var at = 0
  if find(drawn, 0, ["["]) is some(open) {
    if find(drawn[..open], 0, ["]", "|", "\{", "}", "<", ">", "?"]) is some(mark) {
      fail mistake(line, drawn[mark], "only a name can come before a bar")
    }

    close = find(drawn, open, ["]"]) else fail mistake(line, drawn[open], "this bar has no ]")
    row.name = text_of(drawn[..open])
    row.parts = divide(line, drawn[open..close + 1]).map(piece => read_part(line, piece))
    at = close + 1
  }

  for cell in drawn[at..] {
    if cell.text != " " { fail mistake(line, cell, stray_advice(cell.text)) }
  }

  row
}

table stray_advice(text: Str) -> Str {
  "["  => "a line can hold only one bar, whose parts are divided by |"
  else => "expected a bar such as [###|###], or a comment that begins with //"
}

// Splits at each |. A piece includes the edges on both of its sides.
fn divide(line: Int, whole: [Cell]) -> List<[Cell]> {
  var pieces = List<[Cell]>(), start = 0
  while start < whole.size - 1 {
    end = find(whole, start + 1, ["|"]) else whole.size - 1
    if end == start + 1 {
      fail mistake(line, whole[end], "two edges need room between them")
    }

    pieces.push(whole[start..end + 1])
    start = end
  }

  pieces
}

fn read_part(line: Int, piece: [Cell]) -> Piece {
  var part = Piece { from: piece[0].column, to: piece[piece.size - 1].column }
  inside = trim(piece[1..piece.size - 1], " ")
  first = inside.first() else return part

  // A fill has to be on both sides of a label, so that neither "-5" nor "5 m" is read as filled.
  if can_fill(first.text) and inside[inside.size - 1].text == first.text {
    part.fill = first.text
    if inside.any(cell => cell.text != first.text and cell.text != " ") {
      part.label = read_label(line, trim(inside, first.text), part_advice)
    }
  } else {
    part.label = read_label(line, inside, part_advice)
  }

  part
}

const part_advice = "a part holds a fill, a label or both, as in [####], [ 12 ] and [## ? ##]"

fn can_fill(text: Str) -> Bool {
  first = text.char_list()[0]
  first is not '?' | '['
    and unicode.category(first) is not :decimal_number | :letter_number | :other_number
}

// `written` has something other than spaces.
fn read_label(line: Int, written: [Cell], advice: Str) -> Label {
  start = trim(written, " ")[0]
  text = text_of(written)
  label = labels.read(text) else fail mistake(line, start, "can't read \"{text}\": {advice}")
  if label.number is some(number) and number.sign() == 0 {
    fail mistake(line, start, "an amount has to be more than 0")
  }

  label
}
