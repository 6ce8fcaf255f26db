// Reads what is drawn on one line of a picture.
import unicode
import ./cells { Cell, find, mistake, text_of, trim }
import ./labels { Label }

// What lies between two edges, which are given as columns.
pub data Piece { from: Int, to: Int, fill: Text? = none, label: Label? = none }

// This line's share of a brace at the side. It's a }, or a : where the brace passes a bar by.
pub data SideMark { column: Int, is_counted: Bool, label: Label? }

// A line with no bar has no parts.
pub data Row {
  line: Int,
  name: Text = "",
  parts: List<Piece> = [],
  braces: List<Piece> = [],
  side_marks: List<SideMark> = [],
}

// Each label is read from the characters that were typed for it. All else between its edges is
// padding, of which any amount will do.
pub spec fn is_typed_in(row: Row, drawn: [Cell]) -> Bool {
  (every part in row.parts { piece_is_typed_in(part, part.fill else " ", drawn) })
    and (every brace in row.braces { brace.fill is none and piece_is_typed_in(brace, "-", drawn) })
    and every mark in row.side_marks { mark_is_typed_in(mark, drawn) }
}

spec fn piece_is_typed_in(piece: Piece, padding: Str, drawn: [Cell]) -> Bool {
  any left in 0..drawn.size {
    any right in left + 1..drawn.size { is_typed_between(piece, padding, drawn, left, right) }
  }
}

spec fn is_typed_between(piece: Piece, padding: Str, drawn: [Cell], left: Int, right: Int) -> Bool {
  0 <= left < right < drawn.size
    and (piece.from == drawn[left].column
      or (left > 0 and drawn[left - 1].text == "]" and piece.from == drawn[left - 1].column))
    and piece.to == drawn[right].column
    and is_label_of(piece.label, drawn[left + 1..right], padding)
}

spec fn mark_is_typed_in(mark: SideMark, drawn: [Cell]) -> Bool {
  mark.label is none or any at in 0..drawn.size {
    any end in at + 1..=drawn.size { is_typed_after(mark, drawn, at, end) }
  }
}

spec fn is_typed_after(mark: SideMark, drawn: [Cell], at: Int, end: Int) -> Bool {
  0 <= at < end <= drawn.size
    and mark.column == drawn[at].column
    and (end == drawn.size or drawn[end].text == "}" or drawn[end].text == ":")
    and is_label_of(mark.label, drawn[at + 1..end], " ")
}

spec fn is_label_of(label: Label?, inside: [Cell], padding: Str) -> Bool {
  typed = label else return is_padding(inside, padding)
  any from in 0..=inside.size {
    any to in from..=inside.size { is_label_at(typed, inside, padding, from, to) }
  }
}

spec fn is_label_at(label: Label, inside: [Cell], padding: Str, from: Int, to: Int) -> Bool {
  0 <= from <= to <= inside.size
    and is_padding(inside[..from], padding)
    and is_padding(inside[to..], padding)
    and spells(inside[from..to], label)
}

spec fn spells(written: [Cell], label: Label) -> Bool { labels.read(text_of(written)) == label }

spec fn is_padding(cells: [Cell], padding: Str) -> Bool {
  every cell in cells { cell.text == " " or cell.text == padding }
}

pub fn read(line: Int, text: Str) -> Row {
  claim if succeeds {
    result == Row { line } or (cells.split(line, text) returns drawn and is_typed_in(result, drawn))
  }

  // The story adds nothing to the picture.
  claim if is_story(text) { succeeds and result == Row { line } }

  var row = Row { line }

  if is_comment(text) or is_story(text) { return row }

  drawn = cells.split(line, text)
  var at = 0
  if find(drawn, 0, ["["]) is some(open) {
    if find(drawn[..open], 0, ["]", "|", "\{", "}", "<", ">", "?"]) is some(mark) {
      fail mistake(line, drawn[mark], "only a name can come before a bar")
    }

    close = find(drawn, open, ["]"]) else fail mistake(line, drawn[open], "this bar has no ]")
    row.name = text_of(drawn[..open])
    for (left, right) in divide(line, drawn, open, close) {
      invariant is_typed_in(row, drawn)

      row.parts.push(read_part(line, drawn, left, right))
    }

    at = close + 1
  }

  while at < drawn.size {
    invariant is_typed_in(row, drawn)

    at = match drawn[at].text {
      " " => at + 1
      "\{" => row.read_braces(drawn, at, "}")
      "<" => row.read_braces(drawn, at, ">")
      "}" | ":" => row.read_side_mark(drawn, at)
      "[" => fail mistake(line, drawn[at], "a line can hold only one bar, so divide it with |")
      else => fail mistake(line, drawn[at], stray_advice)
    }
  }

  row
}

// Any kind of space may come first, or a name could begin with // and be redrawn as a comment.
fn is_comment(text: Str) -> Bool {
  written = unicode.trim(text)
  written.starts_with("//") and is_one_line(written)
}

pub fn is_story(text: Str) -> Bool {
  written = unicode.trim(text)
  unicode.first_graphemes(written, 1) == ">" and is_one_line(written)
}

// A line that an editor would break in two isn't skipped, and is refused when it's split into
// cells.
fn is_one_line(text: Str) -> Bool {
  not text.char_list().any(c => c is '\n'..='\r' | '\u{85}' | '\u{2028}' | '\u{2029}')
}

const stray_advice = "expected a bar [###|###], a brace \{-- 12 --} or a total } 12. A comment needs its own line, after //"

// Reads a brace, which | may divide into several, and returns the index of the cell after it.
fn Row.read_braces(edit self, drawn: [Cell], open: Size, closer: Str) -> Int {
  claim if succeeds and is_typed_in(old self, drawn) { is_typed_in(self, drawn) }

  close =
    find(drawn, open, [closer]) else fail mistake(@line, drawn[open], "this brace has no {closer}")

  for (left, right) in divide(@line, drawn, open, close) {
    @braces.push(read_brace(@line, drawn, left, right))
  }

  close + 1
}

fn read_brace(line: Int, drawn: [Cell], left: Size, right: Size) -> Piece {
  claim if succeeds {
    result.fill is none and is_typed_between(result, "-", drawn, left, right)
  }

  between = drawn[left + 1..right]
  written = trim(between, "-")
  if text_of(written).is_empty() { fail mistake(line, drawn[left], "this brace has no label") }
  label = read_label(line, written, brace_advice)
  spec from = cells.leading(between, "-")
  prove is_label_at(label, between, "-", from, from + written.size)

  // A brace that touches the end of its line's bar starts from that edge.
  start = if left > 0 and drawn[left - 1].text == "]" { left - 1 } else { left }
  Piece { from: drawn[start].column, to: drawn[right].column, label }
}

const brace_advice = "a brace's label is a number or a ?"

// Returns the index of the cell after the mark and its label.
fn Row.read_side_mark(edit self, drawn: [Cell], at: Size) -> Int {
  claim if succeeds and is_typed_in(old self, drawn) { is_typed_in(self, drawn) }

  var mark = SideMark { column: drawn[at].column, is_counted: drawn[at].text == "}", label: none }
  end = find(drawn, at + 1, ["}", ":"]) else drawn.size
  written = drawn[at + 1..end]
  if not text_of(written).is_empty() {
    if not mark.is_counted {
      fail mistake(@line, drawn[at], "a total's label goes after a }")
    }

    label = read_label(@line, written, brace_advice)
    prove is_label_at(label, written, " ", 0, written.size)
    mark.label = label
  }

  @side_marks.push(mark)
  end
}

// Splits the cells from `open` to `close` at each |, and returns the indexes of each piece's edges.
fn divide(line: Int, drawn: [Cell], open: Size, close: Size) -> List<(Size, Size)> {
  var pieces = List<(Size, Size)>(), start = open
  while start < close {
    end = Size(find(drawn[..close], start + 1, ["|"]) else close)
    if end == start + 1 {
      fail mistake(line, drawn[end], "two edges need room between them")
    }

    pieces.push((start, end))
    start = end
  }

  pieces
}

fn read_part(line: Int, drawn: [Cell], left: Size, right: Size) -> Piece {
  claim if succeeds {
    is_typed_between(result, result.fill else " ", drawn, left, right)
  }

  var part = Piece { from: drawn[left].column, to: drawn[right].column }
  between = drawn[left + 1..right]
  if between.first_where(cell => looks_like_divider(cell.text)) is some(cell) {
    fail mistake(line, cell, "{cell.text} doesn't divide a bar, so type |")
  }

  inside = trim(between, " ")
  spec start = cells.leading(between, " ")
  first = inside.first() else return part

  // A fill has to be on both sides of a label, so that neither "-5" nor "5 m" is read as filled.
  if can_fill(first.text) and inside[inside.size - 1].text == first.text {
    part.fill = first.text
    if inside.any(cell => cell.text != first.text and cell.text != " ") {
      written = trim(inside, first.text)
      label = read_label(line, written, part_advice)
      spec from = start + cells.leading(inside, first.text)
      prove is_label_at(label, between, first.text, from, from + written.size)
      part.label = label
    }
  } else {
    label = read_label(line, inside, part_advice)
    prove is_label_at(label, between, " ", start, start + inside.size)
    part.label = label
  }

  part
}

const part_advice = "a part holds a fill, a label or both, as in [####], [ 12 ] and [## ? ##]"

const divider_lookalikes = "│┃║┆┇┊┋╎╏▏▕¦｜∣‖ǀ"

// As a fill, one of these would make a single part of what a person sees as several.
fn looks_like_divider(text: Str) -> Bool {
  not text.is_ascii() and text.char_list().any(c => divider_lookalikes.contains("{c}"))
}

fn can_fill(text: Str) -> Bool {
  // A few characters, such as half of a flag, join up when they're repeated, and can't be redrawn.
  if unicode.grapheme_count(text.repeat(2)) != 2 { return false }

  // A letter with a joiner on it would look like another fill, and not be equal to it.
  if cells.has_unseen_mark(text) { return false }
  first = text.char_list()[0]
  first is not '?' | '['
    and unicode.category(first) is not :decimal_number | :letter_number | :other_number
}

// `written` has something other than spaces.
fn read_label(line: Int, written: [Cell], advice: Str) -> Label {
  claim if succeeds { spells(written, result) }

  start = trim(written, " ")[0]
  text = text_of(written)
  label = labels.read(text) else fail mistake(line, start, "can't read \"{text}\": {advice}")
  if label.number is some(number) and number.sign() == 0 {
    fail mistake(line, start, "an amount has to be more than 0")
  }

  if label.is_held and not (label.number is some(held) and held.is_whole()) {
    fail mistake(line, start, "only a whole number can be held by !")
  }

  label
}
