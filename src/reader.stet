// Turns the text of a picture into a Picture.
import ./alignment { is_stretched }
import ./cells { Mistake }
import ./fraction { Fraction }
import ./labels { Label, Notation, Unit }
import ./picture { Amount, Bar, Edge, Picture, Place, Span }
import ./rows { Piece, Row, SideMark }

// An amount as it was drawn, with the column to point to if it's wrong.
data Found { place: Place, line: Int, column: Int, fill: Text? = none, label: Label? }

pub fn read(text: Str) -> Picture {
  // The picture comes from the rows alone, so `widths_change_nothing` covers it.
  claim if read_rows(text) returns lines {
    if from_rows(lines) returns picture { succeeds and identical(result, picture) } else { fails }
  } else {
    fails
  }

  from_rows(read_rows(text))
}

// Drawing things wider or narrower changes nothing, as long as the same edges line up.
pub proof fn widths_change_nothing(before: [Row], after: [Row], moves: Map<Int, Int>) {
  require is_stretched(before, after, moves)

  claim if from_rows(before) returns first and from_rows(after) returns second {
    identical(first, second)
  }

  claim not (from_rows(before) returns _ and from_rows(after) fails _)
  claim not (from_rows(before) fails _ and from_rows(after) returns _)

  alignment.widths_are_gone(before, after, moves)
}

pub fn read_rows(text: Str) -> List<Row> {
  // Every line is read, and gives its own row.
  claim if succeeds {
    typed = text.trim_prefix("\u{feff}").lines()
    result.size == typed.size and every index, line in typed {
      rows.read(index + 1, line) returns row and identical(result[index], row)
    }
  }

  var lines = List<Row>()
  for index, line in lines_of(text) { lines.push(rows.read(index + 1, line)) }
  lines
}

pub fn lines_of(text: Str) -> List<Str> { text.trim_prefix("\u{feff}").lines() }

pub fn from_rows(lines: [Row]) -> Picture {
  assemble(alignment.without_widths(lines)) catch e {
    (line, index) = e.at else fail e
    fail Mistake { ..e, at: (line, alignment.columns_of(lines)[index]) }
  }
}

// From here on a column is only an index, which says what lines up and not how far apart it is.
fn assemble(lines: [Row]) -> Picture {
  // No number or fill is made up.
  claim if succeeds {
    every amount in result.amounts {
      comes_from(amount.place, amount.fill, amount.number, lines, number_edges(lines))
    }
  }

  // No part or brace is left out.
  claim if succeeds {
    every row in lines {
      every piece in row.parts + row.braces {
        any amount in result.amounts {
          amount.span() is some(span)
            and is_piece(piece, span, amount.fill, amount.number, number_edges(lines))
        }
      }
    }
  }

  edges = number_edges(lines)
  bars = lines.filter_map(row => bar_of(row, edges))
  if bars.is_empty() {
    fail Mistake { at: none, message: "there's no bar, such as [###|###]" }
  }

  var found = List<Found>()
  for at, row in lines {
    invariant every it in found { it.comes_from(lines, edges) }
    invariant every done in lines[..at] { has_pieces_of(found, done, edges) }

    found.append(find_pieces(row, edges))
  }

  found.append(find_totals(lines, edges))

  Picture {
    bars,
    amounts: found.map(it => Amount {
      place: it.place,
      line: it.line,
      fill: it.fill,
      number: it.label?.number,
    }),
    question: find_question(found),
    edge_count: edges.size,
    notation: find_notation(found),
    held: found.filter_map(it => it.held_number()),
  }
}

// A part or a brace has the fill and the number of a piece between the same columns, and a total
// has the number of a side mark.
spec fn comes_from(
  place: Place,
  fill: Text?,
  number: Fraction?,
  lines: [Row],
  edges: Map<Int, Edge>,
) -> Bool {
  any row in lines {
    match place {
      :part(span) => any part in row.parts { is_piece(part, span, fill, number, edges) }
      :brace(span) => any brace in row.braces { is_piece(brace, span, fill, number, edges) }
      :total(_) => fill is none
        and any mark in row.side_marks { mark.label is some(label) and label.number == number }
    }
  }
}

spec fn is_piece(
  piece: Piece,
  span: Span,
  fill: Text?,
  number: Fraction?,
  edges: Map<Int, Edge>,
) -> Bool {
  edges.get(piece.from) == span.from
    and edges.get(piece.to) == span.to
    and piece.fill == fill
    and piece.label?.number == number
}

spec fn Found.comes_from(self, lines: [Row], edges: Map<Int, Edge>) -> Bool {
  comes_from(@place, @fill, @label?.number, lines, edges)
}

spec fn has_pieces_of(found: [Found], row: Row, edges: Map<Int, Edge>) -> Bool {
  every piece in row.parts + row.braces {
    any it in found { it.is_piece(piece, edges) }
  }
}

spec fn Found.is_piece(self, piece: Piece, edges: Map<Int, Edge>) -> Bool {
  match @place {
    :part(span) | :brace(span) => is_piece(piece, span, @fill, @label?.number, edges)
    :total(_) => false
  }
}

fn Found.held_number(self) -> Fraction? {
  label = try @label
  if label.is_held { label.number } else { none }
}

fn Found.mistake(self, message: Str) -> Mistake { Mistake { at: (@line, @column), message } }

// Returns the Edge for each column in which some bar has one.
fn number_edges(lines: [Row]) -> Map<Int, Edge> {
  // Edges in different columns are never taken for one.
  claim every a, first in result {
    every b, second in result { a == b or first != second }
  }

  var edges = Map<Int, Edge>()
  for column in lines.flat_map(row => row.parts.flat_map(part => [part.from, part.to])) {
    invariant every _, edge in edges { edge < edges.size }

    if not edges.has(column) { edges[column] = edges.size }
  }

  edges
}

fn find_pieces(row: Row, edges: Map<Int, Edge>) -> List<Found> {
  claim if succeeds {
    has_pieces_of(result, row, edges) and every it in result { it.comes_from([row], edges) }
  }

  parts = row.parts.map(part => found_at(:part(span_of(row, part, edges)), row, part))
  braces = row.braces.map(brace => found_at(:brace(span_of(row, brace, edges)), row, brace))
  found = parts + braces
  prove every i, piece in row.parts + row.braces { found[i].is_piece(piece, edges) }
  found
}

fn found_at(place: Place, row: Row, piece: Piece) -> Found {
  Found { place, line: row.line, column: piece.from, fill: piece.fill, label: piece.label }
}

fn bar_of(row: Row, edges: Map<Int, Edge>) -> Bar? {
  first = try row.parts.first()
  last = try row.parts.last()
  Bar { name: row.name, line: row.line, span: Span { from: edges[first.from], to: edges[last.to] } }
}

fn span_of(row: Row, piece: Piece, edges: Map<Int, Edge>) -> Span {
  Span { from: edge_at(row, piece.from, edges), to: edge_at(row, piece.to, edges) }
}

fn edge_at(row: Row, column: Int, edges: Map<Int, Edge>) -> Edge {
  edges.get(column) else fail Mistake {
    at: (row.line, column),
    message: "this end of the brace doesn't line up with an edge of any bar",
  }
}

// A total is an unbroken run of side marks down one column.
fn find_totals(lines: [Row], edges: Map<Int, Edge>) -> List<Found> {
  claim if succeeds {
    every total in result { total.comes_from(lines, edges) }
  }

  var totals = List<Found>()
  for index, row in lines {
    for mark in row.side_marks {
      is_top = index == 0 or mark_in(lines[index - 1], mark.column) is none
      if is_top { totals.push(read_total(lines[index..], mark.column, edges)) }
    }
  }

  totals
}

fn mark_in(row: Row, column: Int) -> SideMark? {
  try row.side_marks.first_where(mark => mark.column == column)
}

// Reads the total whose top is on the first of `lines`.
fn read_total(lines: [Row], column: Int, edges: Map<Int, Edge>) -> Found {
  claim if succeeds { result.comes_from(lines, edges) }

  var bars = List<Bar>(), label: Label? = none, label_line = 0
  for row in lines {
    invariant label is none or any earlier in lines {
      any it in earlier.side_marks { it.label == label }
    }

    mark = mark_in(row, column) else break
    if mark.is_counted and bar_of(row, edges) is some(bar) { bars.push(bar) }
    if mark.label is none { continue }
    if label is not none {
      fail Mistake {
        at: (row.line, column),
        message: "this total already has a label, so draw another total in another column",
      }
    }

    label = mark.label
    label_line = row.line
  }

  top = (lines[0].line, column)
  if label is none {
    fail Mistake {
      at: top,
      message: "this total has no label, or its } marks aren't in one column",
    }
  }

  if bars.is_empty() {
    fail Mistake { at: top, message: "this total has no } beside a bar" }
  }

  Found { place: :total(bars), line: label_line, column, label }
}

fn find_question(found: [Found]) -> Size {
  var question: Size? = none
  for index, amount in found {
    if amount.label is some(label) and label.number is none {
      if question is not none { fail amount.mistake("a picture can have only one ?") }
      question = index
    }
  }

  question else fail Mistake { at: none, message: "there's no ? to mark the unknown" }
}

// Units aren't converted, so mixing them is refused. Only a question mark may leave its unit out.
fn find_notation(found: [Found]) -> Notation {
  var unit: Unit? = none, uses_ratios = false
  for amount in found {
    label = amount.label else continue
    if label.number is none and label.unit == (Unit {}) { continue }
    if unit is some(earlier) and earlier != label.unit {
      fail amount.mistake("every label needs the same unit, since units aren't converted")
    }

    unit = label.unit
    if label.is_ratio { uses_ratios = true }
  }

  Notation { unit: unit else Unit {}, uses_ratios }
}
