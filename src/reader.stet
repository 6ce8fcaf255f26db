// Turns the text of a picture into a Picture. Columns are only compared with each other here, and
// then forgotten.
import ./cells { Mistake }
import ./labels { Label, Notation, Unit }
import ./picture { Amount, Bar, Edge, Picture, Place, Span }
import ./rows { Row }

// An amount as it was drawn, with the column to point to if it's wrong.
data Found { place: Place, line: Int, column: Int, fill: Text? = none, label: Label? }

pub fn read(text: Str) -> Picture {
  var lines = List<Row>()
  for index, line in text.trim_prefix("\u{feff}").lines() { lines.push(rows.read(index + 1, line)) }

  edges = number_edges(lines)
  var bars = List<Bar>(), found = List<Found>()
  for row in lines {
    for part in row.parts {
      place = Place.part(Span { from: edges[part.from], to: edges[part.to] })
      found.push(Found {
        place,
        line: row.line,
        column: part.from,
        fill: part.fill,
        label: part.label,
      })
    }

    if row.parts.first() is some(first) and row.parts.last() is some(last) {
      span = Span { from: edges[first.from], to: edges[last.to] }
      bars.push(Bar { name: row.name, line: row.line, span })
    }
  }

  if bars.is_empty() {
    fail Mistake { at: none, message: "there's no bar, such as [###|###]" }
  }

  Picture {
    bars,
    amounts: found.map(it => Amount {
      place: it.place,
      line: it.line,
      fill: it.fill,
      number: it.label?.number,
    }),
    question: find_question(found),
    edge_count: edges.size,
    notation: find_notation(found),
  }
}

fn Found.mistake(self, message: Str) -> Mistake { Mistake { at: (@line, @column), message } }

// Returns the Edge for each column in which some bar has one.
fn number_edges(lines: [Row]) -> Map<Int, Edge> {
  var edges = Map<Int, Edge>()
  for row in lines {
    for part in row.parts {
      for column in [part.from, part.to] {
        if not edges.has(column) { edges[column] = edges.size }
      }
    }
  }

  edges
}

fn find_question(found: [Found]) -> Size {
  var question: Size? = none
  for index, amount in found {
    if amount.label is some(label) and label.number is none {
      if question is not none { fail amount.mistake("a picture can have only one ?") }
      question = index
    }
  }

  question else fail Mistake { at: none, message: "there's no ? to mark the unknown" }
}

// Units aren't converted, so mixing them is refused. Only a question mark may leave its unit out.
fn find_notation(found: [Found]) -> Notation {
  var unit: Unit? = none, uses_ratios = false
  for amount in found {
    label = amount.label else continue
    if label.number is none and label.unit == (Unit {}) { continue }
    if unit is some(earlier) and earlier != label.unit {
      fail amount.mistake("every label needs the same unit, since units aren't converted")
    }

    unit = label.unit
    if label.is_ratio { uses_ratios = true }
  }

  Notation { unit: unit else Unit {}, uses_ratios }
}
