// Takes the widths out of some rows, and leaves only which of their marks line up.
part proofs/alignment

import ./rows { Piece, Row, SideMark }

// `after` is `before` with its parts and braces drawn wider or narrower. `moves` has the new column
// for each old one, so the same marks line up, and no others.
pub spec fn is_stretched(before: [Row], after: [Row], moves: Map<Int, Int>) -> Bool {
  (every a, moved_a in moves {
    every b, moved_b in moves { a == b or moved_a != moved_b }
  })
    and before.size == after.size
    and every i, row in before { row_is_stretched(row, after[i], moves) }
}

spec fn is_one_to_one(moves: Map<Int, Int>) -> Bool {
  every a: Int {
    every b: Int { a == b or not moves.has(a) or moves.get(a) != moves.get(b) }
  }
}

spec fn row_is_stretched(before: Row, after: Row, moves: Map<Int, Int>) -> Bool {
  before.line == after.line
    and before.name == after.name
    and pieces_are_stretched(before.parts, after.parts, moves)
    and pieces_are_stretched(before.braces, after.braces, moves)
    and before.side_marks.size == after.side_marks.size
    and every i, mark in before.side_marks {
      moves.get(mark.column) is some(column) and after.side_marks[i] == SideMark { ..mark, column }
    }
}

spec fn pieces_are_stretched(before: [Piece], after: [Piece], moves: Map<Int, Int>) -> Bool {
  before.size == after.size and every i, piece in before {
    moves.get(piece.from) is some(from)
      and moves.get(piece.to) is some(to)
      and after[i] == Piece { ..piece, from, to }
  }
}

// Returns the column of every edge and side mark, in reading order.
pub fn columns_of(lines: [Row]) -> List<Int> {
  claim result == all_columns(lines)

  var columns = List<Int>()
  for row in lines {
    columns.append(row.parts.flat_map(piece => [piece.from, piece.to]))
    columns.append(row.braces.flat_map(piece => [piece.from, piece.to]))
    columns.append(row.side_marks.map(mark => mark.column))
  }

  columns
}

// Replaces each column with the index at which it first appears in `columns_of`.
pub fn without_widths(lines: [Row]) -> List<Row> {
  claim result.size == lines.size
  claim every i, row in lines { row_is_indexed(row, result[i], all_columns(lines)) }

  columns = columns_of(lines)
  lines.map(row => indexed_row(row, columns))
}

pub proof fn widths_are_gone(before: [Row], after: [Row], moves: Map<Int, Int>) {
  require is_stretched(before, after, moves)

  claim if without_widths(before) returns first and without_widths(after) returns second {
    first == second
  }

  if without_widths(before) returns first and without_widths(after) returns second {
    get_one_form(before, after, first, second, moves)
  }
}

fn indexed_row(row: Row, columns: [Int]) -> Row {
  claim row_is_indexed(row, result, columns)

  Row {
    ..row,
    parts: row.parts.map(piece => indexed_piece(piece, columns)),
    braces: row.braces.map(piece => indexed_piece(piece, columns)),
    side_marks: row.side_marks.map(mark => SideMark {
      ..mark,
      column: index_of(mark.column, columns),
    }),
  }
}

fn indexed_piece(piece: Piece, columns: [Int]) -> Piece {
  Piece { ..piece, from: index_of(piece.from, columns), to: index_of(piece.to, columns) }
}

fn index_of(column: Int, columns: [Int]) -> Int {
  columns.find(column) else panic("every column is listed")
}
