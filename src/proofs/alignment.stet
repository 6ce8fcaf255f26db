// Why stretching doesn't show in `without_widths`: it moves the list of columns item by item, and
// keeps different ones apart, so each still first appears at the same index.
part of alignment

spec fn all_columns(lines: [Row]) -> [Int] {
  row = lines.last() else return []
  all_columns(lines[..lines.size - 1])
    + ends(row.parts)
    + ends(row.braces)
    + row.side_marks.map(mark => mark.column)
}

spec fn ends(pieces: [Piece]) -> [Int] { pieces.flat_map(piece => [piece.from, piece.to]) }

spec fn row_is_indexed(row: Row, indexed: Row, columns: [Int]) -> Bool {
  row.line == indexed.line
    and row.name == indexed.name
    and pieces_are_indexed(row.parts, indexed.parts, columns)
    and pieces_are_indexed(row.braces, indexed.braces, columns)
    and row.side_marks.size == indexed.side_marks.size
    and every i, mark in row.side_marks {
      other = indexed.side_marks[i]
      columns.find(mark.column) == other.column
        and other == SideMark { ..mark, column: other.column }
    }
}

spec fn pieces_are_indexed(pieces: [Piece], indexed: [Piece], columns: [Int]) -> Bool {
  pieces.size == indexed.size and every i, piece in pieces {
    other = indexed[i]
    columns.find(piece.from) == other.from
      and columns.find(piece.to) == other.to
      and other == Piece { ..piece, from: other.from, to: other.to }
  }
}

spec fn are_moved(before: [Int], after: [Int], moves: Map<Int, Int>) -> Bool {
  before.size == after.size and every i in 0..before.size { moves.get(before[i]) == after[i] }
}

proof fn ends_are_moved(before: [Piece], after: [Piece], moves: Map<Int, Int>) {
  require pieces_are_stretched(before, after, moves)

  claim are_moved(ends(before), ends(after), moves)

  if before.size > 0 {
    last = before.size - 1
    ends_are_moved(before[..last], after[..last], moves)
  }
}

proof fn columns_are_moved(before: [Row], after: [Row], moves: Map<Int, Int>) {
  require is_stretched(before, after, moves)

  claim are_moved(all_columns(before), all_columns(after), moves)

  if before.size > 0 {
    last = before.size - 1
    (a, b) = (before[last], after[last])
    columns_are_moved(before[..last], after[..last], moves)

    // The last row adds its parts, its braces and its side marks, and each of those is moved.
    ends_are_moved(a.parts, b.parts, moves)
    ends_are_moved(a.braces, b.braces, moves)
  }
}

proof fn pieces_get_one_form(
  before: [Piece],
  after: [Piece],
  first: [Piece],
  second: [Piece],
  columns: [Int],
  moved: [Int],
  moves: Map<Int, Int>,
) {
  require is_one_to_one(moves),
    are_moved(columns, moved, moves),
    pieces_are_stretched(before, after, moves)
  require pieces_are_indexed(before, first, columns), pieces_are_indexed(after, second, moved)

  claim first == second
}

proof fn rows_get_one_form(
  before: Row,
  after: Row,
  first: Row,
  second: Row,
  columns: [Int],
  moved: [Int],
  moves: Map<Int, Int>,
) {
  require is_one_to_one(moves),
    are_moved(columns, moved, moves),
    row_is_stretched(before, after, moves)
  require row_is_indexed(before, first, columns), row_is_indexed(after, second, moved)

  claim first == second

  pieces_get_one_form(before.parts, after.parts, first.parts, second.parts, columns, moved, moves)
  pieces_get_one_form(
    before.braces, after.braces, first.braces, second.braces, columns, moved, moves,
  )
}

proof fn get_one_form(
  before: [Row],
  after: [Row],
  first: [Row],
  second: [Row],
  moves: Map<Int, Int>,
) {
  require is_stretched(before, after, moves), first.size == before.size, second.size == after.size
  require every i, row in before { row_is_indexed(row, first[i], all_columns(before)) }
  require every i, row in after { row_is_indexed(row, second[i], all_columns(after)) }

  claim first == second

  columns_are_moved(before, after, moves)
  (columns, moved) = (all_columns(before), all_columns(after))
  prove every i in 0..before.size { first[i] == second[i] } by {
    rows_get_one_form(before[i], after[i], first[i], second[i], columns, moved, moves)
  }
}
