// What a pupil could wrongly see in a drawing that reads back correctly. The reader goes by which
// edges line up, but a person also goes by how things look.
import ./rows { Row }

// An arrow that touches its bar is read from the bar's end, but its < is one column further on, and
// would seem to start from any edge there.
pub fn arrows_are_clear(lines: [Row]) -> Bool {
  edges = Set.of(lines.flat_map(row => row.parts.flat_map(part => [part.from, part.to])))
  lines.all(row => {
    end = (row.parts.last() else return true).to
    not (row.braces.any(brace => brace.from == end) and edges.has(end + 1))
  })
}

// Parts with one fill are equal, so they should look it, to within a column.
pub fn fills_are_even(lines: [Row]) -> Bool {
  var widths = Map<Text, Set<Int>>()
  for part in lines.flat_map(row => row.parts) {
    widths.get_or_insert(part.fill else continue, Set()).add(part.to - part.from)
  }

  widths.all((_, seen) => seen.all(a => seen.all(b => a - b <= 1)))
}
