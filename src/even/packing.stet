// Packs the edges to the left, with no thought for whether a fill's parts stay equal.
import ../picture { Edge }
import ./clashes { Taken }
import ./frame { Frame }

// Puts each edge in the first column from its `start` on that leaves room for what ends there, and
// where it has no clash.
pub fn pack(frame: Frame, start: [Int]) -> List<Int> {
  var layout = copy start, taken = Taken.new()
  for edge in placing_order(frame, start) {
    column = taken.clear_column(frame.joints, edge, first_column(frame, edge, layout), :right)
    layout[edge] = column
    taken.put(edge, column)
  }

  layout
}

// Returns where the edges would be if clashes didn't matter. Every stretch was typed from left to
// right, so none leads back to its start, and this ends.
pub fn earliest_columns(frame: Frame, start: [Int]) -> List<Int> {
  var layout = copy start
  loop {
    before = copy layout
    for edge in 0..layout.size { layout[edge] = first_column(frame, edge, layout) }
    if layout == before { return layout }
  }
}

fn first_column(frame: Frame, edge: Edge, layout: [Int]) -> Int {
  needed = frame.arriving[edge].map(stretch => layout[stretch.from] + stretch.min_width).max()
  max(layout[edge], needed else 0)
}

// Returns the edges from left to right. Of two that want one column, the second is pushed aside.
// That had better be one with room to spare after it, and failing that, not a fill's.
fn placing_order(frame: Frame, start: [Int]) -> List<Edge> {
  earliest = earliest_columns(frame, start)
  edges = List.filled_by(earliest.size, edge => Edge(edge)).sorted_by(edge => earliest[edge])
  var latest = copy earliest
  for edge in edges.reversed() {
    latest[edge] = frame.leaving[edge].map(it => latest[it.to] - it.min_width).min() else continue
  }

  edges.sorted_by(edge => {
    (
      earliest[edge],
      latest[edge] > earliest[edge],
      not frame.arriving[edge].any(it => it.fill is not none),
    )
  })
}
