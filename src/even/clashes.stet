// Two edges clash if they would newly line up, or if one would be under the other's arrow.
import ../joints { Joints }
import ../picture { Edge }

// The edges that have been put in each column so far.
pub type Taken { by_column: Map<Int, List<Edge>> }

pub fn Taken.new() -> Taken { Taken { by_column: Map() } }

pub fn Taken.put(edit self, edge: Edge, column: Int) {
  @by_column.get_or_insert(column, []).push(edge)
}

// Returns an edge that this one would clash with, if it were put in `column`.
fn Taken.obstacle(self, joints: Joints, edge: Edge, column: Int) -> Edge? {
  if @by_column.get(column) is some(others) and not joints.must_meet(others[0], edge) {
    return others[0]
  }

  if joints.has_arrow_after(edge) and @by_column.get(column + 1) is some(others) {
    return others[0]
  }

  try (try @by_column.get(column - 1)).first_where(other => joints.has_arrow_after(other))
}

pub table Side | step: Int {
  left         | -1
  right        | 1
}

// Returns the nearest column on that side where the edge has no clash, which may be `column`.
pub fn Taken.clear_column(self, joints: Joints, edge: Edge, column: Int, side: Side) -> Int {
  var clear = column
  while @obstacle(joints, edge, clear) is not none { clear += side.step }
  clear
}

// `edge` has `obstacle` in its way. `taken` has the edges before it, which are clear of each other.
pub data Clash { edge: Edge, obstacle: Edge, taken: Taken }

pub fn first_clash(joints: Joints, layout: [Int]) -> Clash? {
  var taken = Taken.new()
  for edge, column in layout {
    if taken.obstacle(joints, edge, column) is some(obstacle) {
      return Clash { edge, obstacle, taken }
    }

    taken.put(edge, column)
  }

  none
}
