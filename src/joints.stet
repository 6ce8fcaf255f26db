// Where the things in a picture join, which every layout has to respect.
//
// Edges only share a column if the picture's shape makes them equal. If two met just because of the
// numbers or the widths, the drawing would tell a pupil something that the original didn't.
import ./linear { Formula }
import ./picture { Amount, Edge, Picture }
import ./solver { shape_system }

// `firsts` has, for each edge, the first one that it must meet. `arrow_ends` has the ends of the
// bars that an arrow may touch.
pub type Joints { firsts: List<Edge>, arrow_ends: Set<Edge> = Set() }

pub fn Joints.new(picture: Picture) -> Joints {
  Joints.among(picture, List.filled_by(picture.edge_count, edge => Edge(edge)))
}

// This is quicker, for a caller who knows that no edges but these can meet. They're in order.
pub fn Joints.among(picture: Picture, edges: [Edge]) -> Joints {
  var joints = Joints { firsts: List.filled_by(picture.edge_count, edge => Edge(edge)) }
  if not edges.is_empty() {
    shape = shape_system(picture)
    var by_formula = Map<Formula, Edge>()
    for edge in edges {
      joints.firsts[edge] = by_formula.get_or_insert(shape.formula(:edge(edge)), edge)
    }
  }

  // Of the braces on a bar's line, only the first can be drawn against it.
  for bar in picture.bars {
    brace =
      picture.amounts.first_where(it => it.line == bar.line and it.place is :brace(_)) else continue
    if joints.continues_its_bar(picture, brace) { joints.arrow_ends.add(bar.span.to) }
  }

  joints
}

// Returns the first edge that this one must meet, which may be itself.
pub fn Joints.first_at(self, edge: Edge) -> Edge { @firsts[edge] }

pub fn Joints.must_meet(self, a: Edge, b: Edge) -> Bool { @firsts[a] == @firsts[b] }

// Returns true for a brace that begins where the bar on its line ends.
pub fn Joints.continues_its_bar(self, picture: Picture, amount: Amount) -> Bool {
  amount.place is :brace(span)
    and picture.bar_on(amount.line) is some(bar)
    and @must_meet(bar.span.to, span.from)
}

// An arrow that touches its bar has its < in the column after the bar's end, where no edge may be.
pub fn Joints.has_arrow_after(self, edge: Edge) -> Bool { @arrow_ends.has(edge) }
