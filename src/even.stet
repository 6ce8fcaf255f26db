// Chooses a column for each edge, so that parts are equally wide whatever their amounts are.
//
// It's given no sizes, so not even the order of two edges can give one away. As in a scale drawing,
// edges only share a column if the picture's shape makes them equal.
import unicode { display_width }
import ./linear { System }
import ./picture { Amount, Edge, Picture, Span }
import ./solver { distance_terms, shape_system }

// From edge to edge.
const part_width = 8

// A part or a brace.
data Stretch { from: Edge, to: Edge, min_width: Int, is_part: Bool, is_filled: Bool }

// `leaving` and `arriving` have the stretches that begin and end at each edge. `arrow_ends` has the
// ends of the bars that an arrow may touch, with its < in the next column.
type Frame {
  shape: System,
  leaving: List<List<Stretch>>,
  arriving: List<List<Stretch>>,
  arrow_ends: Set<Edge> = Set(),
}

// The edges that have been put in each column.
type Taken = Map<Int, List<Edge>>

// Returns each edge's column, from 0. `label_widths` has 0 for an amount with no label.
pub fn columns(picture: Picture, label_widths: [Int]) -> List<Int> {
  frame = Frame.new(picture, label_widths)
  layout = frame.tightened(frame.packed())
  left = layout.min() else panic("a picture has edges")
  layout.map(column => column - left)
}

fn Frame.new(picture: Picture, label_widths: [Int]) -> Frame {
  empty = List.filled(picture.edge_count, List<Stretch>())
  var frame = Frame { shape: shape_system(picture), leaving: empty, arriving: empty }
  for index, amount in picture.amounts {
    span = amount.span() else continue
    stretch = Stretch {
      from: span.from,
      to: span.to,
      min_width: frame.min_width(picture, amount, label_widths[index]),
      is_part: amount.place is :part(_),
      is_filled: amount.fill is not none,
    }

    frame.leaving[span.from].push(stretch)
    frame.arriving[span.to].push(stretch)
  }

  for gap in picture.bars.filter_map(bar => picture.gap_after(bar)) {
    if frame.must_meet(gap.from, gap.to) { frame.arrow_ends.add(gap.from) }
  }

  frame
}

// A label has a space on each side, and beyond that any fill, or a brace's dash.
fn Frame.min_width(self, picture: Picture, amount: Amount, label_width: Int) -> Int {
  spaced = label_width + 3
  if amount.place is :brace(span) {
    // An arrow that touches its bar begins after the ], and not in its column.
    touches = picture.bar_on(amount.line) is some(bar) and @must_meet(bar.span.to, span.from)
    return spaced + if touches { 3 } else { 2 }
  }

  fill_width = display_width(amount.fill else "")
  max(part_width, if label_width == 0 { fill_width + 1 } else { spaced + 2 * fill_width })
}

fn Frame.must_meet(self, a: Edge, b: Edge) -> Bool {
  @shape.implies(distance_terms(Span { from: a, to: b }))
}

// Returns an edge that is in the way: one that this would newly line up with, or else one of the
// two would be under the other's arrow.
fn Frame.obstacle(self, edge: Edge, column: Int, taken: Taken) -> Edge? {
  if taken.get(column) is some(others) and not @must_meet(others[0], edge) { return others[0] }
  if @arrow_ends.has(edge) and taken.get(column + 1) is some(others) { return others[0] }
  try (try taken.get(column - 1)).first_where(other => @arrow_ends.has(other))
}

// Puts each edge in the first column that leaves room for what ends there, and lines up nothing
// new.
fn Frame.packed(self) -> List<Int> {
  var layout = List.filled(@leaving.size, 0), taken: Taken = Map()
  for edge in @placing_order() {
    var column = @first_column(edge, layout)
    while @obstacle(edge, column, taken) is not none { column += 1 }
    layout[edge] = column
    taken.get_or_insert(column, []).push(edge)
  }

  layout
}

fn Frame.first_column(self, edge: Edge, layout: [Int]) -> Int {
  @arriving[edge].map(stretch => layout[stretch.from] + stretch.min_width).max() else 0
}

// Returns the edges from left to right. Of two that want one column, the second is pushed aside.
// That had better be one with room to spare after it, and failing that, not a fill's.
fn Frame.placing_order(self) -> List<Edge> {
  earliest = @earliest_columns()
  edges = List.filled_by(earliest.size, edge => Edge(edge)).sorted_by(edge => earliest[edge])
  var latest = copy earliest
  for edge in edges.reversed() {
    latest[edge] = @leaving[edge].map(it => latest[it.to] - it.min_width).min() else continue
  }

  edges.sorted_by(edge => {
    (earliest[edge], latest[edge] > earliest[edge], not @arriving[edge].any(it => it.is_filled))
  })
}

// Returns where the edges would be if any of them could share a column. Every stretch was typed
// from left to right, so none leads back to its start, and this ends.
fn Frame.earliest_columns(self) -> List<Int> {
  var layout = List.filled(@leaving.size, 0)
  loop {
    before = copy layout
    for edge in 0..layout.size { layout[edge] = @first_column(edge, layout) }
    if layout == before { return layout }
  }
}

// Packing to the left stretches a bar that lines up only at its right end, so this draws the left
// edge of each part in. Every move narrows a part and widens none, so this ends.
fn Frame.tightened(self, take layout: List<Int>) -> List<Int> {
  parts = @leaving.flat_map(stretches => stretches.filter(stretch => stretch.is_part))
  loop {
    before = copy layout
    for part in parts {
      while @narrowed(part, layout) is some(better) { layout = better }
    }

    if layout == before { return layout }
  }
}

fn Stretch.spare_room(self, layout: [Int]) -> Int { layout[@to] - layout[@from] - @min_width }

// Moves the part's left edge to the right, by the least distance that lines up nothing new.
fn Frame.narrowed(self, part: Stretch, layout: [Int]) -> List<Int>? {
  for distance in 1..=part.spare_room(layout) {
    moving = @followers(part.from, distance, layout)
    if moving.has(part.to) { return none }

    var moved = copy layout
    for edge in moving { moved[edge] += distance }
    if not @adds_alignment(moved) { return moved }
  }

  none
}

// Returns `first` and the edges that have to move with it, so that no part gets wider and nothing
// gets too narrow.
fn Frame.followers(self, first: Edge, distance: Int, layout: [Int]) -> Set<Edge> {
  var moving = Set<Edge>(), waiting: List<Edge> = [first]
  while waiting.pop() is some(edge) {
    if moving.has(edge) { continue }
    moving.add(edge)
    for stretch in @arriving[edge] {
      if stretch.is_part { waiting.push(stretch.from) }
    }

    for stretch in @leaving[edge] {
      if stretch.spare_room(layout) < distance { waiting.push(stretch.to) }
    }
  }

  moving
}

fn Frame.adds_alignment(self, layout: [Int]) -> Bool {
  var taken: Taken = Map()
  for edge, column in layout {
    if @obstacle(edge, column, taken) is not none { return true }
    taken.get_or_insert(column, []).push(edge)
  }

  false
}
